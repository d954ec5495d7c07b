import test_tabs { css, open_tab }
import ./steps { Route, bring_in, paste_table, start_from_table }

with test_tabs

test "the page opens on a reversal, and points it out" {
  tab = open_tab("/")
  expect tab.texts(css(".finding h2")) == ["The order reverses"]
  expect tab.texts(css(".finding p")) == [
    "Seacliff has 30.0 more admissions per 1,000 people than Millbrook. "
      + "Give both the same age mix, and Seacliff has 27.9 fewer.",
  ]
  expect tab.texts(css(".region h3")) == ["Seacliff", "Millbrook"]
  expect tab.texts(css(".region dd")) == ["155.3", "128.9", "125.3", "156.8"]
}

test "README.md's worked example has the finding that it quotes" {
  table = """
    Region,Age,People,Admissions
    North,0-64,7000,420
    North,65+,3000,750
    South,0-64,9000,720
    South,65+,1000,300
    """
  tab = open_tab("/")
  bring_in(tab, each(Route.text, Route.file), table + each("", "\n"))
  expect tab.texts(css(".finding h2, .finding p")) == [
    "The order reverses",
    "North has 15.0 more admissions per 1,000 people than South. "
      + "Give both the same age mix, and North has 26.0 fewer.",
  ]
  expect tab.texts(css(".parts h3, .parts dd")) == ["The gap of 15.0", "+41.0", "−26.0"]
}

test "each example shows what its name says" {
  tab = open_tab("/")
  tab.click("Just older")
  expect tab.texts(css(".finding h2")) == ["It’s all age mix"]
  tab.click("Actually sicker")
  expect tab.texts(css(".finding h2")) == ["It’s mostly higher rates"]
  tab.click("An empty band")
  expect tab.texts(css(".finding h2")) == ["This gap can’t be split yet"]
  expect tab.texts(css(".region dd")) == ["155.3", "119.3", "96.1", "unknown"]
  expect tab.texts(css(".examples [aria-pressed=true]")) == ["An empty band"]
}

test "the parts add up to the gap, and the page says when rounding hides that" {
  tab = open_tab("/")
  expect tab.texts(css(".parts h3, .parts dd")) == ["The gap of 30.0", "+57.9", "−27.9"]
  expect tab.texts(css(".arithmetic"))
    == ["The age part (+57.9) and the rate part (−27.9) add up exactly to the raw gap (+30.0)."]

  // The parts are now 57.853… and −27.803…, and the gap is 30.05. With one admission fewer, they're
  // 57.855, −27.81 and 30.045.
  tab.type("Seacliff admissions, 0–14", "1450")
  expect not tab.has_text(css(".arithmetic"), "before rounding")
  tab.type("Seacliff admissions, 0–14", "1449")
  expect tab.texts(css(".parts h3, .parts dd")) == ["The gap of 30.0", "+57.9", "−27.8"]
  expect tab.has_text(css(".arithmetic"), "before rounding")
}

test "each reference's split is listed, and can be chosen from the list" {
  tab = open_tab("/")
  expect tab.texts(css(".references td:nth-child(2)"))
    == ["+57.9", "+55.7", "+62.9", "+52.8", "+56.3", "+50.4", "+52.8"]
  expect tab.texts(css(".references td:nth-child(3)"))
    == ["−27.9", "−25.7", "−32.9", "−22.8", "−26.3", "−20.4", "−22.8"]
  expect tab.count(css(".references .reversal")) == 7
  tab.click(css(".references label", text: "Millbrook’s population"))
  expect tab.value("Reference population") == "second"
  expect tab.texts(css(".parts dd")) == ["+52.8", "−22.8"]
}

test "a reversal that only another reference would show is pointed out too" {
  tab = open_tab("/")
  expect tab.count(css(".warning-line")) == 0
  tab.type("Seacliff admissions, 15–44", "8320")
  expect tab.texts(css(".finding h2")) == ["It’s mostly age mix"]
  expect tab.texts(css(".warning-line"))
    == ["The choice of reference matters here. The order reverses with: Seacliff’s population."]
}

test "an empty band is named, and either remedy gives a split" {
  tab = open_tab("/")
  tab.click("An empty band")

  // An unused row above the empty band mustn't shift the merge.
  tab.click("Change band 0–14")
  tab.click("Insert a band above")
  expect tab.has_text(css(".empty-bands p"), "Newtown has nobody in 80+")
  expect tab.count(css(".empty-bands button")) == 2

  (remedy, parts) =
    each(("Merge 65–79 and 80+", "+63.5 −4.3"), ("Switch to: Newtown’s population", "+72.1 −12.9"))
  tab.click(remedy)
  expect tab.texts(css(".parts dd")).join(" ") == parts
  expect tab.count(css(".empty-bands")) == 0
}

test "the working has each band's shares and rates" {
  tab = open_tab("/")
  expect tab.has_text(css(".summary"), "±2.05 (95%), so it’s unlikely to be only noise.")
  tab.click("An empty band")
  expect tab.texts(css(".working th")) == [
    "Ages", "Seacliff share", "Newtown share", "Reference share", "Seacliff rate", "Newtown rate",
  ]
  cells = tab.texts(css(".working td"))
  expect cells[..6] == ["0–14", "12.0%", "24.0%", "18.0%", "60.0", "70.0"]
  expect cells[24..] == ["80+", "11.0%", "0.0%", "5.5%", "420.0", "unknown"]
}

test "a reversal that's certain despite an unknown rate is pointed out" {
  tab = open_tab("/")
  tab.click("An empty band")

  // Newtown's four known bands already come to 98.0, and all of Seacliff's to 91.4.
  tab.type("Reference population", "WHO World Standard")
  expect tab.texts(css(".finding h2")) == ["The order reverses"]
  expect tab.has_text(css(".finding p"), "Seacliff has fewer, by an unknown amount.")
  expect tab.texts(css(".region dd")) == ["155.3", "91.4", "96.1", "unknown"]
}

test "a younger region's excess isn't put down to age" {
  tab = start_from_table(
    "0-64,76000,6080,150000,12000\n65+,24000,8640,50000,15000",
    reference: "WHO World Standard",
  )
  expect tab.texts(css(".parts h3, .parts dd")) == ["The gap of 12.2", "+7.3", "+4.9"]
  expect tab.texts(css(".finding h2")) == ["It depends on the reference"]
  finding = "Region A has 12.2 more admissions per 1,000 people than Region B. "
    + "Give both the same age mix, and Region A has 4.9 more. "
    + "The regions’ difference in ages accounts for −2.5 of the gap. "
    + "The rest of the age part, +9.8, comes from the choice of reference."
  expect tab.texts(css(".finding p")) == [finding]
  tab.click("Copy finding")
  expect tab.copied()?.starts_with("It depends on the reference. {finding}\n") == true
  tab.resize(390, 800)
  expect tab.is_visible("Finding: It depends on the reference")
}

test "a gap that's mostly the regions' ages isn't put down to their rates" {
  tab = start_from_table(
    "0-64,7000,560,8000,480\n65+,3000,750,2000,600",
    reference: "WHO World Standard",
  )
  expect tab.texts(css(".finding h2, .parts dd"))
    == ["It depends on the reference", "+8.8", "+14.2"]
  expect tab.has_text(css(".finding p"), "ages accounts for +20.5 of the gap.")
  expect tab.texts(css(".references tr:nth-child(6) td"))
    == ["WHO World Standard", "+8.8", "+14.2", "It depends on the reference"]
  expect tab.texts(css(".references tr:nth-child(7) td:is(:first-child, :last-child)"))
    == ["US Standard (2000)", "It’s mostly age mix"]
  expect tab.has_text(css(".warning-line"), "The order reverses with: Region A’s population.")
  tab.click("Copy finding")
  expect tab.copied()?.starts_with("It depends on the reference. ") == true
}

test "an own-ages part of exactly half leaves the headline, and a larger one doesn't" {
  tab = start_from_table(
    "0-64,7000,490,8000,400\n65+,3000,630,2000,420",
    reference: "WHO World Standard",
  )
  expect tab.texts(css(".finding h2, .parts dd")) == ["It’s mostly higher rates", "+11.6", "+18.4"]
  tab.type("Reference population", "Your own reference")
  tab.paste("Age band, 0-64", "0-64\t7000\t630\t8000\t480\t19\n65+\t3000\t690\t2000\t600\t1")
  expect tab.texts(css(".finding h2, .parts dd"))
    == ["It depends on the reference", "−1.0", "+25.0"]
  expect tab.has_text(css(".finding p"), "ages accounts for +19.0 of the gap.")
}

test "each line in the table of references has its own headline, whichever is chosen" {
  chosen = each("WHO World Standard", "Average of the two age mixes")
  tab = start_from_table(
    "0-64,76000,6080,150000,12000\n65+,24000,8640,50000,15000",
    reference: chosen,
  )
  expect tab.texts(css(".references td:nth-child(4)")) == [
    "Age mix hides a wider gap", "Age mix hides a wider gap", "Age mix hides a wider gap",
    "Age mix hides a wider gap", "It’s mostly higher rates", "It depends on the reference",
    "It’s mostly higher rates",
  ]
}

test "regions of the same ages owe nothing to age, and a reversal is still the headline" {
  tab = start_from_table(
    "0-64,75000,5400,150000,12000\n65+,25000,9000,50000,15000",
    reference: "WHO World Standard",
  )
  expect tab.texts(css(".finding h2, .parts dd")) == ["The order reverses", "+11.4", "−2.4"]
  expect tab.has_text(
    css(".finding p"),
    "ages accounts for 0.0 of the gap. The rest of the age part, +11.4,",
  )
  tab.type("Reference population", "US Standard (2000)")
  expect tab.texts(css(".finding h2, .parts dd"))
    == ["No clear gap after adjustment", "+8.4", "+0.6"]

  // A hundred times the counts puts that rate part outside its margin.
  larger = "0-64,7500000,540000,15000000,1200000\n65+,2500000,900000,5000000,1500000"
  paste_table(tab, "Age band, 0-64", larger)
  expect tab.texts(css(".finding h2, .parts dd")) == ["It depends on the reference", "+8.4", "+0.6"]
}

test "a region that's just older has nothing put down to the reference" {
  tab = open_tab("/")
  tab.click("Just older")
  tab.type("Reference population", "WHO World Standard")
  expect tab.texts(css(".finding h2, .parts dd")) == ["It’s all age mix", "+49.1", "0.0"]
  expect tab.texts(css(".finding p"))[0].ends_with("ages accounts for +49.1 of the gap.")
}

test "a slight reversal is shown with enough decimals to see it" {
  tab = start_from_table(
    "0-64,400,20,800000,40016\n65+,600,120,200000,40000",
    reference: "Region A’s population",
  )
  expect tab.texts(css(".finding h2, .parts dd")) == ["The order reverses", "+59.99", "−0.01"]
  expect tab.texts(css(".region dd")) == ["140.00", "140.00", "80.02", "140.01"]
  expect tab.texts(css(".amount")) == ["80.02", "+59.99", "−0.01", "140.00"]
  expect tab.is_checked(css(".references tr:nth-child(3) input"))
}

test "an empty band in each region is never shown as a zero" {
  tab = start_from_table(
    "0-14,0,0,100,5\n15-64,100,10,100,8\n65+,100,30,0,0",
    reference: "Both regions added together",
  )
  expect tab.texts(css(".empty-bands p")) == [
    "Region A has nobody in 0-14, so its rate there is unknown, not zero. "
      + "The reference does have people there. In all, 2 rates are missing.",
  ]
  expect tab.texts(css(".region dd")) == ["200.0", "unknown", "65.0", "unknown"]
  expect tab.texts(css(".arithmetic"))
    == ["The raw gap is +135.0. Its age part and rate part are unknown."]
  tab.click("What remains")
  expect tab.texts(css(".side-first .value")) == ["unknown", "+20.0", "unknown"]
  expect tab.texts(css("figcaption"))
    == ["Region A · solid area unknown", "Region B · solid area unknown"]
}

test "a region or a reference with nobody in it is named" {
  tab = start_from_table("0+,10,1,0,0", reference: "Your own reference")
  tab.type("Reference, 0+", "0")
  expect tab.texts(css(".blocked li"))
    == ["Region B has no people, so all of its rates are unknown."]
  tab.type("Region B admissions, 0+", "1")
  expect tab.texts(css(".blocked li"))
    == ["Region B admissions, 0+: a band with no people can’t have admissions."]
  tab.type("Region B people, 0+", "5")
  expect tab.texts(css(".blocked li")) == ["The reference needs people in at least one band."]
}
