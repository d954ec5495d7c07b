import test_tabs { css, open_tab }
import ./rules/helpers { sheet_of }
import ./steps { open_with, start_from_table }

with test_tabs

test "an analyst enters her own figures from a blank sheet" {
  tab = open_tab("/")
  tab.click("Start blank")
  expect tab.is_visible("Ready for your figures")
  tab.type("Region A", "North")
  expect tab.texts(css(".entries th b")) == ["North", "Region B"]
  tab.type("North people, 15–44", "800")
  expect tab.texts(css(".blocked li")) == [
    "North admissions, 15–44: enter a number, or 0 for none.",
    "Region B people, 15–44: enter a number, or 0 for none.",
    "Region B admissions, 15–44: enter a number, or 0 for none.",
  ]
  tab.type("North admissions, 15–44", "40")
  tab.type("Region B people, 15–44", "4,000")
  tab.type("Region B admissions, 15–44", "240")
  tab.type("North people, 80+", "200")
  tab.type("North admissions, 80+", "40")
  tab.type("Region B people, 80+", "6000")
  tab.type("Region B admissions, 80+", "1260")
  expect tab.texts(css(".region dd")) == ["80.0", "110.0", "150.0", "120.0"]
  expect tab.texts(css(".finding h2")) == ["No clear gap after adjustment"]
}

test "a notice lists the first six faults, and counts the rest" {
  tab = open_with(sheet_of(["0-14|1", "15-64|1", "65+|1"]))
  expect tab.texts(css(".blocked li")) == [
    "North admissions, 0-14: enter a number, or 0 for none.",
    "South people, 0-14: enter a number, or 0 for none.",
    "South admissions, 0-14: enter a number, or 0 for none.",
    "North admissions, 15-64: enter a number, or 0 for none.",
    "South people, 15-64: enter a number, or 0 for none.",
    "South admissions, 15-64: enter a number, or 0 for none.",
    "3 more, marked in the table.",
  ]
}

test "a mistake is marked, and the old answer is veiled until it's mended" {
  tab = open_tab("/")
  tab.click("Same age mix")
  tab.type("Seacliff people, 0–14", "24.000")
  expect tab.attribute("Seacliff people, 0–14", "aria-invalid") == "true"
  expect tab.count(css(".results:not([inert]) .finding")) == 0
  tab.type("Seacliff people, 0–14", "0")
  expect tab.texts(css(".blocked li"))
    == ["Seacliff admissions, 0–14: a band with no people can’t have admissions."]
  tab.type("Seacliff people, 0–14", "24000")
  expect tab.count(css(".results:not([inert]) .finding")) == 1
  expect tab.texts(css("[role=tab][aria-selected=true]")) == ["Same age mix"]
}

test "a band that overlaps another holds up the results, until its figures are cleared" {
  tab = open_tab("/")
  tab.click("Add a band")
  tab.paste("Age band, Band 6", "65+\t68000\t19820\t60000\t19950")
  expect tab.texts(css(".results:not([inert]) .finding h2")) == []
  expect tab.texts(css(".blocked li")) == [
    "Age band, 65+: this shares ages with 65–79, so people would be counted twice. "
      + "Remove one of the two rows, or correct its label.",
  ]
  tab.paste("Seacliff people, 65+", "\t\t\t")
  expect tab.value("Age band, 65+") == "65+"
  expect tab.texts(css(".results:not([inert]) .finding h2")) == ["The order reverses"]
}

test "a notice is headed by a double count just while it names one" {
  tab = start_from_table("0-64,800,64,1000,60\n65+,200,54,200,48\nAll ages,1000,118,1200,108")
  twice = "Age band, All ages: remove this row, or everyone would be counted twice."
  blank = "Region B admissions, 65+: enter a number, or 0 for none."
  expect tab.texts(css(".blocked h2, .blocked li")) == ["Some people are counted twice", twice]
  tab.type("Region B admissions, 65+", "")
  expect tab.texts(css(".blocked h2, .blocked li"))
    == ["Some people are counted twice", twice, blank]
  tab.click("Change band All ages")
  tab.click("Remove")
  expect tab.texts(css(".blocked h2, .blocked li")) == ["A little more is needed", blank]
}

test "ranges may just meet, and a band that's the sum of the others is kept by its ages" {
  tab = start_from_table("0-15,100,5,200,12\n15-45,300,25,400,38\n45+,400,30,600,50")
  expect tab.texts(css(".finding h2, .parts dd"))
    == ["No clear gap after adjustment", "−1.4", "+9.8"]
  tab.type("Age band, 45+", "Older")
  expect tab.texts(css(".blocked li")) == [
    "Age band, Older: this row is the sum of the others, so everyone would be counted twice. "
      + "Remove it, or if it’s a real band, keep it by labeling it with its ages, such as 45–64.",
  ]
}

test "the reference changes the adjusted rates, and not the raw ones" {
  tab = open_tab("/")
  tab.type("Reference population", "Millbrook’s population")
  expect tab.texts(css(".region dd")) == ["155.3", "102.5", "125.3", "125.3"]
  tab.type("Reference population", "Your own reference")
  for label in ["0–14", "15–44", "45–64", "65–79", "80+"] { tab.type("Reference, {label}", "0.2") }
  expect tab.texts(css(".region dd")) == ["155.3", "178.0", "125.3", "213.4"]
}

test "a standard that doesn't fit the bands says why, and offers a way on" {
  tab = open_tab("/")
  tab.type("Reference population", "European Standard (2013)")
  expect tab.texts(css(".region dd")) == ["155.3", "119.7", "125.3", "146.0"]
  tab.type("Age band, 0–14", "5–14")
  expect tab.is_visible("A standard covers all ages, but no band with figures includes age 0.")
  tab.click("Use the average age mix")
  expect tab.is_visible("The order reverses")
}

test "bands are added, removed and merged" {
  tab = open_tab("/")
  tab.click("Add a band")
  expect tab.is_focused("Age band, Band 6") and tab.is_visible("The order reverses")
  tab.click("Change band 0–14")
  tab.click("Remove")
  tab.click("Change band 80+")
  expect tab.is_disabled("Merge with the band below")
  tab.click("Merge with the band above")
  tab.click("Change band 15–44")
  tab.click("Merge with the band below")
  tab.click("Change band 65+")
  tab.click("Insert a band above")
  expect tab.is_focused("Age band, Band 2")
  expect tab.value("Seacliff people, 15–64") == "108,000"
  expect tab.value("Millbrook admissions, 65+") == "19,950"
  expect tab.count(css(".entries tbody tr")) == 4
}

test "Enter and the arrows move along a column" {
  tab = open_tab("/")
  tab.press_in("Seacliff people, 65–79", "enter")
  tab.press("down")
  expect tab.is_focused("Seacliff people, 80+")
  tab.press("up")
  expect tab.is_focused("Seacliff people, 65–79")
}

test "a row that's counted twice can't be hidden by a merge" {
  // Each of these merges would leave the same people in two places, and no way to tell.
  (extra, band) = each(("80+,5,2,8,3", "80+"), ("All,40,4,60,6", "All"), ("All,40,4,60,6", "65+"))
  tab = start_from_table("0–64,10,1,20,2\n65+,30,3,40,4\n{extra}\nx\ny")
  expect tab.has_text(css(".blocked li"), "counted twice")
  tab.click("Change band {band}")
  expect tab.is_disabled("Merge with the band above")
  expect tab.is_disabled("Merge with the band below")
  tab.press("escape")

  // Once that row has gone, the others can be merged.
  tab.click("Change band {extra.cut(',').0}")
  tab.click("Remove")
  tab.click("Change band 65+")
  tab.click("Merge with the band above")
  expect tab.value("Region A people, 0+") == "40"
}

test "a subtotal labeled “65 or over” holds up the results, as 65+ does" {
  tab = open_tab("/")
  tab.click("Add a band")
  tab.paste("Age band, Band 6", "65 or over\t68000\t19820\t60000\t19950")
  expect tab.texts(css(".results:not([inert]) .parts h3")) == []
  expect tab.has_text(css(".blocked li"), "65 or over: this shares ages with 65–79")
}

test "an overlap is still seen after ranges that just meet are merged" {
  tab = start_from_table("0–15,10,1,20,2\n15–45,30,3,40,4\n45+,5,2,8,3")
  tab.click("Change band 0–15")
  tab.click("Merge with the band below")
  tab.click("Add a band")
  tab.paste("Age band, Band 3", "5–10\t3\t0\t6\t1")
  expect tab.texts(css(".results:not([inert]) .finding h2")) == []
  expect tab.has_text(css(".blocked li"), "5–10: this shares ages with 0–45")
}

test "a merge keeps what she typed in her own reference, though it's hidden" {
  tab = open_tab("/")
  tab.type("Reference population", "Your own reference")
  tab.paste("Reference, 65–79", "14,500\n5,00")
  tab.type("Reference population", "WHO World Standard")
  tab.click("Change band 80+")
  tab.click("Merge with the band above")
  tab.type("Reference population", "Your own reference")
  expect tab.value("Reference, 65+") == "14,500 + 5,00"
  expect tab.attribute("Reference, 65+", "aria-invalid") == "true"
}

test "her own reference isn't used while its figures can be read in two ways" {
  (figures, advice) = each(
    (
      "3.200 7.600 5.300 2.950 950",
      "Beside “950”, “3.200” could be thousands or decimals. "
        + "Write thousands without a point, or give decimals a fourth digit.",
    ),
    (
      "16% 38% 0.265 14.75% 4.75%",
      "Beside “16%”, “0.265” may not be a percentage. Give every figure a % sign, or none.",
    ),
  )
  tab = open_tab("/")
  tab.type("Reference population", "Your own reference")
  tab.paste("Reference, 0–14", figures.replace(" ", "\n"))
  expect tab.texts(css(".results:not([inert]) .region dd")) == []
  expect tab.texts(css(".blocked h2, .blocked li")) == ["This reference can’t be used yet", advice]

  // Nor is it among the references that are compared.
  tab.click("Use the average age mix")
  expect tab.count(css(".references input")) == 7
  tab.click("Undo")
  tab.paste("Reference, 0–14", "3200\n7600\n5300\n2950\n950")
  expect tab.count(css(".results:not([inert]) .references input")) == 8
  expect tab.texts(css(".parts dd")) == ["+56.3", "−26.3"]
}
