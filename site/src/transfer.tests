import test_tabs { BrowserTab, css, open_tab }
import ./steps { Route, bring_in, choose_file, paste_table, start_from_table }

with test_tabs

const reversal_csv = """
  0–14,24000,1440,100000,7200
  15–44,52000,3640,220000,18700
  45–64,56000,6160,120000,16800
  65–79,46000,10580,45000,12600
  80+,22000,9240,15000,7350
  """

const north_and_south = "Age,North people,North admissions,South people,South admissions"

test "a table is pasted without its headings, and its row of totals is caught" {
  tab = open_tab("/")
  tab.click("Start blank")
  tab.paste(
    "Age band, 0–14",
    "Age\tPeople\tAdmissions\tPeople\tAdmissions\r\n0-64\t800\t40\t4,000\t240\r\n"
      + "65+\t200\t40\t6,000\t1,260\r\nTotal\t1,000\t80\t10,000\t1,500\r\n",
  )
  expect tab.is_visible("Pasted 3 rows, and removed 2 other rows.")
  expect tab.is_visible("Age band, Total: remove this row, or everyone would be counted twice.")
  tab.click("Change band Total")
  tab.click("Remove")
  expect tab.texts(css(".region dd")) == ["80.0", "110.0", "150.0", "120.0"]
}

test "a pasted row of totals holds up the results, whatever it's called" {
  (label, name) =
    each(("Grand Total", "Grand Total"), ("All", "All"), ("Total:", "Total:"), ("", "Band 6"))
  tab = start_from_table("{reversal_csv}\n{label},200000,31060,500000,62650")
  expect tab.texts(css(".finding h2")) == []
  expect tab.has_text(css(".blocked li"), "Age band, {name}: ")
  expect tab.attribute("Age band, {name}", "aria-invalid") == "true"
  tab.click("Change band {name}")
  tab.click("Remove")
  expect tab.texts(css(".finding h2, .parts dd")) == ["The order reverses", "+57.9", "−27.9"]
}

test "a paste says what it left, is one step to undo, and is refused if it doesn't fit" {
  tab = open_tab("/")
  tab.paste("Millbrook people, 15–44", "10\t1\n20\t2")
  expect tab.is_visible("Pasted 2 rows, and kept 2 rows below.")
  expect tab.value("Millbrook admissions, 45–64") == "2"
  tab.click("Undo")
  tab.paste("Millbrook admissions, 15–44", "10\t1")
  expect tab.has_text(css(".toast[data-kind=error]"), "more columns") and tab.is_disabled("Undo")
}

test "a pasted table replaces the old one, and one Undo brings that back" {
  tab = open_tab("/")
  bring_in(tab, :cells, "{north_and_south}\n0-4,5000,600,9000,900\n5-14,12000,480,15000,450")
  expect tab.texts(css(".finding h2, .parts dd")) == ["Age mix hides a wider gap", "−6.1", "+13.3"]
  expect tab.has_text(
    css(".finding p"),
    "North has 7.3 more admissions per 1,000 people than South",
  )
  expect tab.count(css(".entries tbody tr")) == 2
  expect tab.is_visible("Pasted 2 rows, and removed 3 other rows.")
  tab.click("Undo")
  expect tab.texts(css(".region h3, .parts dd")) == ["Seacliff", "Millbrook", "+57.9", "−27.9"]
  expect tab.count(css(".entries tbody tr")) == 5 and tab.is_disabled("Undo")
}

test "one whole row, or rows without their labels, keep the rows around them" {
  tab = open_tab("/")
  bring_in(tab, :cells, each("", "{north_and_south}\n") + "0-14,24000,1680,100000,7200")
  expect tab.texts(css(".finding h2, .parts h3, .parts dd"))
    == ["The order reverses", "The gap of 31.2", "+57.5", "−26.3"]
  expect tab.is_visible("Pasted 1 row, and kept 4 rows below.")
  tab.paste("Seacliff people, 0-14", "5000\t600\t9000\t900\n12000\t480\t15000\t450")
  expect tab.value("Seacliff people, 15–44") == "12000"
  expect tab.count(css(".entries tbody tr")) == 5
}

test "her own reference follows its bands through a paste, even while it's hidden" {
  tab = open_tab("/")
  tab.type("Reference population", "Your own reference")
  tab.paste("Reference, 0–14", "16000\n38000\n26500\n14500\n5000")
  expect tab.texts(css(".parts dd")) == ["+56.3", "−26.3"]
  tab.type("Reference population", "Average of the two age mixes")
  bring_in(tab, :cells, reversal_csv.replace("–", "-").lines().reversed().join("\n"))
  expect tab.value("Reference population") == "average"
  tab.type("Reference population", "Your own reference")
  expect tab.texts(css(".results:not([inert]) .parts dd")) == ["+56.3", "−26.3"]
  expect tab.value("Reference, 80+") == "5000"

  // These bands are new, so the results wait for their figures.
  tab.paste("Age band, 80+", "0-64\t7000\t560\t8000\t480\n65+\t3000\t750\t2000\t600")
  expect tab.value("Reference, 0-64") == "" and tab.value("Reference, 65+") == ""
  expect tab.texts(css(".blocked li")) == [
    "Reference, 0-64: enter a number, or 0 for none.",
    "Reference, 65+: enter a number, or 0 for none.",
  ]
}

test "a download can be opened again, and a file that isn't a sheet changes nothing" {
  tab = open_tab("/")
  tab.click("Download CSV")
  text = tab.downloads()[0].text()
  expect text.lines()[1] == `0–14,"24,000","1,440","100,000","7,200"`
  tab.add_file("letter.txt", "text/plain", "Dear Ann".bytes)
  tab.click("Just older")
  tab.type(css("input[type=file]"), "letter.txt")
  expect tab.has_text(css(".toast"), "wasn’t opened") and tab.value("Region B") == "Larkfield"
  choose_file(tab, text)
  expect tab.texts(css(".region h3")) == ["Seacliff", "Millbrook"]
  expect tab.texts(css(".parts dd")) == ["+57.9", "−27.9"]
}

test "a download keeps her own reference, even while another is chosen" {
  tab = open_tab("/")
  tab.type("Reference population", "Your own reference")
  tab.paste("Reference, 0–14", "1\n2\n3\n4\n5")
  tab.type("Reference population", "Average of the two age mixes")
  tab.click("Download CSV")

  elsewhere = open_tab("/", browser: "laptop")
  bring_in(elsewhere, :file, tab.downloads()[0].text())
  expect elsewhere.texts(css(".parts dd")) == ["+57.9", "−27.9"]
  elsewhere.type("Reference population", "Your own reference")
  expect elsewhere.value("Reference, 80+") == "5"
}

test "a file with the largest sheet is opened, and one of over 100,000 bytes isn't" {
  set_time_limit(120s)
  tab = open_tab("/")
  rows = List.filled_by(24, age => "{age}{",999 999 999 999".repeat(4)}").join("\n")
  choose_file(tab, rows.pad_end(100_001))
  expect tab.has_text(css(".toast"), "wasn’t opened") and tab.is_disabled("Undo")
  bring_in(tab, :file, rows)
  expect tab.value("Region B admissions, 23") == "999 999 999 999"
}

fn expect_heading_is_misplaced(tab: BrowserTab, heading: Str) {
  toast = css(".toast[data-kind=error]")
  expect tab.count(toast) == 1
  expect tab.has_text(toast, "“{heading}”")
  expect tab.has_text(
    toast,
    "ages, Region A people, Region A admissions, Region B people, Region B admissions",
  )
  expect tab.value("Seacliff people, 0–14") == "24,000" and tab.is_disabled("Undo")
  expect tab.texts(css(".parts dd")) == ["+57.9", "−27.9"]
}

test "columns that are out of order are refused, and nothing changes" {
  (headings, named) = each(
    (
      "Age, North admissions, North population, South admissions, South population",
      "North admissions",
    ),
    ("Age, North people, South people, North admissions, South admissions", "South people"),
  )
  tab = open_tab("/")
  bring_in(tab, each(Route.file, Route.cells), "{headings}\n{reversal_csv}")
  expect_heading_is_misplaced(tab, named)
}

fn with_sixth_column(heading: Str, figures: Str) -> Text {
  var lines: List<Text> = ["{north_and_south},{heading}"]
  for index, figure in figures.words().list() {
    lines.push("{reversal_csv.lines()[index]},{figure}")
  }

  lines.join("\n")
}

test "a sixth column of rate ratios is refused, and nothing changes" {
  (heading, route) = (each("Rate ratio", "RR"), each(Route.file, Route.cells))
  tab = open_tab("/")
  tab.type("Reference population", each("Your own reference", "WHO World Standard"))
  chosen = tab.value("Reference population")
  bring_in(tab, route, with_sixth_column(heading, "0.83 0.82 0.79 0.82 0.86"))
  expect tab.value("Region A") == "Seacliff" and tab.value("Reference population") == chosen
  toast = css(".toast[data-kind=error]")
  expect tab.has_text(toast, "“{heading}”")
  expect tab.has_text(toast, "Remove that column, or head it “Reference”")

  // The only step to undo is her choice of reference.
  tab.click("Undo")
  expect tab.value("Reference population") == "average" and tab.is_disabled("Undo")
}

test "a sixth column that the headings leave out is refused" {
  tab = open_tab("/")
  bring_in(tab, each(Route.file, Route.cells), with_sixth_column("", "0.83 0.82"))
  expect tab.has_text(css(".toast[data-kind=error]"), "The sixth column has no heading")
  expect tab.is_disabled("Undo")
}

test "a sixth column that's headed as a reference, or a table with no headings, is taken" {
  route = each(Route.file, Route.cells)
  tab = open_tab("/")
  if route == :cells { tab.type("Reference population", "Your own reference") }
  lines = with_sixth_column("REFERENCE population", "16000 38000 26500 14500 5000").lines()
  bring_in(tab, route, lines[each(0, 1)..].join("\n"))
  expect tab.texts(css(".results:not([inert]) .parts dd")) == ["+56.3", "−26.3"]
}

test "a pasted column headed “Reference” is taken while it's hidden, and one with no heading isn't" {
  tab = open_tab("/")
  lines = with_sixth_column("Reference", "16000 38000 26500 14500 5000").lines()
  bring_in(tab, :cells, lines[1..].join("\n"))
  expect tab.has_text(css(".toast[data-kind=error]"), "more columns") and tab.is_disabled("Undo")

  if each(true, false) {
    bring_in(tab, :cells, lines.join("\n"))
  } else {
    unlabeled = lines.map(line => Text(line.cut(',').1 else ""))
    paste_table(tab, "Seacliff people, 0–14", unlabeled.join("\n"))
  }

  expect tab.value("Reference population") == "average"
  expect tab.texts(css(".parts dd")) == ["+57.9", "−27.9"]
  tab.type("Reference population", "Your own reference")
  expect tab.texts(css(".results:not([inert]) .parts dd")) == ["+56.3", "−26.3"]
}

test "a pasted table's figures aren't put under the other region's name" {
  tab = open_tab("/")
  headings = "Age,Millbrook people,Millbrook admissions,Seacliff people,Seacliff admissions"
  bring_in(tab, :cells, "{headings}\n{reversal_csv}")
  expect tab.has_text(css(".finding p"), "Millbrook has 30.0 more admissions")
  tab.click("Undo")
  expect tab.has_text(css(".finding p"), "Seacliff has 30.0 more admissions")
}

test "a table that replaces every figure has its headings' regions, by file or by paste" {
  (first, second, expected) = each(
    ("South people", "North population", "South, North"),
    ("Upper Bay Population", "People", "Upper Bay, Region B"),
    ("People", "Hill people", "Region A, Hill"),
    ("Number of people", "Number of people", "Region A, Region B"),
  )
  tab = open_tab("/")
  tab.click("Start blank")
  headings = "Age,{first},Admissions,{second},Admissions"
  bring_in(tab, each(Route.file, Route.cells), "{headings}\n0+,9,1,8,2")
  expect tab.texts(css(".region h3")).join(", ") == expected
}

test "a paste leaves the regions' names if it gives none, or keeps some of their figures" {
  named = "Age,North people,North admissions,South people,South admissions"
  (band, block) = each(
    ("0–14", "Age,People,Admissions,People,Admissions\n{reversal_csv}"),
    ("0–14", "{named}\n0–14,9,1,8,2"),
    ("80+", "{named}\n80+,9,1,8,2"),
  )
  tab = open_tab("/")
  paste_table(tab, "Age band, {band}", block)
  expect tab.texts(css(".region h3")) == ["Seacliff", "Millbrook"] and tab.is_enabled("Undo")
}

test "headings that say both things, or neither, are read by position" {
  tab = open_tab("/")
  tab.click("Start blank")
  headings = "Age, Population at risk of admission, Spells, Residents, Spells"
  bring_in(tab, each(Route.file, Route.cells), "{headings}\n{reversal_csv}")
  expect tab.texts(css(".parts dd")) == ["+57.9", "−27.9"]
}

table Heading | words: Str                        | suits_people: Bool | suits_admissions: Bool {
  people      | "PEOPLE"                          | true               | false
  population  | "Mid-year Population"             | true               | false
  admissions  | "ADMISSIONS"                      | false              | true
  readmission | "Readmission count"               | false              | true
  at_risk     | "Population at risk of admission" | true               | true
  of_people   | "Admissions of people"            | true               | true
  neither     | "Spells"                          | true               | true
}

// Only an extract can be pasted as a file's text.
type TableRoute = Route where it != :text

// A cut begins at one of the four counts' columns, and has from one to four of them.
type Layout = whole(TableRoute) | under_names(TableRoute) | cut(from: CountColumn, to: CountColumn)
type CountColumn = Int where 0 <= it < 4

test "a table is refused exactly when a heading doesn't suit the column that it falls on" (
  drawn: (Heading, Heading, Heading, Heading),
  layout: Layout,
) {
  set_time_limit(120s)
  headings = [drawn.0, drawn.1, drawn.2, drawn.3]
  (start, end) = if layout is :cut(a, b) { (min(a, b), max(a, b) + 1) } else { (0, 4) }
  top = headings[start..end].map(heading => heading.words).join(",")
  figures = ["9", "9", "9", "9"][start..end].join(",")
  tab = open_tab("/")
  fields = ["Seacliff people", "Seacliff admissions", "Millbrook people", "Millbrook admissions"]
  match layout {
    :whole(route) => bring_in(tab, route, "Age,{top}\n0–14,{figures}")
    :under_names(route) => bring_in(tab, route, ",North,,South,\nAge,{top}\n0–14,{figures}")
    :cut(_, _) => paste_table(tab, "{fields[start]}, 0–14", "{top}\n{figures}")
  }

  for column in start..end {
    heading = headings[column]
    is_suited = if column % 2 == 0 { heading.suits_people } else { heading.suits_admissions }
    if not is_suited { return expect_heading_is_misplaced(tab, heading.words) }
  }

  expect tab.count(css(".toast[data-kind=error]")) == 0 and tab.is_enabled("Undo")
}

test "the copied finding points out the reversal, and names the reference" {
  tab = open_tab("/")
  tab.click("Copy finding")
  expect tab.copied() == """
    The order reverses. Seacliff has 30.0 more admissions per 1,000 people than Millbrook. Give both the same age mix, and Seacliff has 27.9 fewer.
    Seacliff, per 1,000 people: raw 155.3, age-adjusted 128.9.
    Millbrook, per 1,000 people: raw 125.3, age-adjusted 156.8.
    Reference: Average of the two age mixes.
    The age part (+57.9) and the rate part (−27.9) add up exactly to the raw gap (+30.0).
    Chance could move the rate part by about ±2.05 (95%), so it’s unlikely to be only noise.
    """
}

test "the copied finding has the warning about another reference" {
  tab = open_tab("/")
  tab.type("Seacliff admissions, 15–44", "8320")
  tab.click("Copy finding")
  expect tab.copied()?.ends_with("The order reverses with: Seacliff’s population.") == true
}

test "a rounded total is named beside the headline and in the copy, and so is the reversal" {
  tab = open_tab("/")
  tab.click("Add a band")
  tab.paste("Age band, Band 6", "All persons\t200000\t31065\t500000\t62650")
  expect tab.texts(css(".finding h2, .parts dd"))
    == ["No clear gap after adjustment", "+28.9", "+1.1"]
  caution = "“All persons” was counted as an age band, though its label doesn’t read as ages. "
    + "If it’s a total or a heading, remove it."
  warning = "The choice of reference matters here. The order reverses with: Seacliff’s population."
  expect tab.texts(css(".summary .caution, .warning-line")) == [caution, warning]
  tab.click("Copy finding")
  copied = (tab.copied() else "").lines()
  expect copied[1] == caution and copied.last() == warning

  tab.paste("Seacliff people, All persons", "\t\t\t")
  expect tab.texts(css(".finding h2, .caution")) == ["The order reverses"]
}

test "a line of years under the headings is named, even without a label" {
  (label, name) = each(("Year", "Year"), ("", "Band 1"))
  tab = open_tab("/")
  bring_in(tab, :file, "{north_and_south}\n{label},2023,2023,2023,2023\n{reversal_csv}")
  expect tab.texts(css(".parts h3")) == ["The gap of 34.9"]
  expect tab.count(css(".caution")) == 1 and tab.has_text(css(".caution"), "“{name}” was counted")
}

test "a sheet with no ages in any label has no caution" {
  tab = open_tab("/")
  bring_in(tab, :file, "Young,400,16,800,40\nOld,600,108,200,40")
  expect tab.texts(css(".finding h2, .caution")) == ["The order reverses"]
}
