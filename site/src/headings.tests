// These tests bring in tables with headings, which are checked, dropped, and may name the regions.
import test_tabs { BrowserTab, css, open_tab }
import ./rules/helpers { four_regions, north_and_south, reversal_csv, small_sheet }
import ./steps { Route, bring_in, choose_file, expect_refusal, open_with, paste_table }

with test_tabs

fn expect_heading_is_misplaced(tab: BrowserTab, heading: Str) {
  toast = css(".toast[data-kind=error]")
  expect tab.count(toast) == 1
  expect tab.has_text(toast, "“{heading}”")
  expect tab.has_text(
    toast,
    "ages, Region A people, Region A admissions, Region B people, Region B admissions",
  )
  expect tab.value("Seacliff people, 0–14") == "24,000" and tab.is_disabled("Undo")
  expect tab.texts(css(".parts dd")) == ["+57.9", "−27.9"]
}

test "columns that are out of order are refused, and nothing changes" {
  (headings, named) = each(
    (
      "Age, North admissions, North population, South admissions, South population",
      "North admissions",
    ),
    ("Age, North people, South people, North admissions, South admissions", "South people"),
  )
  tab = open_tab("/")
  bring_in(tab, each(Route.file, Route.cells), "{headings}\n{reversal_csv}")
  expect_heading_is_misplaced(tab, named)
}

fn with_sixth_column(heading: Str, figures: Str) -> Text {
  var lines: List<Text> = ["{north_and_south},{heading}"]
  for index, figure in figures.words().list() {
    lines.push("{reversal_csv.lines()[index]},{figure}")
  }

  lines.join("\n")
}

test "a sixth column of rate ratios is refused, and nothing changes" {
  (heading, route) = (each("Rate ratio", "RR"), each(Route.file, Route.cells))
  tab = open_tab("/")
  tab.type("Reference population", each("Your own reference", "WHO World Standard"))
  chosen = tab.value("Reference population")
  bring_in(tab, route, with_sixth_column(heading, "0.83 0.82 0.79 0.82 0.86"))
  expect tab.value("Region A") == "Seacliff" and tab.value("Reference population") == chosen
  toast = css(".toast[data-kind=error]")
  expect tab.has_text(toast, "“{heading}”")
  expect tab.has_text(toast, "Remove that column, or head it “Reference”")

  // The only step to undo is her choice of reference.
  tab.click("Undo")
  expect tab.value("Reference population") == "average" and tab.is_disabled("Undo")
}

test "a sixth column that the headings leave out is refused" {
  tab = open_tab("/")
  bring_in(tab, each(Route.file, Route.cells), with_sixth_column("", "0.83 0.82"))
  expect tab.has_text(css(".toast[data-kind=error]"), "The sixth column has no heading")
  expect tab.is_disabled("Undo")
}

test "a sixth column that's headed as a reference, or a table with no headings, is taken" {
  route = each(Route.file, Route.cells)
  tab = open_tab("/")
  if route == :cells { tab.type("Reference population", "Your own reference") }
  lines = with_sixth_column("REFERENCE population", "16000 38000 26500 14500 5000").lines()
  bring_in(tab, route, lines[each(0, 1)..].join("\n"))
  expect tab.texts(css(".results:not([inert]) .parts dd")) == ["+56.3", "−26.3"]
}

test "a pasted column headed “Reference” is taken while it's hidden, and one with no heading isn't" {
  tab = open_tab("/")
  lines = with_sixth_column("Reference", "16000 38000 26500 14500 5000").lines()
  bring_in(tab, :cells, lines[1..].join("\n"))
  expect tab.has_text(css(".toast[data-kind=error]"), "more columns") and tab.is_disabled("Undo")

  if each(true, false) {
    bring_in(tab, :cells, lines.join("\n"))
  } else {
    unlabeled = lines.map(line => Text(line.cut(',').1 else ""))
    paste_table(tab, "Seacliff people, 0–14", unlabeled.join("\n"))
  }

  expect tab.value("Reference population") == "average"
  expect tab.texts(css(".parts dd")) == ["+57.9", "−27.9"]
  tab.type("Reference population", "Your own reference")
  expect tab.texts(css(".results:not([inert]) .parts dd")) == ["+56.3", "−26.3"]
}

test "headings that say both things, or neither, are read by position" {
  tab = open_tab("/")
  tab.click("Start blank")
  headings = "Age, Population at risk of admission, Spells, Residents, Spells"
  bring_in(tab, each(Route.file, Route.cells), "{headings}\n{reversal_csv}")
  expect tab.texts(css(".parts dd")) == ["+57.9", "−27.9"]
}

table Heading | words: Str                        | suits_people: Bool | suits_admissions: Bool {
  people      | "PEOPLE"                          | true               | false
  population  | "Mid-year Population"             | true               | false
  admissions  | "ADMISSIONS"                      | false              | true
  readmission | "Readmission count"               | false              | true
  at_risk     | "Population at risk of admission" | true               | true
  of_people   | "Admissions of people"            | true               | true
  neither     | "Spells"                          | true               | true
}

// Only an extract can be pasted as a file's text.
type TableRoute = Route where it != :text

// A cut begins at one of the four counts' columns, and has from one to four of them.
type Layout = whole(TableRoute) | under_names(TableRoute) | cut(from: CountColumn, to: CountColumn)
type CountColumn = Int where 0 <= it < 4

test "a table is refused exactly when a heading doesn't suit the column that it falls on" (
  drawn: (Heading, Heading, Heading, Heading),
  layout: Layout,
) {
  set_time_limit(120s)
  headings = [drawn.0, drawn.1, drawn.2, drawn.3]
  (start, end) = if layout is :cut(a, b) { (min(a, b), max(a, b) + 1) } else { (0, 4) }
  top = headings[start..end].map(heading => heading.words).join(",")
  figures = ["9", "9", "9", "9"][start..end].join(",")
  tab = open_tab("/")
  fields = ["Seacliff people", "Seacliff admissions", "Millbrook people", "Millbrook admissions"]
  match layout {
    :whole(route) => bring_in(tab, route, "Age,{top}\n0–14,{figures}")
    :under_names(route) => bring_in(tab, route, ",North,,South,\nAge,{top}\n0–14,{figures}")
    :cut(_, _) => paste_table(tab, "{fields[start]}, 0–14", "{top}\n{figures}")
  }

  for column in start..end {
    heading = headings[column]
    is_suited = if column % 2 == 0 { heading.suits_people } else { heading.suits_admissions }
    if not is_suited { return expect_heading_is_misplaced(tab, heading.words) }
  }

  expect tab.count(css(".toast[data-kind=error]")) == 0 and tab.is_enabled("Undo")
}

test "a pasted table's figures aren't put under the other region's name" {
  tab = open_tab("/")
  headings = "Age,Millbrook people,Millbrook admissions,Seacliff people,Seacliff admissions"
  bring_in(tab, :cells, "{headings}\n{reversal_csv}")
  expect tab.has_text(css(".finding p"), "Millbrook has 30.0 more admissions")
  tab.click("Undo")
  expect tab.has_text(css(".finding p"), "Seacliff has 30.0 more admissions")
}

test "a table that replaces every figure has its headings' regions, by file or by paste" {
  (first, second, expected) = each(
    ("South people", "North population", "South, North"),
    ("Upper Bay Population", "People", "Upper Bay, Region B"),
    ("People", "Hill people", "Region A, Hill"),
    ("Number of people", "Number of people", "Region A, Region B"),
  )
  tab = open_tab("/")
  tab.click("Start blank")
  headings = "Age,{first},Admissions,{second},Admissions"
  bring_in(tab, each(Route.file, Route.cells), "{headings}\n0+,9,1,8,2")
  expect tab.texts(css(".region h3")).join(", ") == expected
}

test "a paste leaves the regions' names if it gives none, or keeps some of their figures" {
  (band, block) = each(
    ("0–14", "Age,People,Admissions,People,Admissions\n{reversal_csv}"),
    ("0–14", "{north_and_south}\n0–14,9,1,8,2"),
    ("80+", "{north_and_south}\n80+,9,1,8,2"),
  )
  tab = open_tab("/")
  paste_table(tab, "Age band, {band}", block)
  expect tab.texts(css(".region h3")) == ["Seacliff", "Millbrook"] and tab.is_enabled("Undo")
}

const south_first = "South people,South admissions,North people,North admissions"

fn expect_south_is_higher(tab: BrowserTab) {
  expect tab.value("Region A") == "South" and tab.value("Region B") == "North"
  expect tab.count(css(".entries tbody tr")) == 2 and tab.value("South people, 0-64") == "9000"
  expect tab.texts(css(".finding p"))[0].starts_with(
    "South has 13.0 more admissions per 1,000 people than North. "
      + "Give both the same age mix, and South has 62.0 more."
  )
}

test "headings under a title or an empty row name the regions, and one Undo takes it all back" {
  above = each("Admissions in 2026,,,,", ",,,,", "", "Admissions in 2026\n\n2026,,,,")
  table = "{above}\nAge,{south_first}\n0-64,9000,900,7000,420\n65+,1000,400,3000,750"
  tab = open_with(small_sheet())
  if each(true, false) {
    paste_table(tab, "Age band, 0-64", table)
  } else {
    choose_file(tab, table)
    tab.click("Replace")
  }

  expect_south_is_higher(tab)
  tab.click("Undo")
  expect tab.value("Region A") == "North" and tab.value("South admissions, 0-64") == "720"
  expect tab.is_disabled("Undo")
}

test "headings name the regions without the labels, with or without a reference or a title" {
  table = each(
    "{south_first},Reference\n9000,900,7000,420,80\n1000,400,3000,750,20",
    "{south_first}\n9000,900,7000,420\n1000,400,3000,750",
  )
  tab = open_with(small_sheet())
  paste_table(tab, "North people, 0-64", each("", "Admissions in 2026,,,\n") + table)
  expect_south_is_higher(tab)
  expect tab.is_visible("Pasted 2 rows.") and tab.value("Reference population") == "average"
}

test "a paste that keeps some figures is refused if a heading falls on another region's column" {
  tab = open_with(small_sheet())
  paste_table(tab, "Age band, 65+", "Age,{south_first}\n65+,1000,400,3000,750")
  expect_refusal(tab, "“South people” falls on North’s column")

  paste_table(tab, "Age band, 65+", "{north_and_south}\n65+,3000,750,1000,400")
  expect tab.texts(css(".finding h2")) == ["The order reverses"]
  expect tab.texts(css(".finding p"))[0].starts_with(
    "North has 5.0 more admissions per 1,000 people than South. "
      + "Give both the same age mix, and North has 46.0 fewer."
  )
}

test "that goes for a region of an extract that isn't shown, whatever the capitals" {
  tab = open_with(four_regions())
  headings = "Age,North people,North admissions,EAST people,EAST admissions"
  paste_table(tab, "Age band, 65+", "{headings}\n65+,1000,400,3000,750")
  expect_refusal(tab, "“EAST people” falls on South’s column")
}
