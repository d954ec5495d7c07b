// These tests bring in tables whose quotation marks could swallow a line.
import json
import test_tabs { BrowserTab, css }
import ./rules/helpers { four_regions, sheet_of, small_sheet }
import ./rules/sheet { Row, Sheet }
import ./steps { Route, bring_in, expect_refusal, open_with }

with test_tabs

// The lines have bars between their cells, since a note may have a comma.
fn replace_with(tab: BrowserTab, route: Route, lines: [Text]) {
  bring_in(tab, route, lines.join("\n"), between: "|")
  if tab.is_visible("Replace") { tab.click("Replace") }
}

const ditto = `"`

const region_lines: List<Text> = [
  "North|0-64|7000|420", "North|65+|3000|750", "South|0-64|9000|720", "South|65+|1000|300",
  "East|0-64|16000|800", "East|65+|4000|800", "West|0-64|18000|1260", "West|65+|2000|420",
]

fn with_notes(notes: [Str]) -> List<Text> {
  ["Region|Age|People|Admissions|Notes"]
    + List.filled_by(region_lines.size, i => "{region_lines[i]}|{notes[i]}")
}

fn expect_line_named(tab: BrowserTab, number: Int) {
  expect_refusal(tab, "Line {number} ")
  expect_refusal(tab, "Check its quotation marks.")
}

test "two ditto marks refuse an extract, and notes with a comma or a line break don't" {
  route = Route.all[each(0..3)]
  tab = open_with(small_sheet())
  replace_with(tab, route, with_notes(["", "", "", ditto, "", ditto, "", ""]))
  expect_line_named(tab, 5)

  replace_with(tab, route, with_notes([
    "",
    "",
    "",
    `"late, estimated"`,
    "",
    "\"two\nlines\"",
    "",
    "",
  ]))
  expect tab.count(css(".standings tbody tr")) == 4
  tab.type("Region B", "All the others")
  expect tab.texts(css(".finding h2, .parts h3, .parts dd"))
    == ["No clear gap after adjustment", "The gap of 31.0", "+29.4", "+1.6"]
}

fn with_reference(figures: [Str]) -> List<Text> {
  [
    "Age|North people|North admissions|South people|South admissions|Reference",
    "0-14|2000|100|3000|210|{figures[0]}",
    "15-44|3000|150|4000|300|{figures[1]}",
    "45-64|2000|170|2000|210|{figures[2]}",
    "65+|3000|750|1000|300|{figures[3]}",
  ]
}

test "two ditto marks in the Reference column refuse a table" {
  route = each(Route.cells, Route.file)
  tab = open_with(small_sheet())
  replace_with(tab, route, with_reference(["25", ditto, ditto, "25"]))
  expect_line_named(tab, 3)

  replace_with(tab, route, with_reference(["25", "25", "25", "25"]))
  expect tab.count(css(".entries tbody tr")) == 4
  expect tab.texts(css(".parts h3")) == ["The gap of 15.0"]
}

test "a paste that its quotation marks make into a single cell is refused" {
  tab = open_with(small_sheet())
  tab.paste("North people, 65+", "\"\t420\n3000\t\"")
  expect_line_named(tab, 1)
}

test "a first line with one count, and words in its other cells, isn't dropped as headings" {
  tab = open_with(sheet_of(["0-64", "65+"], reference: :custom))
  tab.paste("North people, 0-64", "7000\tsuppressed\tmissing\tmissing\tmissing\n3000\t750\t1\t1\t1")
  expect tab.value("North people, 0-64") == "7000" and tab.value("North people, 65+") == "3000"
}

table Note  | text: Str       | is_stray: Bool {
  blank     | ""              | false
  words     | "late"          | false
  separator | `"late|low"`    | false
  two_lines | "\"late\nlow\"" | false
  mark      | `"`             | true
  opening   | `"late`         | true
  closing   | `late"`         | true
}

test "whatever its notes, each line's counts are on the sheet, or else nothing has changed" (
  notes: [Note; 4],
  route: Route,
  is_extract: Bool,
) {
  set_time_limit(120s)
  if route == :text and not is_extract { return }
  texts = notes.map(note => note.text)
  tab = open_with(small_sheet())
  replace_with(
    tab,
    route,
    if is_extract { with_notes(texts + texts) } else { with_reference(texts) },
  )
  if tab.count(css(".toast[data-kind=error]")) > 0 {
    expect notes.any(note => note.is_stray) and tab.is_disabled("Undo")
    return
  }

  sheet = json.decode<Sheet>(tab.stored(:local, "sheet") else panic("it was saved"))
  if is_extract {
    expect sheet.regions == four_regions().regions
  } else {
    // A stray mark makes all of a paste's marks plain text, so a note's second line becomes a row.
    rows = sheet.rows.filter(row => row != Row { label: `low"` })
    expect rows.map(row => "{row.label} {row.second_admissions}")
      == ["0-14 210", "15-44 300", "45-64 210", "65+ 300"]
  }
}
