import ./analysis { analyze }
import ./helpers { block_of, four_regions, row_of, sheet_of, small_sheet }

// North and South are shown. East is only in the extract, and Hill is on neither sheet.
table Who | words: Str | region: Str {
  north   | "North"    | "north"
  south   | "South"    | "south"
  shouted | "SOUTH"    | "south"
  east    | "East"     | "east"
  hill    | "Hill"     | "hill"
  nobody  | ""         | ""
}

table Above | text: Str {
  title     | "Admissions in 2026"
  subject   | "Hospital admissions"
  empty     | ""
}

type Aboves = List<Above> where it.size <= 2
type Few = Int where 0 <= it < 4

data Drawn {
  is_extract: Bool,
  above: Aboves,
  has_labels: Bool,
  has_reference: Bool,
  top: Int where 0 <= it < 2,
  row_count: Int where 1 <= it <= 3,
}

const labels: List<Text> = ["0-64", "65+", "Unknown", "Not stated"]

fn Drawn.sheet(self) -> Sheet {
  if @is_extract { four_regions() } else { small_sheet() }
}

// No count is like any other, or like one that's on the sheet.
fn count_at(row: Int, column: Int) -> Text { "1{row}{column}" }

// `whose` says who heads each of the four counts' columns, and the block has those in `from..to`.
fn Drawn.block(self, whose: [Who], from: Int = 0, to: Int = 4) -> List<List<Text>> {
  headings =
    List.filled_by(4, i => Text("{whose[i].words} {["people", "admissions"][i % 2]}".trim()))
  var lines: List<List<Text>> = [["Age"] + headings + ["Reference"]]
  for row in @top..@top + @row_count {
    lines.push([labels[row]] + List.filled_by(4, column => count_at(row, column)) + ["1"])
  }

  (start, end) = (Int(@left(from)), if @has_reference and to == 4 { 6 } else { to + 1 })
  @above.map(line => List.filled(1, Text(line.text))) + lines.map(cells => cells[start..end].list())
}

fn Drawn.left(self, from: Int) -> Column {
  if @has_labels and from == 0 { :label } else { Column.all[from + 1] }
}

fn region_over(sheet: Sheet, column: Int) -> Text {
  (if column < 2 { sheet.first_name } else { sheet.second_name }).lower_ascii()
}

fn is_on(sheet: Sheet, who: Who) -> Bool {
  names = [sheet.first_name, sheet.second_name] + sheet.region_names()
  who != :nobody and names.any(name => name.lower_ascii() == who.region)
}

test "counts never go under another name while the region in their heading is on the sheet" (
  drawn: Drawn,
  whose: [Who; 4],
  ends: (Few, Few),
) {
  (from, to) = (min(ends.0, ends.1), max(ends.0, ends.1) + 1)
  block = drawn.block(whose, from: from, to: to)
  pasted = sheet_from_cells(drawn.sheet(), drawn.top, drawn.left(from), block) catch _ { return }
  for column in from..to {
    if is_on(drawn.sheet(), whose[column]) or is_on(pasted.sheet, whose[column]) {
      expect region_over(pasted.sheet, column) == whose[column].region
    }
  }
}

fn expect_counts(sheet: Sheet, drawn: Drawn, from: Int = 0, to: Int = 4) {
  for row in drawn.top..drawn.top + drawn.row_count {
    for column in from..to {
      expect sheet.rows[row].cell(Column.all[column + 1]) == count_at(row, column)
    }
  }
}

test "two regions' headings are dropped, and name them exactly if no figure is kept" (
  drawn: Drawn,
  first: Who,
  second: Who,
) {
  if first.region == second.region or first == :nobody or second == :nobody { return }
  (before, block) = (drawn.sheet(), drawn.block([first, first, second, second]))
  replaces_all =
    drawn.top == 0 and drawn.row_count >= 2 and (drawn.has_labels or not drawn.is_extract)
  is_crossed = (is_on(before, first) and first != :north)
    or (is_on(before, second) and second.region != "south")
  pasted = sheet_from_cells(before, drawn.top, drawn.left(0), block) catch _ {
    expect is_crossed and not replaces_all
    return
  }

  expect replaces_all or not is_crossed
  expect [pasted.sheet.first_name[..], pasted.sheet.second_name]
    == if replaces_all { [first.words, second.words] } else { ["North", "South"] }
  expect pasted.row_count == drawn.row_count
  expect_counts(pasted.sheet, drawn)
}

test "headings that are over their own columns are dropped, however few there are" (
  drawn: Drawn,
  ends: (Few, Few),
) {
  (from, to) = (min(ends.0, ends.1), max(ends.0, ends.1) + 1)
  block = drawn.block([:north, :north, :south, :south], from: from, to: to)
  pasted = sheet_from_cells(drawn.sheet(), drawn.top, drawn.left(from), block)
  expect pasted.row_count == drawn.row_count
  expect_counts(pasted.sheet, drawn, from: from, to: to)
}

test "a file has its headings' regions, and is refused if they contradict each other" (
  any_drawn: Drawn,
  whose: [Who; 4],
) {
  drawn = Drawn { ..any_drawn, has_labels: true, top: 0 }
  (first, second) = (whose[0], whose[2])
  if first.region == second.region or first == :nobody or second == :nobody { return }
  is_crossed = whose[1].region == second.region or whose[3].region == first.region
  sheet = sheet_from_csv(
    drawn.block(whose).map(cells => cells.join(",")).join("\n")
  ) catch refusal {
    expect is_crossed and refusal is :crossed_heading(_, _)
    return
  }

  expect not is_crossed and sheet.first_name == first.words and sheet.second_name == second.words
  expect sheet.rows.size == drawn.row_count and (sheet.reference == :custom) == drawn.has_reference
  expect_counts(sheet, drawn)
}

fn rows_taken(block: [List<Text>]) -> Size {
  sheet_from_cells(small_sheet(), 0, :label, block).row_count
}

test "a band isn't dropped as headings, even with words in its cells" {
  cells: List<Text> = each(
    ["0–14", "none", "missing", "none", "missing"],
    ["Children", "missing", "missing", "missing", "missing"],
    ["Children", "1200", "suppressed", "1100", "25"],
    ["Children", "1.2mn", "35k", "1.1mn", "25k"],
  )
  expect rows_taken([cells, ["x"]]) == 2
}

test "headings are dropped above even one row" {
  headings: List<Text> = ["Age", "Pop", "Adm", "Pop", "Adm"]
  expect rows_taken([headings, ["x"]]) == 1
  expect rows_taken([headings]) == 1
}

fn paste_lines(sheet: Sheet, left: Column, lines: [Str]) -> Sheet {
  sheet_from_cells(sheet, 0, left, block_of(lines)).sheet
}

const south_first = "South people|South admissions|North people|North admissions"

test "a band above the headings is kept, even if it's mistyped" {
  band = each("Children|5|1|6|2", "Children|5.000|||", "0-14|5k|n/a|6k|n/a")
  pasted =
    paste_lines(small_sheet(), :label, ["Title", band, "", "Age|{south_first}", "65+|1|2|3|4"])
  expect pasted.first_name == "South" and pasted.rows[..2] == [row_of(band), row_of("65+|1|2|3|4")]
}

test "a count in words isn't dropped as a heading" {
  (left, lines) = each(
    (Column.first_people, "7,000 people|420 admissions;3000|750"),
    (Column.first_people, "7000|420;no people|no admissions;3000|750"),
    (Column.first_admissions, "no admissions;750"),
  )
  block = lines.split(';').list()
  expect paste_lines(small_sheet(), left, block).rows.map(row => row.cell(left))
    == block.map(line => Text(line.cut('|').0))
}

test "a blank or a short line keeps old counts, so its paste can't swap the names" {
  lines = [south_first, "1|2|3|4", each("", "5|6|7")]
  expect paste_lines(small_sheet(), :first_people, lines) fails Refusal.crossed_heading(_, _)
}

test "one region's columns can't rename it, even if the other has no figures" {
  lines = ["South people|South admissions", "1|2"]
  expect paste_lines(sheet_of(["0+|5|1||"]), :first_people, lines) fails Refusal.crossed_heading(
    _, _,
  )
}

test "a second line of headings can't swap the regions back" {
  lines = [
    "Age|{south_first}",
    "0-64|1|2|3|4",
    "2026|North people|Spells|South people|Spells",
    "65+|5|6|7|8",
  ]
  expect paste_lines(small_sheet(), :label, lines) fails Refusal.crossed_heading(
    "North people",
    "South",
  )

  expect sheet_from_csv(lines.join("\n").replace("|", ",")) fails Refusal.crossed_heading(_, _)
}

test "a heading names a region only by a last word for people or admissions" {
  (heading, is_named) = each(
    ("South Population", true),
    (" south\u{a0}people\u{a0}", true),
    ("South\npeople", true),
    ("People in South", false),
    ("Southpeople", false),
    ("Deep South people", false),
  )
  lines = ["Age|{heading}|Admissions|People|Admissions", "0-64|1|2|3|4"]
  if is_named {
    expect paste_lines(small_sheet(), :label, lines) fails Refusal.crossed_heading(_, _)
  } else {
    expect paste_lines(small_sheet(), :label, lines)
      == sheet_of(["0-64|1|2|3|4", "65+|3000|750|1000|300"])
  }
}

expect sheet_from_csv("0-64;10;1;20;2\n65+;30;3;40;4").rows
  == [row_of("0-64|10|1|20|2"), row_of("65+|30|3|40|4")]

expect sheet_from_csv("") fails Refusal.not_a_sheet
expect sheet_from_csv("Dear Ann,\nHello") fails Refusal.not_a_sheet
expect sheet_from_csv("a,1,2,3,4,5,6") fails Refusal.not_a_sheet
expect sheet_from_csv("a,1,2,3,4\n".repeat(25)) fails Refusal.not_a_sheet

test "a region is named by the heading over its people" {
  opened = sheet_from_csv("Age,Upper North Population,Spells,People,Admissions\n0+,10,1,20,2")
  expect opened == Sheet { first_name: "Upper North", rows: [row_of("0+|10|1|20|2")] }
}

table SixthHeading | words: Str               | is_reference: Bool {
  plain            | "Reference"              | true
  unused           | "Reference (not in use)" | true
  capitals         | " REFERENCE population"  | true
  ratio            | "Rate ratio"             | false
  initials         | "RR"                     | false
  sign             | "%"                      | false
  people           | "Standard population"    | false
  late             | "Ratio to reference"     | false
  year             | "2023"                   | false
  blank            | ""                       | false
}

test "a sixth column under headings is taken exactly when it's headed as a reference" {
  heading = SixthHeading.all[each(0..SixthHeading.all.size)]
  (above, is_plain) = each(
    ("Age,People,Admissions,People,Admissions,", true),
    (",Pop 2023,Adm 2023,Pop 2023,Adm 2023,", true),
    ("Age,N,Adm,N,Adm,", false),
    (",North,,South,,\nAge,People,Admissions,People,Admissions,", false),
    ("Admissions by age,,,,,\nAge,People,Admissions,People,Admissions,", false),
  )
  text = "{above}{heading.words}\n0–64,10,1,20,2,0.8\n65+,30,3,40,4,0.9"
  if heading.is_reference {
    expect sheet_from_csv(text).rows.last() == row_of("65+|30|3|40|4|0.9")
  } else if is_plain or heading is not :year | :blank {
    expect sheet_from_csv(text) fails Refusal.not_a_reference(_)
  } else {
    // Nothing marks these lines as headings. They become rows, which hold up the results.
    expect analyze(sheet_from_csv(text)) is :blocked(:bad_cells(_))
  }
}

expect sheet_from_csv(
  "Age,People,Admissions,People,Admissions\n0+,10,1,20,2,0.8"
) fails Refusal.not_a_reference(_)

test "a table with no headings is read by position, even with words in its cells" {
  line = each("Young,n/a,n/a,n/a,n/a,5", "Young,10,1,20,2,n/a", "Young,-,-,-,-,-", "0–64,a,b,c,d,e")
  expect sheet_from_csv("{line}\nOld,30,3,40,4,6") == Sheet {
    rows: [row_of(line.replace(",", "|")), row_of("Old|30|3|40|4|6")],
    reference: :custom,
  }
}
