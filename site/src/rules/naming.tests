import ./helpers { four_regions, small_sheet }
import ./sheet_file { from_csv }

// North and South are shown. East is only in the extract, and Hill is on neither sheet.
table Who | words: Str | region: Str {
  north   | "North"    | "north"
  south   | "South"    | "south"
  shouted | "SOUTH"    | "south"
  east    | "East"     | "east"
  hill    | "Hill"     | "hill"
  nobody  | ""         | ""
}

table Above | text: Str {
  title     | "Admissions in 2026"
  subject   | "Hospital admissions"
  empty     | ""
}

type Aboves = List<Above> where it.size <= 2
type Few = Int where 0 <= it < 4

data Drawn {
  is_extract: Bool,
  above: Aboves,
  has_labels: Bool,
  has_reference: Bool,
  top: Int where 0 <= it < 2,
  row_count: Int where 1 <= it <= 3,
}

const labels: List<Text> = ["0-64", "65+", "Unknown", "Not stated"]

fn Drawn.sheet(self) -> Sheet {
  if @is_extract { four_regions() } else { small_sheet() }
}

// No count is like any other, or like one that's on the sheet.
fn count_at(row: Int, column: Int) -> Text { "1{row}{column}" }

// `whose` says who heads each of the four counts' columns, and the block has those in `from..to`.
fn Drawn.block(self, whose: [Who], from: Int = 0, to: Int = 4) -> List<List<Text>> {
  headings =
    List.filled_by(4, i => Text("{whose[i].words} {["people", "admissions"][i % 2]}".trim()))
  var lines: List<List<Text>> = [["Age"] + headings + ["Reference"]]
  for row in @top..@top + @row_count {
    lines.push([labels[row]] + List.filled_by(4, column => count_at(row, column)) + ["1"])
  }

  (start, end) = (Int(@left(from)), if @has_reference and to == 4 { 6 } else { to + 1 })
  @above.map(line => List.filled(1, Text(line.text))) + lines.map(cells => cells[start..end].list())
}

fn Drawn.left(self, from: Int) -> Column {
  if @has_labels and from == 0 { :label } else { Column.all[from + 1] }
}

fn region_over(sheet: Sheet, column: Int) -> Text {
  (if column < 2 { sheet.first_name } else { sheet.second_name }).lower_ascii()
}

fn is_on(sheet: Sheet, who: Who) -> Bool {
  names = [sheet.first_name, sheet.second_name] + sheet.region_names()
  who != :nobody and names.any(name => name.lower_ascii() == who.region)
}

test "counts never go under another name while the region in their heading is on the sheet" (
  drawn: Drawn,
  whose: [Who; 4],
  ends: (Few, Few),
) {
  (from, to) = (min(ends.0, ends.1), max(ends.0, ends.1) + 1)
  block = drawn.block(whose, from: from, to: to)
  pasted = paste_copied(drawn.sheet(), drawn.top, drawn.left(from), block) catch _ { return }
  for column in from..to {
    if is_on(drawn.sheet(), whose[column]) or is_on(pasted.sheet, whose[column]) {
      expect region_over(pasted.sheet, column) == whose[column].region
    }
  }
}

fn expect_counts(sheet: Sheet, drawn: Drawn, from: Int = 0, to: Int = 4) {
  for row in drawn.top..drawn.top + drawn.row_count {
    for column in from..to {
      expect sheet.rows[row].cell(Column.all[column + 1]) == count_at(row, column)
    }
  }
}

test "two regions' headings are dropped, and name them exactly if no figure is kept" (
  drawn: Drawn,
  first: Who,
  second: Who,
) {
  if first.region == second.region or first == :nobody or second == :nobody { return }
  (before, block) = (drawn.sheet(), drawn.block([first, first, second, second]))
  replaces_all =
    drawn.top == 0 and drawn.row_count >= 2 and (drawn.has_labels or not drawn.is_extract)
  is_crossed = (is_on(before, first) and first != :north)
    or (is_on(before, second) and second.region != "south")
  pasted = paste_copied(before, drawn.top, drawn.left(0), block) catch _ {
    expect is_crossed and not replaces_all
    return
  }

  expect replaces_all or not is_crossed
  expect [pasted.sheet.first_name[..], pasted.sheet.second_name]
    == if replaces_all { [first.words, second.words] } else { ["North", "South"] }
  expect pasted.row_count == drawn.row_count
  expect_counts(pasted.sheet, drawn)
}

test "headings that are over their own columns are dropped, however few there are" (
  drawn: Drawn,
  ends: (Few, Few),
) {
  (from, to) = (min(ends.0, ends.1), max(ends.0, ends.1) + 1)
  block = drawn.block([:north, :north, :south, :south], from: from, to: to)
  pasted = paste_copied(drawn.sheet(), drawn.top, drawn.left(from), block)
  expect pasted.row_count == drawn.row_count
  expect_counts(pasted.sheet, drawn, from: from, to: to)
}

test "a file has its headings' regions, and is refused if they contradict each other" (
  any_drawn: Drawn,
  whose: [Who; 4],
) {
  drawn = Drawn { ..any_drawn, has_labels: true, top: 0 }
  (first, second) = (whose[0], whose[2])
  if first.region == second.region or first == :nobody or second == :nobody { return }
  is_crossed = whose[1].region == second.region or whose[3].region == first.region
  opened = from_csv(drawn.block(whose).map(cells => cells.join(",")).join("\n")) catch _ {
    expect is_crossed
    return
  }

  sheet = opened else panic("it's a sheet")
  expect not is_crossed and sheet.first_name == first.words and sheet.second_name == second.words
  expect sheet.rows.size == drawn.row_count and (sheet.reference == :custom) == drawn.has_reference
  expect_counts(sheet, drawn)
}
