import ./helpers { row_of, sheet_of }

test "a paste changes only the cells under it, and adds the rows that it needs" {
  pasted = paste(sheet_of(["a|1|2|3|4", "b|5|6|7|8"]), 1, :first_admissions, [[" 60", "70"], ["9"]])
  expect pasted.rows == [row_of("a|1|2|3|4"), row_of("b|5|60|70|8"), row_of("||9")]
}

expect paste(sheet_of([""]), 0, :second_admissions, [["1", "2"]]) fails Refusal.too_wide
expect paste(sheet_of([""]), 0, :label, List.filled_by(24, _ => ["x"])).rows.size == 24
expect paste(sheet_of(["", ""]), 1, :label, List.filled_by(24, _ => ["x"])) fails Refusal.too_long

expect is_heading(["Age", "People 2026", "Admissions", "People", "Admissions"])
expect not is_heading(["Children", "1.200", "3.5", "1.100", "2.5"])
expect not is_heading(["Children", "n/a", "n/a", "n/a", "n/a"])
expect not is_heading(["n/a"])

test "a band isn't dropped as headings, even with words in its cells" {
  cells: List<Text> = each(
    ["0–14", "none", "missing", "none", "missing"],
    ["Children", "missing", "missing", "missing", "missing"],
    ["Children", "1200", "suppressed", "1100", "25"],
    ["Children", "1.2mn", "35k", "1.1mn", "25k"],
  )
  expect without_heading([cells, ["x"]]).size == 2
}

test "headings are dropped above even one row" {
  headings: List<Text> = ["Age", "Pop", "Adm", "Pop", "Adm"]
  expect without_heading([headings, ["x"]]).size == 1
  expect without_heading([headings]).size == 1
}

type Few = Int where 0 <= it <= 3
type Widths = List<Few> where it.size <= 5

test "each pasted cell lands under its place in the block, and no other changes" (
  top: Few,
  left: Few,
  widths: Widths,
) {
  before =
    sheet_of(["a|b|c|d|e|f", "g|h|i|j|k|l", "m|n|o|p|q|r", "s|t|u|v|w|x"], reference: :custom)
  block =
    List.filled_by(widths.size, down => List.filled_by(widths[down], across => "{down}:{across}"))
  pasted = paste(before, top, Column.all[left], block)
  expect pasted.rows.size == max(4, top + widths.size)
  expect Sheet { ..pasted, rows: before.rows } == before
  for index, row in pasted.rows {
    for column in Column.all {
      (down, across) = (Int(index) - top, Int(column) - left)
      is_covered = 0 <= across < (widths.get(down) else 0)
      expected: Text = if is_covered {
        "{down}:{across}"
      } else {
        before.rows.get(index)?.cell(column) else ""
      }

      expect row.cell(column) == expected
    }
  }
}

test "headings are checked only on the four counts' columns, and a line of figures has none" {
  expect check_headings(:label, [
    ["Age at admission", "A", "B", "C", "D", "Population", "Admissions"],
  ]) succeeds
  expect check_headings(:first_people, [["10", "1"], ["20", "2 people"]]) succeeds
}

expect check_headings(:first_people, [["2026", " North\npeople"]]) fails MisplacedHeading {
  heading: "North people",
  falls_on: :admissions,
}

fn block_of(lines: [Str]) -> List<List<Text>> {
  lines.map(line => line.split('|').list().map(cell => Text(cell)))
}

test "a table with a blank, a typo or a short line still leaves no old count" {
  old_rows = sheet_of(["a|1|1|1|1", "b|2|2|2|2", "c|3|3|3|3", "d|4|4|4|4"], reference: :world)
  lines = ["|5||5|5", each("y|6", "", "Source: a census"), "z|n/a|7.000|7|7"]
  expect paste(old_rows, 0, :label, block_of(lines)) == sheet_of(lines, reference: :world)
}

test "it takes two whole rows with figures, in the first label, to replace the table" {
  before = sheet_of(["a|1|1|1|1", "b|2|2|2|2", "c|3|3|3|3", "d|4|4|4|4"], reference: :custom)
  (top, left, second, size) = each(
    (0, Column.label, "6|6|6|6|6", 2),
    (0, Column.label, "6|6|6|6|6|6", 2),
    (1, Column.label, "6|6|6|6|6", 4),
    (0, Column.first_people, "6|6|6|6|6", 4),
    (0, Column.label, "6|6|6|6", 4),
    (0, Column.label, "6||| |", 4),
  )
  expect paste(before, top, left, block_of(["5|5|5|5|5", second])).rows.size == size
}
