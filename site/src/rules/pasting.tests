import ./helpers { row_of, sheet_of }

test "a paste changes only the cells under it, and adds the rows that it needs" {
  pasted = paste(sheet_of(["a|1|2|3|4", "b|5|6|7|8"]), 1, :first_admissions, [[" 60", "70"], ["9"]])
  expect pasted.rows == [row_of("a|1|2|3|4"), row_of("b|5|60|70|8"), row_of("||9")]
}

expect paste(sheet_of([""]), 0, :second_admissions, [["1", "2"]]) fails Refusal.too_wide
expect paste(sheet_of([""]), 0, :label, List.filled_by(24, _ => ["x"])).rows.size == 24
expect paste(sheet_of(["", ""]), 1, :label, List.filled_by(24, _ => ["x"])) fails Refusal.too_long

expect is_heading(["Age", "People 2026", "Admissions", "People", "Admissions"])
expect not is_heading(["Children", "1.200", "3.5", "1.100", "2.5"])
expect not is_heading(["Children", "n/a", "n/a", "n/a", "n/a"])
expect not is_heading(["n/a"])

test "headings are checked only on the four counts' columns, and a line of figures has none" {
  expect check_headings(:label, [
    ["Age at admission", "A", "B", "C", "D", "Population", "Admissions"],
  ]) succeeds
  expect check_headings(:first_people, [["10", "1"], ["20", "2 people"]]) succeeds
}

expect check_headings(:first_people, [["2026", " North\npeople"]]) fails MisplacedHeading {
  heading: "North people",
  falls_on: :admissions,
}
