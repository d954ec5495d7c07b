// intake.tests has the tests of whole pastes and files with headings.
import ./helpers { block_of }

expect is_all_words(["Age", "People 2026", "Admissions", "People", "Admissions"])
expect not is_all_words(["Children", "1.200", "3.5", "1.100", "2.5"])
expect not is_all_words(["Children", "n/a", "n/a", "n/a", "n/a"])
expect not is_all_words(["n/a"])

fn check_block(left: Column, block: [List<Text>]) { without_headings(left, block).check_columns() }

test "only the four counts' columns are checked for people and admissions, and not in figures" {
  expect check_block(:label, [
    ["Age at admission", "A", "B", "C", "D", "Reference population", "Admissions"],
  ]) succeeds
  expect check_block(:first_people, [["10", "1"], ["20", "2 people"]]) succeeds
}

expect check_block(:second_people, block_of(["People|Admissions|Share", "1|2|3"])) succeeds

expect check_block(:first_people, [["2026", " North\npeople"]]) fails Refusal.misplaced_heading(
  "North people",
  :admissions,
)
