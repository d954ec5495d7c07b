// Finds the rows whose people are in other rows too, as far as labels and sums can show that.
import ./ages { AgeRange, read_ages, says_under }
import ./bands { Count }
import ./faults { DoubleCount }
import ./numbers { read_count }
import ./sheet { Column, Reference, Row, Sheet }

data AgeLabel { text: Text, range: AgeRange }

type Totals = (Int, Int, Int, Int)

// Of two rows that share an age, the one further down is listed.
pub fn find_double_counts(sheet: Sheet) -> List<(Size, DoubleCount)> {
  claim result.map(entry => Int(entry.0))
    == sheet.rows_with_figures().filter(row => is_counted_twice(sheet, row))

  used = sheet.used_rows()

  // Two bands may well have the same counts, so it takes at least two others to make a sum.
  totals = if used.size >= 3 { four_totals(sheet, used) } else { none }
  var found = List<(Size, DoubleCount)>(), above = List<AgeLabel>()
  for index, row in used {
    invariant found.map(entry => Int(entry.0))
      == sheet.rows_with_figures()[..index].filter(done => is_counted_twice(sheet, done))
    invariant every other in above {
      any i in 0..index { age_label(sheet, used[i]) == other }
    }

    invariant every i in 0..index {
      if age_label(sheet, used[i]) is some(other) { above.has(other) }
    }

    prove is_sum_of_other_rows(sheet.rows[row], totals) == is_sum(sheet, row)
    text = sheet.label(row)
    if names_a_total(text) {
      found.push((row, :total))
    } else if read_ages(text) is some(range) {
      label = AgeLabel { text, range }
      prove age_label(sheet, row) == label
      prove is_counted_twice(sheet, row) == any i in 0..index {
        age_label(sheet, used[i]) is some(other) and overlap(label, other)
      }

      prove is_counted_twice(sheet, row) == any other in above { overlap(label, other) }
      if above.first_where(other => share_an_age(label, other)) is some(overlapped) {
        found.push((row, :shares_ages(overlapped.text)))
      }

      above.push(label)
    } else if is_sum_of_other_rows(sheet.rows[row], totals) {
      found.push((row, :sum_of_others))
    }
  }

  found
}

fn names_a_total(label: Str) -> Bool {
  claim result == is_total(label)

  words = label.lower_ascii()
  words.contains("total") or words == "all ages"
}

fn share_an_age(a: AgeLabel, b: AgeLabel) -> Bool {
  claim result == overlap(a, b)

  spec start = max(a.range.first, b.range.first)
  prove overlap(a, b) == is_shared(start, a, b)
  (a.range.has(b.range.first) or b.range.has(a.range.first))
    and not just_meet(a, b)
    and not just_meet(b, a)
}

// Beside "15–45", "0–15" means up to the 15th birthday. "15" and "Under 16" can't be read that way.
fn just_meet(younger: AgeLabel, older: AgeLabel) -> Bool {
  border = older.range.first
  younger.range.last == border
    and younger.range.first < border
    and older.range.has(border + 1)
    and not says_under(younger.text)
}

// A row that's the sum of the others is half of the total.
fn is_sum_of_other_rows(row: Row, totals: Totals?) -> Bool {
  sums = totals else return false
  is_half(row.first_people, sums.0)
    and is_half(row.first_admissions, sums.1)
    and is_half(row.second_people, sums.2)
    and is_half(row.second_admissions, sums.3)
}

fn is_half(cell: Str, total: Int) -> Bool { read_count(cell) is some(count) and count * 2 == total }

fn four_totals(sheet: Sheet, used: [Size]) -> Totals? {
  proved require used == sheet.rows_with_figures()

  (
    try total_of(sheet, used, :first_people),
    try total_of(sheet, used, :first_admissions),
    try total_of(sheet, used, :second_people),
    try total_of(sheet, used, :second_admissions),
  )
}

fn total_of(sheet: Sheet, used: [Size], column: Column) -> Int? {
  proved require used == sheet.rows_with_figures()
  claim (result is not none) == is_column_complete(sheet, column)
  claim if result is some(total) { total == column_sum(sheet, column) }

  var sum = 0
  for index, row in used {
    invariant sum
      == sheet.rows_with_figures()[..index].sum(done => count_at(sheet, done, column) else 0)

    sum += try read_count(sheet.rows[row].cell(column))
  }

  sum
}

// The definitions below are for claims.

pub spec fn is_counted_twice(sheet: Sheet, row: Int) -> Bool {
  require 0 <= row < sheet.rows.size

  if is_total(sheet.label(row)) { return true }
  own = age_label(sheet, row) else return is_sum(sheet, row)
  any above in sheet.rows_with_figures() {
    above < row and age_label(sheet, above) is some(other) and overlap(own, other)
  }
}

spec fn is_total(label: Str) -> Bool {
  label.lower_ascii().contains("total") or label.lower_ascii() == "all ages"
}

spec fn age_label(sheet: Sheet, row: Int) -> AgeLabel? {
  require 0 <= row < sheet.rows.size

  text = sheet.label(row)
  if is_total(text) { return none }
  AgeLabel { text, range: try read_ages(text) }
}

// Two labels have an age in common, other than a birthday where one ends and the other begins.
spec fn overlap(a: AgeLabel, b: AgeLabel) -> Bool {
  opaque

  any age: Int { is_shared(age, a, b) }
}

spec fn is_shared(age: Int, a: AgeLabel, b: AgeLabel) -> Bool {
  a.range.includes(age)
    and b.range.includes(age)
    and not is_border(age, a, b)
    and not is_border(age, b, a)
}

spec fn is_border(age: Int, younger: AgeLabel, older: AgeLabel) -> Bool {
  younger.range.first < age
    and younger.range.last == age
    and not says_under(younger.text)
    and older.range.first == age
    and older.range.last != age
}

spec fn is_sum(sheet: Sheet, row: Int) -> Bool {
  sheet.rows_with_figures().size >= 3
    and is_sum_in(sheet, row, :first_people)
    and is_sum_in(sheet, row, :first_admissions)
    and is_sum_in(sheet, row, :second_people)
    and is_sum_in(sheet, row, :second_admissions)
}

spec fn is_sum_in(sheet: Sheet, row: Int, column: Column) -> Bool {
  is_column_complete(sheet, column)
    and count_at(sheet, row, column) is some(own)
    and own == column_sum(sheet, column) - own
}

spec fn is_column_complete(sheet: Sheet, column: Column) -> Bool {
  every row in sheet.rows_with_figures() { count_at(sheet, row, column) is not none }
}

spec fn column_sum(sheet: Sheet, column: Column) -> Int {
  sheet.rows_with_figures().sum(row => count_at(sheet, row, column) else 0)
}

spec fn count_at(sheet: Sheet, row: Int, column: Column) -> Count? {
  read_count((try sheet.rows.get(row)).cell(column))
}

pub proof fn reference_is_ignored(sheet: Sheet, reference: Reference, row: Int) {
  spec other = sheet.under(reference)

  require 0 <= row < sheet.rows.size and other.rows_with_figures() == sheet.rows_with_figures()

  claim is_counted_twice(other, row) == is_counted_twice(sheet, row)

  prove every column: Column {
    is_column_complete(other, column) == is_column_complete(sheet, column)
  }
}
