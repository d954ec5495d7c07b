// Finds the rows whose people are in other rows too, as far as labels and sums can show that.
import ./ages { AgeRange, read_ages, says_under }
import ./numbers { read_count }
import ./sheet { Row, Sheet }

pub type DoubleCount = total | sum_of_others | shares_ages(other_label: Text)

data AgeLabel { text: Text, range: AgeRange }

// Of two rows that share an age, the one further down is listed.
pub fn find_double_counts(sheet: Sheet) -> List<(Size, DoubleCount)> {
  used = sheet.used_rows()
  counts = used.map(row => four_counts(sheet.rows[row]))
  var found = List<(Size, DoubleCount)>(), above = List<AgeLabel>()
  for index, row in used {
    text = sheet.label(row)
    if names_a_total(text) {
      found.push((row, :total))
    } else if read_ages(text) is some(range) {
      label = AgeLabel { text, range }
      if above.first_where(other => share_an_age(label, other)) is some(overlapped) {
        found.push((row, :shares_ages(overlapped.text)))
      }

      above.push(label)
    } else if is_sum_of_others(counts, index) {
      found.push((row, :sum_of_others))
    }
  }

  found
}

fn names_a_total(label: Str) -> Bool {
  words = label.lower_ascii()
  words.contains("total") or words == "all ages"
}

fn share_an_age(a: AgeLabel, b: AgeLabel) -> Bool {
  (a.range.has(b.range.first) or b.range.has(a.range.first))
    and not just_meet(a, b)
    and not just_meet(b, a)
}

// Beside "15–45", "0–15" means up to the 15th birthday. "15" and "Under 16" can't be read that way.
fn just_meet(younger: AgeLabel, older: AgeLabel) -> Bool {
  border = older.range.first
  younger.range.last == border
    and younger.range.first < border
    and older.range.has(border + 1)
    and not says_under(younger.text)
}

fn four_counts(row: Row) -> List<Int?> {
  [row.first_people, row.first_admissions, row.second_people, row.second_admissions].map(
    text => read_count(text).map(count => Int(count))
  )
}

// Two bands may well have the same counts, so it takes at least two others to make a sum.
fn is_sum_of_others(counts: [List<Int?>], index: Size) -> Bool {
  if counts.size < 3 { return false }
  for column, own in counts[index] {
    var sum = 0
    for other, row in counts {
      count = row[column] else return false
      if other != index { sum += count }
    }

    if own != sum { return false }
  }

  true
}
