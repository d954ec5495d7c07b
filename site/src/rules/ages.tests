test "a range is read however it's spelled" {
  label = each("15–44", "15-44", " 15 — 44 ", "Aged 15 to 44 years")
  expect read_ages(label) == AgeRange { first: 15, last: 44 }
}

test "a label that names no ages isn't guessed at" {
  expect read_ages(each("", "Children", "44-15", "<0", "5-", "1-2-3", "May-09", "99999+")) is none
}

expect read_ages("Under 15") == AgeRange { first: 0, last: 14 }
expect read_ages("0") == AgeRange { first: 0, last: 0 }
expect read_ages("85+") == AgeRange { first: 85, last: none }
expect read_ages("85 years and over") == AgeRange { first: 85, last: none }

expect merged_label("Under 15", "15-44") == "0–44"
expect merged_label("80+", "65–79") == "65+"
expect merged_label("0–14", "45–64") == "0–14 & 45–64"
expect merged_label("Young", "") == "Young"

// The proofs take read_ages on trust, so these try every age, and every spelling.

test "any two ages make a range, if they're in order" {
  for first in 0..=110 {
    for last in 0..=110 {
      expected = if first <= last { some(AgeRange { first, last }) } else { none }
      expect read_ages("{first}–{last}") == expected
    }
  }
}

test "every kind of label is read, with any words around it" {
  for (before, after) in [("", ""), ("Age ", " year"), ("AGES ", ""), ("\u{a0}aged ", " Years ")] {
    for age in 0..=110 {
      expect read_ages("{before}{age}{after}") == AgeRange { first: age, last: age }
      for under in ["<", "< ", "UNDER "] {
        expect read_ages("{before}{under}{age + 1}{after}") == AgeRange { first: 0, last: age }
        expect says_under("{before}{under}{age + 1}{after}")
      }

      for over in ["+", " +", " and over", " and older", " Or Older"] {
        expect read_ages("{before}{age}{after}{over}") == AgeRange { first: age, last: none }
      }

      for dash in ["-", "–", " — ", " TO "] {
        label = "{before}{age}{dash}{age + 4}{after}"
        expect read_ages(label) == AgeRange { first: age, last: age + 4 } and not says_under(label)
      }
    }
  }
}

test "words about ages that don't make one range aren't guessed at" {
  label = each("0–14 & 45–64", "5 or 6", "5 up to 64", "-14", "65<", "65≤", "65>", "Older", "Up to")
  expect read_ages(label) is none
}

type Years = Int where 1 <= it <= 40

test "two neighboring bands merge into a label that has the ages of both" (
  start: Years,
  widths: (Years, Years?),
  do_ranges_meet: Bool,
) {
  (first, border) = (start - 1, start - 1 + widths.0)
  last = widths.1.map(width => border + width)
  younger = "{first}–{if do_ranges_meet { border } else { border - 1 }}"
  older = if last is some(age) { "{border} to {age}" } else { "{border} or over" }
  expect read_ages(merged_label(younger, older)) == AgeRange { first, last }
  expect read_ages(merged_label(older, younger)) == AgeRange { first, last }
}
