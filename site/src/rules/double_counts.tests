import ./helpers { sheet_of }

fn found_in(lines: [Str]) -> List<(Size, DoubleCount)> { find_double_counts(sheet_of(lines)) }

test "labels that share an age are found in either order" {
  (a, b) = each(
    ("0–16", "15–45"),
    ("65+", "80+"),
    ("15–44", "15 to 44"),
    ("15", "15"),
    ("0", "0–4"),
    ("0–15", "15"),
    ("85", "85+"),
    ("Under 16", "15–44"),
  )
  expect found_in(["{a}|1", "{b}|2"]) == [(1, :shares_ages(a))]
  expect found_in(["{b}|1", "{a}|2"]) == [(1, :shares_ages(b))]
}

test "ranges that are apart, or just meet, are accepted in either order" {
  (a, b) = each(("0–14", "15"), ("0–15", "15–45"), ("0–1", "1–2"), ("80–85", "85+"), ("<15", "15+"))
  expect found_in(["{a}|1", "{b}|2"]).is_empty() and found_in(["{b}|1", "{a}|2"]).is_empty()
}

test "a row is a sum only if all four of its counts are" {
  expect found_in(["a|10|1|20|2", "b|30|3|40|4", "c|40|4|60|6"]) == [(2, :sum_of_others)]
  near = each("c|41|4|60|6", "c|40|5|60|6", "c|40|4|61|6", "c|40|4|60|7")
  expect found_in(["a|10|1|20|2", "b|30|3|40|4", near]).is_empty()
}

test "a sum takes two other rows with figures, and a blank isn't a zero in it" {
  expect found_in(["a|10|1|20|2", "b", "c|10|1|20|2"]).is_empty()
  expect found_in(["a|10|1|20|2", "b|30||40|4", "c|40|1|60|6"]).is_empty()
}

// These are labels as published tables have them, each with the first and last age that it means.
const published: List<(Text, Int, Int)> = [
  ("0-14 yrs", 0, 14), ("Less than 15 years", 0, 14), ("Younger than 15", 0, 14),
  ("Below 15", 0, 14), ("14 and under", 0, 14), ("14 years or younger", 0, 14), ("≤14", 0, 14),
  ("<= 14", 0, 14), ("Up to 14", 0, 14), ("Under 1 yr", 0, 0),
  ("From 15 to 44 years", 15, 44), ("15 to under 45", 15, 44), ("15–<45", 15, 44),
  ("15\u{a0}to\u{a0}44", 15, 44), ("15\u{202f}–\u{202f}44", 15, 44), ("15\u{2212}44", 15, 44),
  ("15\u{2010}44", 15, 44), ("15\u{2011}44", 15, 44), ("15–44 years of age", 15, 44),
  ("65 or over", 65, 120), ("65 & over", 65, 120), ("65 and above", 65, 120),
  ("65 or more", 65, 120), ("65 and up", 65, 120), ("65 plus", 65, 120), ("≥65", 65, 120),
  (">= 65", 65, 120), ("65+ years old", 65, 120), ("From 65", 65, 120), ("Over 64", 65, 120),
  (">64", 65, 120), ("Older than 64", 65, 120), ("Above 64", 65, 120),
]

test "however a band is labeled, it shares just the ages that it means" {
  for (label, first, last) in published {
    for age in 0..=120 {
      is_shared = not found_in(["{label}|1", "{age}|2"]).is_empty()
      expect (label, age, is_shared) == (label, age, first <= age <= last)
    }
  }
}

test "a label that takes in all of its last age doesn't just meet the next" {
  label = each("≤15", "15 and under", "5 to under 16", "Less than 16")
  expect found_in(["{label}|1", "15–45|2"]) == [(1, :shares_ages(label))]
}
