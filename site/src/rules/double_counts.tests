import ./helpers { sheet_of }

fn found_in(lines: [Str]) -> List<(Size, DoubleCount)> { find_double_counts(sheet_of(lines)) }

test "labels that share an age are found in either order" {
  (a, b) = each(
    ("0–16", "15–45"),
    ("65+", "80+"),
    ("15–44", "15 to 44"),
    ("15", "15"),
    ("0", "0–4"),
    ("0–15", "15"),
    ("85", "85+"),
    ("Under 16", "15–44"),
  )
  expect found_in(["{a}|1", "{b}|2"]) == [(1, :shares_ages(a))]
  expect found_in(["{b}|1", "{a}|2"]) == [(1, :shares_ages(b))]
}

test "ranges that are apart, or just meet, are accepted in either order" {
  (a, b) = each(("0–14", "15"), ("0–15", "15–45"), ("0–1", "1–2"), ("80–85", "85+"), ("<15", "15+"))
  expect found_in(["{a}|1", "{b}|2"]).is_empty() and found_in(["{b}|1", "{a}|2"]).is_empty()
}

test "a row is a sum only if all four of its counts are" {
  expect found_in(["a|10|1|20|2", "b|30|3|40|4", "c|40|4|60|6"]) == [(2, :sum_of_others)]
  near = each("c|41|4|60|6", "c|40|5|60|6", "c|40|4|61|6", "c|40|4|60|7")
  expect found_in(["a|10|1|20|2", "b|30|3|40|4", near]).is_empty()
}

test "a sum takes two other rows with figures, and a blank isn't a zero in it" {
  expect found_in(["a|10|1|20|2", "b", "c|10|1|20|2"]).is_empty()
  expect found_in(["a|10|1|20|2", "b|30||40|4", "c|40|1|60|6"]).is_empty()
}
