test "a range is read however it's spelled" {
  label = each("15–44", "15-44", " 15 — 44 ", "Aged 15 to 44 years")
  expect read_ages(label) == AgeRange { first: 15, last: 44 }
}

test "a label that names no ages isn't guessed at" {
  expect read_ages(each("", "Children", "44-15", "<0", "5-", "1-2-3", "May-09", "99999+")) is none
}

expect read_ages("Under 15") == AgeRange { first: 0, last: 14 }
expect read_ages("0") == AgeRange { first: 0, last: 0 }
expect read_ages("85+") == AgeRange { first: 85, last: none }
expect read_ages("85 years and over") == AgeRange { first: 85, last: none }

expect merged_label("Under 15", "15-44") == "0–44"
expect merged_label("80+", "65–79") == "65+"
expect merged_label("0–14", "45–64") == "0–14 & 45–64"
expect merged_label("Young", "") == "Young"
