test "a count is read with or without separators" {
  expect read_count(each("12500", "12,500", " 12 500 ", "12\u{a0}500", "12'500")) == 12_500
}

test "what isn't plainly a count is refused" {
  text = each(
    "",
    "12.500",
    "12,5",
    "0,500",
    ",500",
    "1234,567",
    "-3",
    "+3",
    "1e3",
    "<5",
    "1000000000000",
  )
  expect read_count(text) is none
}

test "every count reads back" (count: Count) { expect read_count(count.with_commas()) == count }

test "what isn't plainly an amount is refused" {
  expect read_amount(each("", ".", "%", "-1", "8,86", "0,125", "1.2.3", "1.5e3", "0.1234567"))
    is none
}

expect read_amount("8.86%") == Amount.units(8_860_000)
expect read_amount(".25") == Amount.units(250_000)
expect read_amount("5,500") == Amount.units(5_500_000_000)

expect add_counts("900", "1,100") == "2,000"
expect add_counts("900", "") is none
expect add_counts("999999999999", "1") is none
expect add_amounts("8.86", "1.14%") == "10"
