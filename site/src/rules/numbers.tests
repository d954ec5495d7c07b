test "a count is read with or without separators" {
  expect read_count(each("12500", "12,500", " 12 500 ", "12\u{a0}500", "12'500")) == 12_500
}

test "what isn't plainly a count is refused" {
  text = each(
    "",
    "12.500",
    "12,5",
    "0,500",
    ",500",
    "1234,567",
    "-3",
    "+3",
    "1e3",
    "<5",
    "1000000000000",
  )
  expect read_count(text) is none
}

test "every count reads back" (count: Count) { expect read_count(count.with_commas()) == count }

test "what isn't plainly an amount is refused" {
  expect read_amount(each("", ".", "%", "-1", "8,86", "0,125", "1.2.3", "1.5e3", "0.1234567"))
    is none
}

expect read_amount("8.86%") == Amount.units(8_860_000)
expect read_amount(".25") == Amount.units(250_000)
expect read_amount("5,500") == Amount.units(5_500_000_000)

expect add_counts("900", "1,100") == "2,000"
expect add_counts("900", "") is none
expect add_counts("999999999999", "1") is none
expect add_amounts("8.86", "1.14") == "10"
expect add_amounts("8.86%", "1.14%") == "10%"
expect add_amounts("0", "1.14%") == "1.14%"
expect add_amounts("5.500", "2.500") == "8.000"

// The proofs take these two readers on trust, so they're compared with plain ones, which go through
// the characters from the right and share no code with them.

fn plain_count(text: Str) -> Int? {
  var value = 0, digits = 0, in_group = 0, is_grouped = false
  for letter in reverse text.trim().char_list() {
    if letter.to_digit(10) is some(digit) {
      if digit > 0 and digits >= 12 { return none }
      if digit > 0 { value += Int(digit) * 10.pow(digits) }
      (digits, in_group) = (digits + 1, in_group + 1)
    } else if letter is ',' | ' ' | '\'' and in_group == 3 {
      (in_group, is_grouped) = (0, true)
    } else {
      return none
    }
  }

  if in_group == 0 or (is_grouped and (in_group > 3 or text.trim().starts_with("0"))) {
    return none
  }

  value
}

fn plain_millionths(text: Str) -> Int? {
  number = (text.trim().strip_suffix("%") else text).trim()
  point = number.find_last('.') else return (try plain_count(number)) * 1_000_000
  var units = if point == 0 { 0 } else { (try plain_count(number[..point])) * 1_000_000 }
  var place = 1_000_000
  for letter in number[point + 1..].chars {
    digit = Int(try letter.to_digit(10))
    place /= 10
    if place == 0 and digit > 0 { return none }
    units += digit * place
  }

  if point + 1 == number.size { none } else { units }
}

table Piece  | text: Str {
  nothing    | ""
  zero       | "0"
  seven      | "7"
  pair       | "12"
  group      | "345"
  next_group | ",089"
  comma      | ","
  space      | " "
  apostrophe | "'"
  point      | "."
  minus      | "-"
  percent    | "%"
}

fn expect_plain_reading(pieces: [Piece]) {
  text = pieces.map(piece => piece.text).join("")
  expect (text, read_count(text).map(count => Int(count))) == (text, plain_count(text))
  expect (text, read_amount(text)?.units) == (text, plain_millionths(text))
}

test "every short cell is read as the plain readers read it" {
  for a in Piece.all {
    for b in Piece.all {
      for c in Piece.all {
        for d in Piece.all { expect_plain_reading([a, b, c, d]) }
      }
    }
  }
}

test "a longer cell is read as the plain readers read it" (pieces: List<Piece>) {
  expect_plain_reading(pieces)
}

test "every separator works in a count of any size" (count: Count) {
  for separator in ["", " ", "\u{a0}", "\u{202f}", "'"] {
    expect read_count("\u{a0}{count.with_commas().replace(",", separator)}\t") == count
  }
}

test "merged cells read back as the sum" (a: Count, b: Count, millionths: (u32, u32)) {
  expect read_count(add_counts("{a}", "{b}") else "") == Count.of(a + b)
  (first, second) = (Amount.units(millionths.0), Amount.units(millionths.1))
  expect read_amount(add_amounts("{first}", "{second}") else "") == first + second
}

expect add_counts("999999999998", "1") == "999,999,999,999"
