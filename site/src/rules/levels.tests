test "fractions that round alike are still told apart, and equal ones tie" {
  large: i128 = 10_000_000_000_000_000_000_000
  values = [
    Fraction(large + 1, 3 * large),
    Fraction(2, 6),
    Fraction(1, 2),
    Fraction(1, 3),
    Fraction(0, 5),
  ]
  expect levels_of(values) == [2, 1, 3, 1, 0]
}

expect levels_of([]) == []
