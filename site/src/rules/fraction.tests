expect Fraction(1, 10).add(Fraction(2, 10)).equals(Fraction(3, 10))
expect Fraction(1, 3).sub(Fraction(1, 2)).equals(Fraction(-1, 6))
expect Fraction(2, 3).mul(Fraction(3, 4)).equals(Fraction(1, 2))
expect [-5, 0, 5].map(top => Fraction(top, 7).sign()) == [-1, 0, 1]

test "fractions that a float couldn't tell apart are still in order" {
  smaller = Fraction(999_999_999_997, 999_999_999_998)
  larger = Fraction(999_999_999_998, 999_999_999_999)
  expect smaller.is_below(larger)
  expect not larger.is_below(smaller) and not larger.equals(smaller)
}
