import ./comparison { compare }
import ./helpers { study_of }

expect per_thousand(none, 1) == "unknown" and signed(none, 1) == "unknown"
expect per_thousand(Fraction(0, 5), 1) == "0.0" and signed(Fraction(0, 5), 1) == "0.0"
expect per_thousand(Fraction(2, 3), 2) == "666.67"
expect per_thousand(Fraction(3, 2), 1) == "1,500.0"
expect per_thousand(Fraction(1, 1_000_000), 2) == "<0.01"
expect signed(Fraction(125, 100_000), 1) == "+1.3"
expect signed(Fraction(-125, 100_000), 1) == "−1.3"
expect percent(Fraction(1, 3)) == "33.3%"
expect percent(Fraction(1, 10_000)) == "<0.1%"

expect adds_up_as_shown([Fraction(1, 3), Fraction(2, 3)], Fraction(1, 1), 1)
expect not adds_up_as_shown([Fraction(1, 3), Fraction(1, 3)], Fraction(2, 3), 1)

test "more places are shown only when they're needed to see the order" {
  expect places_for(compare(study_of([(1000, 100, 1000, 100)], [1]))) == 1
  expect places_for(compare(study_of([(1000, 100, 1000, 101)], [1]))) == 1
  expect places_for(compare(study_of([(1000, 100, 1_000_000, 100_002)], [1]))) == 3
  slight_reversal = study_of([(400, 20, 800_000, 40_016), (600, 120, 200, 40)], [1, 1])
  expect places_for(compare(slight_reversal)) == 2
}

test "six places are the most, however slight the gap" {
  expect places_for(compare(study_of([(10, 1, 100_000_000, 10_000_001)], [1]))) == 5
  expect places_for(compare(study_of([(10, 1, 100_000_000_000, 10_000_000_001)], [1]))) == 6
}

test "a figure that's too small to show keeps its sign" {
  expect signed(Fraction(-49, 1_000_000), 1) == "−<0.1"
  expect signed(Fraction(49, 1_000_000), 1) == "+<0.1"
  expect signed(Fraction(-50, 1_000_000), 1) == "−0.1"
}

test "rounding carries into the thousands, and keeps the zeros after the point" {
  expect per_thousand(Fraction(99_995, 100_000), 1) == "1,000.0"
  expect per_thousand(Fraction(2_000_003, 1_000_000_000), 6) == "2.000003"
  expect per_thousand(Fraction(999_999_999_999, 1), 6) == "999,999,999,999,000.000000"
}
