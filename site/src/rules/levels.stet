// Puts whole numbers in the place of fractions, since 60 long fractions are slow to compare in
// pairs.
import big { Integer }
import ./fraction { Fraction, is_less, nearest }

// The numbers are in just the same order as the values, with just the same ties.
pub fn levels_of(values: [Fraction]) -> List<Int> {
  claim result.size == values.size
  claim every i, a in values {
    every j, b in values { (result[i] < result[j]) == is_less(a.value(), b.value()) }
  }

  rough = values.map(value => Rough(value))
  var order = List.filled_by(values.size, index => index)
  order.sort_with((i, j) => rough[i].is_below(rough[j]))
  var levels = List.filled(values.size, 0), level = 0
  for at, index in order {
    if at > 0 and rough[order[at - 1]].is_below(rough[index]) { level += 1 }
    levels[index] = level
  }

  levels
}

const rough_places = 18

// A fraction with its rounding, which settles most comparisons without any long multiplication.
type Rough { exact: Fraction, units: Integer }
  claim @units.value() == nearest(@exact.value(), rough_places)

fn Rough.new(exact: Fraction) -> Rough { Rough { exact, units: exact.rounded(rough_places) } }

fn Rough.is_below(self, other: Rough) -> Bool {
  claim result == is_less(@exact.value(), other.exact.value())

  order = @units.compare(other.units)
  if order == 0 { @exact.is_below(other.exact) } else { order < 0 }
}
