// Puts whole numbers in the place of fractions, since 60 long fractions are slow to compare in
// pairs.
import big { Integer }
import ./fraction { Fraction, is_less, nearest }

// The numbers are in just the same order as the values, with just the same ties.
pub fn levels_of(values: [Fraction]) -> List<Int> {
  claim result.size == values.size
  claim every i, a in values {
    every j, b in values { (result[i] < result[j]) == is_less(a.value(), b.value()) }
  }

  rough = values.map(value => Rough(value))
  order = rising_order(rough)
  rising = order.map(index => rough[index])
  steps = steps_along(rising)
  positions = List.filled_by(values.size, index => order.find(index) else panic("it was sorted"))
  prove every i, at in positions { rising[at].exact.value() == values[i].value() }
  prove every a in positions {
    every b in positions { (steps[a] < steps[b]) == is_under(rising[a], rising[b]) }
  }

  positions.map(at => steps[at])
}

// The values' positions, from the lowest value to the highest.
fn rising_order(values: [Rough]) -> List<Size> {
  claim result.size == values.size and is_rising(result, values)

  var order = List<Size>()
  for index, value in values {
    var low = 0, high: Int = order.size
    while low < high {
      invariant low == 0 or not is_under(value, values[order[low - 1]])
      invariant high == order.size or not is_under(values[order[high]], value)

      // Ties are the slow comparisons, and trying the end first settles a run of them at once.
      middle = if high == order.size { high - 1 } else { (low + high) / 2 }
      if value.is_below(values[order[middle]]) { high = middle } else { low = middle + 1 }
    }

    order.insert(low, index)
  }

  order
}

// Counts the rises up to each value.
fn steps_along(rising: [Rough]) -> List<Int> {
  proved require every at in 1..rising.size { not is_under(rising[at], rising[at - 1]) }
  claim result.size == rising.size and are_levels(result, rising)

  var steps = List<Int>()
  for at, value in rising {
    invariant steps.size == at and are_levels(steps, rising)
    invariant every i in 0..at { steps[i] <= steps[at - 1] }

    if at == 0 {
      steps.push(0)
      continue
    }

    last = rising[at - 1]
    prove every i in 0..at {
      is_chain(rising[i], last, value) and is_chain(value, last, rising[i])
    } by {
      order_carries(rising[i], last, value)
    }

    steps.push(steps[at - 1] + if last.is_below(value) { 1 } else { 0 })
  }

  steps
}

const rough_places = 18

// A fraction with its rounding, which settles most comparisons without any long multiplication.
type Rough { exact: Fraction, units: Integer }
  claim @units.value() == nearest(@exact.value(), rough_places)

fn Rough.new(exact: Fraction) -> Rough { Rough { exact, units: exact.rounded(rough_places) } }

fn Rough.is_below(self, other: Rough) -> Bool {
  claim result == is_under(self, other)

  order = @units.compare(other.units)
  if order == 0 { @exact.is_below(other.exact) } else { order < 0 }
}

// The definitions below are for claims.

spec fn is_under(a: Rough, b: Rough) -> Bool {
  opaque

  is_less(a.exact.value(), b.exact.value())
}

spec fn is_rising(order: [Size], values: [Rough]) -> Bool {
  (every index in order { index < values.size })
    and every at in 1..order.size { not is_under(values[order[at]], values[order[at - 1]]) }
}

spec fn are_levels(levels: [Int], values: [Rough]) -> Bool {
  levels.size <= values.size and every i, a in levels {
    every j, b in levels { (a < b) == is_under(values[i], values[j]) }
  }
}

// If `a` is at most `b` and `b` at most `c`, then `a` is at most `c`, and under it unless all tie.
spec fn is_chain(a: Rough, b: Rough, c: Rough) -> Bool {
  if not is_under(b, a) and not is_under(c, b) {
    not is_under(c, a) and is_under(a, c) == (is_under(a, b) or is_under(b, c))
  }
}

proof fn order_carries(a: Rough, b: Rough, c: Rough) { claim is_chain(a, b, c) }
