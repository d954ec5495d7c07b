// Facts about fractions that aren't in their lowest terms. This file is only proofs.
import ./fraction { Ratio, are_equal, minus, plus, times }

pub spec fn are_same(a: Ratio, b: Ratio) -> Bool {
  a.bottom > 0 and b.bottom > 0 and are_equal(a, b)
}

proof fn adding_equals(a: Ratio, b: Ratio, c: Ratio, d: Ratio) {
  require are_same(a, b) and are_same(c, d)
  claim are_same(plus(a, c), plus(b, d))
}

pub proof fn subtracting_equals(a: Ratio, b: Ratio, c: Ratio, d: Ratio) {
  require are_same(a, b) and are_same(c, d)
  claim are_same(minus(a, c), minus(b, d))
}

pub proof fn adding_to_a_difference(
  sum: Ratio,
  a: Ratio,
  b: Ratio,
  scale: Ratio,
  c: Ratio,
  d: Ratio,
) {
  require are_same(sum, minus(a, b)) and scale.bottom > 0 and c.bottom > 0 and d.bottom > 0

  spec added = plus(sum, times(scale, minus(c, d)))
  spec (left, right) = (times(scale, c), times(scale, d))
  claim are_same(added, minus(plus(a, left), plus(b, right)))

  adding_equals(sum, minus(a, b), times(scale, minus(c, d)), minus(left, right))
  prove plus(minus(a, b), minus(left, right)) == minus(plus(a, left), plus(b, right))
}
