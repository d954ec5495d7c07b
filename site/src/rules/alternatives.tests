import ./helpers { analysis_of }
import ./verdict { verdict_with }

test "a reference that doesn't fit is left out, and one that needs an unknown rate isn't" {
  analysis = analysis_of(["Young|400|28|800|40", "Old|600|108|0|0"])
  found = analysis.alternatives
  expect found.map(it => it.reference) == [:average, :pooled, :first, :second]
  expect found.map(it => verdict_with(analysis, it)) == [:unknown, :unknown, :unknown, :mostly_age]
}
