import ./helpers { analysis_of }
import ./verdict { verdict_with }

fn warning_for(reference: Reference) -> Text? {
  // North is 20 higher among the young and 20 lower among the old, and its raw rate is 56 higher.
  analysis = analysis_of(["Young|400|28|800|40", "Old|600|108|200|40"], reference: reference)
  reversal_warning(analysis.comparison, analysis.alternatives)
}

expect warning_for(:average)
  == "The choice of reference matters here. The order reverses with: North’s population."

expect warning_for(:first)?.contains("doesn’t reverse with: Average of the two age mixes;") == true

test "a reference that doesn't fit is left out, and one that needs an unknown rate isn't" {
  analysis = analysis_of(["Young|400|28|800|40", "Old|600|108|0|0"])
  found = analysis.alternatives
  expect found.map(it => it.reference) == [:average, :pooled, :first, :second]
  expect found.map(it => verdict_with(analysis, it)) == [:unknown, :unknown, :unknown, :mostly_age]
}
