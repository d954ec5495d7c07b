import ./helpers { analysis_of }

fn warning_for(reference: Reference) -> Text? {
  // North is 20 higher among the young and 20 lower among the old, and its raw rate is 56 higher.
  analysis = analysis_of(["Young|400|28|800|40", "Old|600|108|200|40"], reference: reference)
  reversal_warning(analysis)
}

expect warning_for(:average)
  == "The choice of reference matters here. The order reverses with: North’s population."

expect warning_for(:first)?.contains("doesn’t reverse with: Average of the two age mixes;") == true

test "a reference that has no split isn't said to keep the order" {
  // With South's ages North is certainly lower. The other references need South's unknown rate.
  analysis = analysis_of(["Young|100|5|1000|100", "Old|900|180|0|0"], reference: :second)
  expect analysis.alternatives.map(it => it.comparison.is_reversed) == [false, false, false, true]
  expect reversal_warning(analysis) is none
}
