import ./helpers { analysis_of }
import ./verdict { Verdict, verdict_with }

test "a reference that doesn't fit is left out, and one that needs an unknown rate isn't" {
  (young, old, last) = each(
    ("Young|400|28|800|40", "Old|600|108|0|0", Verdict.no_clear_gap),
    ("Young|4000|280|8000|400", "Old|6000|1080|0|0", Verdict.mostly_age),
  )
  analysis = analysis_of([young, old])
  found = analysis.alternatives
  expect found.map(it => it.reference) == [:average, :pooled, :first, :second]
  expect found.map(it => verdict_with(analysis, it)) == [:unknown, :unknown, :unknown, last]
}
