import ./helpers { against_south, analysis_of, sheet_of }

test "the explanation gives the gap before and after adjustment" {
  expect explanation(against_south("400|16", "600|108"))
    == "North has 44.0 more admissions per 1,000 people than South. "
      + "Give both the same age mix, and North has 14.0 fewer."
  expect explanation(against_south("800|32", "200|38"))
    == "South has 10.0 more admissions per 1,000 people than North. "
      + "Give both the same age mix, and South has 10.0 more."
  expect explanation(against_south("80|4", "20|4"))
    == "North has the same raw rate as South. "
      + "Give both the same age mix, and their rates are equal."
  expect explanation(against_south("400|40", "0|0")).ends_with("depends on a rate that’s unknown.")
}

test "the own-ages part is given only with an outside reference" {
  for reference in sheet_of([""]).references() {
    analysis = analysis_of(["0–64|400|24|800|40|1", "65+|600|132|200|40|1"], reference: reference)
    expect explanation(analysis).contains("difference in ages accounts for +62.0 of the gap.")
      == (reference is :european | :world | :united_states | :custom)
  }
}

test "the finding says when rounding hides that the age part's pieces add up" {
  // The own-ages part is 60.333…, the rest is 0.333…, and the age part is 60.666….
  analysis = analysis_of(["0–64|400|20|800|40|4", "65+|600|121|200|40|1"], reference: :custom)
  expect explanation(analysis).ends_with(
    "+60.3 of the gap. The rest of the age part, +0.3, comes from the choice of reference. "
      + "The two add up to the age part before rounding."
  )
}
