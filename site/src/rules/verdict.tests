import ./helpers { analysis_of }

// South's rates are 50 and 200, for a raw rate of 80. With those rates, North's would be 140.
fn against_south(young: Str, old: Str) -> Analysis {
  analysis_of(["0–64|{young}|800|40", "65+|{old}|200|40"])
}

fn verdict_for(young: Str, old: Str) -> Verdict { verdict_on(against_south(young, old).comparison) }

expect verdict_for("400|16", "600|108") == :reversed
expect verdict_for("400|20", "600|120") == :only_age
expect verdict_for("400|24", "600|126") == :mostly_age
expect verdict_for("400|44", "600|156") == :evenly_split
expect verdict_for("400|48", "600|162") == :mostly_rates
expect verdict_for("800|48", "200|42") == :only_rates
expect verdict_for("900|90", "100|25") == :wider_gap
expect verdict_for("400|8", "600|72") == :hidden_gap
expect verdict_for("80|4", "20|4") == :no_gap
expect verdict_for("400|40", "0|0") == :unknown

test "the explanation gives the gap before and after adjustment" {
  expect explanation(against_south("400|16", "600|108"))
    == "North has 44.0 more admissions per 1,000 people than South. "
      + "Give both the same age mix, and North has 14.0 fewer."
  expect explanation(against_south("800|32", "200|38"))
    == "South has 10.0 more admissions per 1,000 people than North. "
      + "Give both the same age mix, and South has 10.0 more."
  expect explanation(against_south("80|4", "20|4"))
    == "North has the same raw rate as South. "
      + "Give both the same age mix, and their rates are equal."
  expect explanation(against_south("400|40", "0|0")).ends_with("depends on a rate that’s unknown.")
}
