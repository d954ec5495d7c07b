import ./analysis { analyze }
import ./helpers { against_south, analysis_of, extract_of, sheet_of }
import ./sentences { explanation }

fn verdict_for(young: Str, old: Str) -> Verdict { chosen_verdict(against_south(young, old)) }

expect verdict_for("400|16", "600|108") == :reversed
expect verdict_for("400|20", "600|120") == :only_age
expect verdict_for("400|24", "600|126") == :no_clear_gap
expect verdict_for("400|36", "600|144") == :mostly_age
expect verdict_for("400|44", "600|156") == :evenly_split
expect verdict_for("400|48", "600|162") == :mostly_rates
expect verdict_for("800|48", "200|42") == :no_clear_gap
expect verdict_for("800|80", "200|50") == :only_rates
expect verdict_for("900|90", "100|25") == :wider_gap
expect verdict_for("400|8", "600|72") == :hidden_gap
expect verdict_for("80|4", "20|4") == :no_gap
expect verdict_for("400|40", "0|0") == :unknown

test "an own-ages part of just half keeps its headline, and one a hair under doesn't" {
  (admissions, expected) = each((156_000_000, Verdict.evenly_split), (156_000_001, Verdict.depends))
  old = "65+|600000000|{admissions}|200|40"
  expect chosen_verdict(analysis_of(["0–64|400000000|44000000|800|40", old], reference: :world))
    == expected
}

test "her own reference can't make all, most or half of a gap out of equal ages" {
  weight = each(0, 1, 2)
  (young, old) = ("0–64|80000|4000|80000|4000|18", "65+|20000|6000|20000|4000|{weight}")
  expect chosen_verdict(analysis_of([young, old], reference: :custom)) == :depends

  // With a hundredth of the counts, any rate part that's left may be only noise.
  small = analysis_of(["0–64|800|40|800|40|18", "65+|200|60|200|40|{weight}"], reference: :custom)
  expect chosen_verdict(small) == if weight == 0 { Verdict.depends } else { Verdict.no_clear_gap }
}

test "an own-ages part a hair over half is enough to count against higher rates" {
  // With 490,000,000 it's exactly half. One admission fewer narrows the gap.
  (admissions, expected) = each((490_000_000, Verdict.mostly_rates), (489_999_999, Verdict.depends))
  (young, old) = ("0–64|7000000000|{admissions}|8000|400", "65+|3000000000|630000000|2000|420")
  expect chosen_verdict(analysis_of([young, old], reference: :world)) == expected
}

test "her own reference can't make little, none or less than none of a gap that's mostly age" {
  // The own-ages part is 19.0 of 24.0, and the age part is +4.0, 0 and −1.0.
  weight = each(90, 94, 95)
  (young, old) = ("0–64|7000|630|8000|480|{weight}", "65+|3000|690|2000|600|{100 - weight}")
  expect chosen_verdict(analysis_of([young, old], reference: :custom)) == :depends
}

test "an unknown own-ages part isn't taken for zero" {
  analysis = analysis_of(["0–64|400|20|800|40|1", "65+|0|0|200|40|0"], reference: :custom)
  expect chosen_verdict(analysis) == :only_age
  expect explanation(analysis).ends_with("their rates are equal.")
}

type Few = Int where 1 <= it <= 4
type SmallBand { people: (Few, Few), admissions: (Few, Few), weight: Few }

// Multiplying every count by a scale leaves the rates as they are, and narrows the margin.
fn each_scale() -> Int { each(1, 30, 1_000_000) }

// The rate part and 1.96 standard errors, both squared. Twelve is a multiple of any band's people.
fn expects_noise(bands: [SmallBand], weights: [Int], scale: Int) -> Bool {
  var rates = i128(0), as_seen = i128(0), if_equal = i128(0)
  for i, band in bands {
    (per_a, per_b) = (i128(weights[i] * 12 / band.people.0), i128(weights[i] * 12 / band.people.1))
    rates += per_a * band.admissions.0 - per_b * band.admissions.1
    as_seen += per_a * per_a * band.admissions.0 + per_b * per_b * band.admissions.1
    if_equal += per_a * per_b * (band.admissions.0 + band.admissions.1)
  }

  rates != 0 and rates * rates * scale * 100 * 100 <= max(as_seen, if_equal) * 196 * 196
}

// Kitagawa's sums, in whole numbers.
fn expected_headline(bands: [SmallBand], weights: [Int], is_outside: Bool, scale: Int) -> Str {
  (total_a, total_b) = (bands.sum(band => band.people.0), bands.sum(band => band.people.1))
  var gap = 0, own_ages = 0, rates = 0
  for i, band in bands {
    (share_a, rate_a) = (band.people.0 * total_b, band.admissions.0 * 12 / band.people.0)
    (share_b, rate_b) = (band.people.1 * total_a, band.admissions.1 * 12 / band.people.1)
    gap += (share_a * rate_a - share_b * rate_b) * weights.sum() * 2
    own_ages += (share_a - share_b) * (rate_a + rate_b) * weights.sum()
    rates += weights[i] * (rate_a - rate_b) * total_a * total_b * 2
  }

  if gap < 0 { (gap, own_ages, rates) = (-gap, -own_ages, -rates) }
  if gap > 0 and rates < 0 { return "The order reverses" }
  if expects_noise(bands, weights, scale) { return "No clear gap after adjustment" }
  if gap == 0 {
    return if rates == 0 { "No gap, raw or adjusted" } else { "Equal raw rates hide a gap" }
  }

  if is_outside and rates * 2 > gap and own_ages * 2 > gap { return "It depends on the reference" }
  if rates > gap { return "Age mix hides a wider gap" }
  if rates == gap { return "Age mix explains none of it" }
  if rates * 2 > gap { return "It’s mostly higher rates" }
  if is_outside and own_ages * 2 < gap { return "It depends on the reference" }
  if rates * 2 == gap { return "Half age mix, half higher rates" }
  if rates > 0 { "It’s mostly age mix" } else { "It’s all age mix" }
}

fn scaled(counts: [Int], scale: Int) -> Text { counts.map(count => "{count * scale}").join("|") }

test "every reference's headline follows from the textbook's sums" (
  young: SmallBand,
  old: SmallBand,
) {
  scale = each_scale()
  lines = [("0–64", young), ("65+", old)].map(((label, band)) => {
    counts = [band.people.0, band.admissions.0, band.people.1, band.admissions.1]
    "{label}|{scaled(counts, scale)}|{band.weight}"
  })

  for reference in sheet_of([""]).references() {
    analysis = analysis_of([lines[0], lines[1]], reference: reference)

    // Only the weights' proportions matter, and the average's grow with the square of the scale.
    unit = if reference == :average { scale * scale } else { 1 }
    weights = analysis.study.weights.map(weight => Int(weight) / unit)
    is_outside = reference is :european | :world | :united_states | :custom
    expected = expected_headline([young, old], weights, is_outside, scale)
    expect chosen_verdict(analysis).headline == expected
    expect analysis_of([lines[0], lines[1]]).alternatives.any(other => {
      other.reference == reference and verdict_with(analysis, other).headline == expected
    })
  }
}

test "all regions together has a standard's headlines" (young: SmallBand, old: SmallBand) {
  scale = each_scale()
  sheet = extract_of(
    ["0–64", "65+"],
    [
      "A|{scaled([young.people.0, young.admissions.0, old.people.0, old.admissions.0], scale)}",
      "B|{scaled([young.people.1, young.admissions.1, old.people.1, old.admissions.1], scale)}",
      "C|{scaled([young.weight.pow(3), 0, old.weight.pow(3), 0], scale)}",
    ],
    reference: :all_regions,
  )
  :ready(analysis) = analyze(sheet) else panic("the sheet is complete")
  weights = [young, old].map(band => band.people.0 + band.people.1 + band.weight.pow(3))
  expect chosen_verdict(analysis).headline == expected_headline([young, old], weights, true, scale)
  expect explanation(analysis).contains("difference in ages accounts for")
}
