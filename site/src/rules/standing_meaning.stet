// What a region's standing means, and that it agrees with a finding. This file is only for claims.
import ./bands { Band, Side, Study, Weight }
import ./comparison { Rates, are_rates_of, does_order_reverse }
import ./fraction { Ratio, is_less, plus, ratio, times }
import ./rates { exact_raw_rate, has_every_rate, weighted_sum }
import ./regions { Region, count_in }
import ./standings { Place, Standing }

// `rows` are the sheet's rows with figures, and `weights` has the reference's size in each.
pub spec fn is_standing_in(
  line: Standing,
  regions: [Region],
  rows: [Int],
  weights: [Weight],
) -> Bool {
  own = regions.get(line.region) else return false
  are_own_rates(line.rates, own, rows, weights)
    and is_place_of(line.place, own, regions, rows, weights)
    and line.reversals
      == range_list(0, regions.size).filter(i => do_reverse(own, regions[i], rows, weights))
}

pub spec fn are_own_rates(found: Rates?, own: Region, rows: [Int], weights: [Weight]) -> Bool {
  known = found else return not has_raw_rate(own, rows)
  has_raw_rate(own, rows)
    and known.raw.value() == raw_of(own, rows)
    and (known.adjusted is not none) == has_adjusted_rate(own, rows, weights)
    and (if known.adjusted is some(rate) {
      rate.value() == least_of(own, rows, weights, rows.size)
    })
}

// A rank is one more than the number of ranked regions whose exact rate is higher.
pub spec fn is_place_of(
  place: Place,
  own: Region,
  regions: [Region],
  rows: [Int],
  weights: [Weight],
) -> Bool {
  match place {
    :unranked(:total) => own.is_total
    :unranked(:incomplete) => not own.is_total and not is_region_complete(own, rows)
    :unranked(:unknown_rate) => not own.is_total
      and is_region_complete(own, rows)
      and not has_adjusted_rate(own, rows, weights)
    :ranked(ranks) => is_ranked(own, rows, weights)
      and ranks.raw
        == 1 + regions.count(
          other => is_ranked(other, rows, weights) and is_lower_raw(own, other, rows)
        )
      and ranks.adjusted
        == 1 + regions.count(
          other => is_ranked(other, rows, weights) and is_lower_adjusted(own, other, rows, weights)
        )
  }
}

pub spec fn is_ranked(region: Region, rows: [Int], weights: [Weight]) -> Bool {
  not region.is_total and has_adjusted_rate(region, rows, weights)
}

pub spec fn is_lower_raw(a: Region, b: Region, rows: [Int]) -> Bool {
  opaque

  is_less(raw_of(a, rows), raw_of(b, rows))
}

pub spec fn is_lower_adjusted(a: Region, b: Region, rows: [Int], weights: [Weight]) -> Bool {
  opaque

  is_less(least_of(a, rows, weights, rows.size), least_of(b, rows, weights, rows.size))
}

pub spec fn do_reverse(a: Region, b: Region, rows: [Int], weights: [Weight]) -> Bool {
  falls_behind(a, b, rows, weights) or falls_behind(b, a, rows, weights)
}

spec fn falls_behind(own: Region, other: Region, rows: [Int], weights: [Weight]) -> Bool {
  has_adjusted_rate(own, rows, weights)
    and has_raw_rate(other, rows)
    and is_lower_raw(other, own, rows)
    and is_lower_adjusted(own, other, rows, weights)
}

pub spec fn is_region_complete(region: Region, rows: [Int]) -> Bool {
  every row in rows {
    count_in(region, row, :people) is not none and count_in(region, row, :admissions) is not none
  }
}

pub spec fn has_raw_rate(region: Region, rows: [Int]) -> Bool {
  is_region_complete(region, rows) and any row in rows { people_in(region, row) > 0 }
}

pub spec fn has_adjusted_rate(region: Region, rows: [Int], weights: [Weight]) -> Bool {
  has_raw_rate(region, rows)
    and every i, row in rows { weights.get(i) == 0 or people_in(region, row) > 0 }
}

spec fn people_in(region: Region, row: Int) -> Int { count_in(region, row, :people) else 0 }

spec fn admissions_in(region: Region, row: Int) -> Int { count_in(region, row, :admissions) else 0 }

pub spec fn raw_of(region: Region, rows: [Int]) -> Ratio {
  ratio(rows.sum(row => admissions_in(region, row)), rows.sum(row => people_in(region, row)))
}

// The reference's share times the region's rate, over those of the first `count` bands with people.
pub spec fn least_of(region: Region, rows: [Int], weights: [Weight], count: Int) -> Ratio {
  if not (0 < count <= min(rows.size, weights.size)) { return ratio(0, 1) }
  (earlier, row) = (least_of(region, rows, weights, count - 1), rows[count - 1])
  if people_in(region, row) == 0 { return earlier }
  rate = ratio(admissions_in(region, row), people_in(region, row))
  plus(earlier, times(ratio(weights[count - 1], weights.sum()), rate))
}

// One side of these bands has this region's counts.
pub spec fn are_counts_of(bands: [Band], side: Side, region: Region, rows: [Int]) -> Bool {
  bands.size == rows.size and every i, row in rows {
    count_in(region, row, :people) == bands[i].counts(side).people
      and count_in(region, row, :admissions) == bands[i].counts(side).admissions
  }
}

// A line has just the rates that any finding gives its region under the same weights.
pub proof fn rates_are_the_findings(
  line: Standing,
  regions: [Region],
  rows: [Int],
  study: Study,
  side: Side,
) {
  require is_standing_in(line, regions, rows, study.weights)
  require are_counts_of(study.bands, side, regions[line.region], rows)
  claim line.rates is some(found) and are_rates_of(found, study, side)

  study_agrees(study, side, regions[line.region], rows)
}

// A line names another region exactly when a finding on the two would be "The order reverses".
pub proof fn reversals_are_the_findings(
  line: Standing,
  regions: [Region],
  rows: [Int],
  study: Study,
  other: Size,
) {
  require is_standing_in(line, regions, rows, study.weights) and other < regions.size
  require are_counts_of(study.bands, :first, regions[line.region], rows)
  require are_counts_of(study.bands, :second, regions[other], rows)
  claim line.reversals.has(other) == does_order_reverse(study)

  study_agrees(study, :first, regions[line.region], rows)
  study_agrees(study, :second, regions[other], rows)
  prove does_order_reverse(study)
    == do_reverse(regions[line.region], regions[other], rows, study.weights)
  prove range_list(0, regions.size)[other] == other
}

pub proof fn study_agrees(study: Study, side: Side, region: Region, rows: [Int]) {
  require are_counts_of(study.bands, side, region, rows)
  claim has_raw_rate(region, rows) and raw_of(region, rows) == exact_raw_rate(study, side)
  claim has_adjusted_rate(region, rows, study.weights) == has_every_rate(study, side)
  claim least_of(region, rows, study.weights, rows.size) == weighted_sum(study, side, rows.size)

  sums_agree(study, side, region, rows, rows.size)
}

proof fn sums_agree(study: Study, side: Side, region: Region, rows: [Int], count: Int) {
  require are_counts_of(study.bands, side, region, rows) and 0 <= count <= rows.size
  claim least_of(region, rows, study.weights, count) == weighted_sum(study, side, count)

  if count > 0 { sums_agree(study, side, region, rows, count - 1) }
}
