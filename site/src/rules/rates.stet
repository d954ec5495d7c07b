// One region's rates, in admissions per person.
import ./bands { Counts, Side, Study, total_admissions, total_people }
import ./fraction { Fraction, Ratio, plus, ratio, times }

pub fn band_rate(counts: Counts) -> Fraction? {
  // A band with no people has an unknown rate, never a zero one.
  claim (result is none) == (counts.people == 0)
  claim if result is some(rate) { rate.value() == ratio(counts.admissions, counts.people) }

  if counts.people == 0 { return none }
  Fraction(counts.admissions, counts.people)
}

pub fn raw_rate(study: Study, side: Side) -> Fraction {
  claim result.value() == exact_raw_rate(study, side)

  Fraction(total_admissions(study.bands, side), total_people(study.bands, side))
}

pub fn own_share(study: Study, side: Side, index: Size) -> Fraction {
  Fraction(study.bands[index].counts(side).people, total_people(study.bands, side))
}

pub fn reference_share(study: Study, index: Size) -> Fraction {
  Fraction(study.weights[index], study.weights.sum())
}

// Whether the reference has people in a band where the region has none, and so has no rate.
pub fn lacks_rate(study: Study, side: Side, index: Size) -> Bool {
  study.weights[index] > 0 and study.bands[index].counts(side).people == 0
}

// The rate that the region would have with the reference's age mix (direct standardization).
pub fn adjusted_rate(study: Study, side: Side) -> Fraction? {
  claim (result is not none) == has_every_rate(study, side)
  claim if result is some(rate) { rate.value() == weighted_sum(study, side, study.bands.size) }

  for index in 0..study.bands.size {
    if lacks_rate(study, side, index) { return none }
  }

  least_adjusted_rate(study, side)
}

// What the bands with a known rate add to the adjusted rate. An unknown rate could only add more.
pub fn least_adjusted_rate(study: Study, side: Side) -> Fraction {
  claim result.value() == weighted_sum(study, side, study.bands.size)

  var sum = Fraction(0, 1)
  for index, band in study.bands {
    invariant sum.value() == weighted_sum(study, side, index)

    rate = band_rate(band.counts(side)) else continue
    sum = sum.add(reference_share(study, index).mul(rate))
  }

  sum
}

// The definitions below are for claims, and share no arithmetic with the code above.

pub spec fn exact_raw_rate(study: Study, side: Side) -> Ratio {
  admissions = study.bands.sum(band => band.counts(side).admissions)
  ratio(admissions, study.bands.sum(band => band.counts(side).people))
}

pub spec fn has_every_rate(study: Study, side: Side) -> Bool {
  every i in 0..study.bands.size {
    study.weights[i] == 0 or study.bands[i].counts(side).people > 0
  }
}

// The reference's share times the region's rate, over those of the first `count` bands with people.
pub spec fn weighted_sum(study: Study, side: Side, count: Int) -> Ratio {
  if not (0 < count <= study.bands.size) { return ratio(0, 1) }
  earlier = weighted_sum(study, side, count - 1)
  counts = study.bands[count - 1].counts(side)
  if counts.people == 0 { return earlier }
  share = ratio(study.weights[count - 1], study.weights.sum())
  plus(earlier, times(share, ratio(counts.admissions, counts.people)))
}

pub spec fn rate_in(study: Study, side: Side, index: Int) -> Ratio {
  require 0 <= index < study.bands.size

  ratio(study.bands[index].counts(side).admissions, study.bands[index].counts(side).people)
}
