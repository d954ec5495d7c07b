// Each band's share of the rate part.
import ./algebra { are_same }
import ./bands { Side, Study }
import ./comparison { exact_rate_part }
import ./fraction { Fraction, Ratio, minus, plus, ratio, times }
import ./rates { has_every_rate, rate_in, weighted_sum }

// How much one band adds to a region's adjusted rate, beyond what it adds to the other's.
pub fn band_contribution(study: Study, side: Side, index: Size) -> Fraction? {
  require index < study.bands.size
  spec band = study.bands[index]
  claim (result is none)
    == (study.weights[index] > 0 and (band.first.people == 0 or band.second.people == 0))
  claim if result is some(amount) { amount.value() == exact_contribution(study, side, index) }

  if study.weights[index] == 0 { return Fraction(0, 1) }
  own = try rates.band_rate(study.bands[index].counts(side))
  other = try rates.band_rate(study.bands[index].counts(side.other()))
  rates.reference_share(study, index).mul(own.sub(other))
}

// The reference's share of a band, times the gap between the regions' rates there.
pub spec fn exact_contribution(study: Study, side: Side, index: Int) -> Ratio {
  require 0 <= index < study.bands.size

  if study.weights[index] == 0 { return ratio(0, 1) }
  share = ratio(study.weights[index], study.weights.sum())
  times(share, minus(rate_in(study, side, index), rate_in(study, side.other(), index)))
}

pub spec fn sum_of_contributions(study: Study, side: Side, count: Int) -> Ratio {
  if not (0 < count <= study.bands.size) { return ratio(0, 1) }
  plus(sum_of_contributions(study, side, count - 1), exact_contribution(study, side, count - 1))
}

pub proof fn contributions_add_up(study: Study, side: Side) {
  require has_every_rate(study, side) and has_every_rate(study, side.other())
  claim are_same(sum_of_contributions(study, side, study.bands.size), exact_rate_part(study, side))

  first_contributions_add_up(study, side, study.bands.size)
}

proof fn first_contributions_add_up(study: Study, side: Side, count: Int) {
  require 0 <= count <= study.bands.size
  require has_every_rate(study, side) and has_every_rate(study, side.other())

  spec (own, other) = (weighted_sum(study, side, count), weighted_sum(study, side.other(), count))
  claim own.bottom > 0 and other.bottom > 0
  claim are_same(sum_of_contributions(study, side, count), minus(own, other))

  if count > 0 {
    last = count - 1
    first_contributions_add_up(study, side, last)
    sum = sum_of_contributions(study, side, last)
    (a, b) = (weighted_sum(study, side, last), weighted_sum(study, side.other(), last))
    if study.weights[last] == 0 {
      // The band adds zero to each sum, which may still change how that sum is written.
      algebra.subtracting_equals(a, own, b, other)
    } else {
      share = ratio(study.weights[last], study.weights.sum())
      algebra.adding_to_a_difference(
        sum,
        a,
        b,
        share,
        rate_in(study, side, last),
        rate_in(study, side.other(), last),
      )
    }
  }
}
