// Splits the gap between two regions' raw rates, and finds whether adjusting reverses their order.
import ./bands { Side, Study }
import ./chance { is_within_margin }
import ./fraction { Fraction, Ratio, are_equal, is_less, minus, plus }
import ./rates { exact_raw_rate, has_every_rate, weighted_sum }

pub data Rates { raw: Fraction, adjusted: Fraction? }

pub data Split { age_part: Fraction, rate_part: Fraction }

// `higher` is the region with the higher raw rate, or the first in a tie. The gap and its parts are
// measured from the other region up to that one. There's no split if an adjusted rate is unknown.
// `may_be_noise` is about the rate part, and both the headline and the note on chance go by it.
pub type Comparison {
  pub readonly first: Rates,
  pub readonly second: Rates,
  pub readonly higher: Side,
  pub readonly gap: Fraction,
  pub readonly split: Split?,
  pub readonly is_reversed: Bool,
  pub readonly may_be_noise: Bool,
}
  // The age part and the rate part add up exactly to the raw gap.
  claim if @split is some(split) {
    are_equal(plus(split.age_part.value(), split.rate_part.value()), @gap.value())
  }
  claim @gap.value().top >= 0
  // Where there's a split, the order reverses when there's a gap and the rate part runs against it.
  claim if @split is some(split) {
    @is_reversed == (@gap.value().top > 0 and split.rate_part.value().top < 0)
  }
  // A rate part that's zero or unknown is never called noise.
  claim if @may_be_noise { @split is some(split) and split.rate_part.value().top != 0 }

pub fn Comparison.rates(self, side: Side) -> Rates {
  match side {
    :first => @first
    :second => @second
  }
}

pub fn compare(study: Study) -> Comparison {
  claim is_comparison_of(result, study)

  (first, second) = (rates_of(study, :first), rates_of(study, :second))
  higher = if first.raw.is_below(second.raw) { Side.second } else { Side.first }
  (high, low) = if higher == :first { (first, second) } else { (second, first) }

  // An unknown rate can't be negative, so a reversal can be certain even without it.
  least_low = low.adjusted else rates.least_adjusted_rate(study, higher.other())
  is_reversed =
    low.raw.is_below(high.raw) and high.adjusted is some(adjusted) and adjusted.is_below(least_low)
  split = split_gap(high, low)
  may_be_noise = split is some(parts)
    and parts.rate_part.sign() != 0
    and is_within_margin(parts.rate_part, study)
  Comparison { first, second, higher, gap: high.raw.sub(low.raw), split, is_reversed, may_be_noise }
}

fn rates_of(study: Study, side: Side) -> Rates {
  claim are_rates_of(result, study, side)

  Rates { raw: rates.raw_rate(study, side), adjusted: rates.adjusted_rate(study, side) }
}

// The age part is how much further its own age mix lifts one region above its adjusted rate than it
// does the other. The rate part is the gap between the adjusted rates.
fn split_gap(high: Rates, low: Rates) -> Split? {
  claim if result is some(split) {
    are_equal(
      plus(split.age_part.value(), split.rate_part.value()),
      minus(high.raw.value(), low.raw.value()),
    )
  }

  (high_adjusted, low_adjusted) = (try high.adjusted, try low.adjusted)
  proof differences_add_up(
    high.raw.value(),
    high_adjusted.value(),
    low.raw.value(),
    low_adjusted.value(),
  )
  Split {
    age_part: high.raw.sub(high_adjusted).sub(low.raw.sub(low_adjusted)),
    rate_part: high_adjusted.sub(low_adjusted),
  }
}

proof fn differences_add_up(a: Ratio, b: Ratio, c: Ratio, d: Ratio) {
  claim are_equal(plus(minus(minus(a, b), minus(c, d)), minus(b, d)), minus(a, c))

  prove minus(minus(a, b), minus(c, d)) == minus(minus(a, c), minus(b, d))
}

// Each figure follows its definition. Every reversal is found, whichever region is ahead, and
// nothing else is called one.
pub spec fn is_comparison_of(found: Comparison, study: Study) -> Bool {
  are_rates_of(found.first, study, :first)
    and are_rates_of(found.second, study, :second)
    and (found.higher == :second)
      == is_less(exact_raw_rate(study, :first), exact_raw_rate(study, :second))
    and found.gap.value() == exact_gap(study, found.higher)
    and (found.split is not none)
      == (has_every_rate(study, :first) and has_every_rate(study, :second))
    and (if found.split is some(split) {
      split.rate_part.value() == exact_rate_part(study, found.higher)
    })
    and found.is_reversed == does_order_reverse(study)
    and found.may_be_noise == is_noisy(found.split?.rate_part, study)
}

pub spec fn is_noisy(rate_part: Fraction?, study: Study) -> Bool {
  rate_part is some(part) and part.value().top != 0 and is_within_margin(part, study)
}

pub spec fn does_order_reverse(study: Study) -> Bool {
  falls_behind(study, :first) or falls_behind(study, :second)
}

pub spec fn exact_rate_part(study: Study, higher: Side) -> Ratio {
  minus(exact_adjusted(study, higher), exact_adjusted(study, higher.other()))
}

spec fn exact_gap(study: Study, higher: Side) -> Ratio {
  minus(exact_raw_rate(study, higher), exact_raw_rate(study, higher.other()))
}

// This is a lower bound if one of the region's rates is unknown.
spec fn exact_adjusted(study: Study, side: Side) -> Ratio {
  weighted_sum(study, side, study.bands.size)
}

pub spec fn are_rates_of(found: Rates, study: Study, side: Side) -> Bool {
  found.raw.value() == exact_raw_rate(study, side)
    and (found.adjusted is not none) == has_every_rate(study, side)
    and (if found.adjusted is some(rate) { rate.value() == exact_adjusted(study, side) })
}

// Whether a region is above the other before adjustment, and certainly below it afterward.
spec fn falls_behind(study: Study, side: Side) -> Bool {
  is_less(exact_raw_rate(study, side.other()), exact_raw_rate(study, side))
    and has_every_rate(study, side)
    and is_less(exact_adjusted(study, side), exact_adjusted(study, side.other()))
}
