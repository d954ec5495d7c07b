// The harm that adjustment must never do: blame a region for being older. This file is only proofs.
import ./bands { Side, Study }
import ./comparison { compare }
import ./fraction { Ratio, is_less, plus, ratio, times }
import ./rates { has_every_rate, rate_in, weighted_sum }

// A region that's no worse in any band never gets the worse adjusted rate, whatever the age mixes.
pub proof fn age_alone_never_counts_against(study: Study, side: Side) {
  require is_no_worse_in_any_band(study, side)
  claim if compare(study) returns found
      and found.rates(side).adjusted is some(own)
      and found.rates(side.other()).adjusted is some(other) {
    not is_less(other.value(), own.value())
  }

  if has_every_rate(study, side) and has_every_rate(study, side.other()) {
    sums_stay_in_order(study, side, study.bands.size)
  }
}

spec fn is_no_worse_in_any_band(study: Study, side: Side) -> Bool {
  every i in 0..study.bands.size {
    not is_less(rate_in(study, side.other(), i), rate_in(study, side, i))
  }
}

spec fn are_in_order(a: Ratio, b: Ratio) -> Bool {
  a.bottom > 0 and b.bottom > 0 and not is_less(b, a)
}

proof fn sums_stay_in_order(study: Study, side: Side, count: Int) {
  require 0 <= count <= study.bands.size and is_no_worse_in_any_band(study, side)
  require has_every_rate(study, side) and has_every_rate(study, side.other())
  claim are_in_order(weighted_sum(study, side, count), weighted_sum(study, side.other(), count))

  if count > 0 {
    last = count - 1
    sums_stay_in_order(study, side, last)
    share = ratio(study.weights[last], study.weights.sum())
    (own, other) = (weighted_sum(study, side, last), weighted_sum(study, side.other(), last))
    (own_rate, other_rate) = (rate_in(study, side, last), rate_in(study, side.other(), last))
    if own_rate.bottom > 0 and other_rate.bottom > 0 {
      scaling_keeps_order(share, own_rate, other_rate)
      adding_keeps_order(own, other, times(share, own_rate), times(share, other_rate))
    } else if own_rate.bottom > 0 {
      // The other region has nobody here, so the reference hasn't either, and the band adds zero.
      adding_zero_keeps_order(own, other, times(share, own_rate))
    } else if other_rate.bottom > 0 {
      // The same holds the other way round.
      adding_zero_keeps_order(own, other, times(share, other_rate))
    }
  }
}

proof fn scaling_keeps_order(scale: Ratio, a: Ratio, b: Ratio) {
  require scale.top >= 0 and scale.bottom > 0 and are_in_order(a, b)
  claim are_in_order(times(scale, a), times(scale, b))
}

proof fn adding_keeps_order(a: Ratio, b: Ratio, c: Ratio, d: Ratio) {
  require are_in_order(a, b) and are_in_order(c, d)
  claim are_in_order(plus(a, c), plus(b, d))
}

proof fn adding_zero_keeps_order(a: Ratio, b: Ratio, zero: Ratio) {
  require are_in_order(a, b) and zero.top == 0 and zero.bottom > 0
  claim are_in_order(plus(a, zero), b) and are_in_order(a, plus(b, zero))
}
