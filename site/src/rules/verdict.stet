// Chooses the headline, and proves that its words are true. sentences.stet has what follows it.
import ./alternatives { Alternative }
import ./analysis { Analysis }
import ./comparison { Comparison, does_order_reverse, is_noisy }
import ./fraction { Fraction, Ratio, are_equal, is_less, plus, ratio, times }
import ./sheet { Reference }

pub table Verdict | headline: Str {
  reversed        | "The order reverses"
  no_clear_gap    | "No clear gap after adjustment"
  only_age        | "It’s all age mix"
  mostly_age      | "It’s mostly age mix"
  evenly_split    | "Half age mix, half higher rates"
  depends         | "It depends on the reference"
  mostly_rates    | "It’s mostly higher rates"
  only_rates      | "Age mix explains none of it"
  wider_gap       | "Age mix hides a wider gap"
  hidden_gap      | "Equal raw rates hide a gap"
  no_gap          | "No gap, raw or adjusted"
  unknown         | "This gap can’t be split yet"
}

pub fn chosen_verdict(analysis: Analysis) -> Verdict {
  claim is_headline_for(result.headline, analysis, analysis.sheet.reference, analysis.comparison)

  // A reversal in the sheet's own figures is always the headline.
  claim (result.headline == "The order reverses") == does_order_reverse(analysis.study)

  // Short of that, there's no clear gap just when the rate part is within this reference's margin.
  claim (result.headline == "No clear gap after adjustment")
    == (is_noisy(analysis.comparison.split?.rate_part, analysis.study)
      and not does_order_reverse(analysis.study))

  verdict_on(analysis.comparison, analysis.sheet.reference, analysis.own_ages_part())
}

pub fn verdict_with(analysis: Analysis, other: Alternative) -> Verdict {
  claim is_headline_for(result.headline, analysis, other.reference, other.comparison)

  verdict_on(other.comparison, other.reference, analysis.own_ages_part())
}

fn verdict_on(comparison: Comparison, reference: Reference, own_ages_part: Fraction?) -> Verdict {
  // A reversal is always the headline, whatever else is true of the figures.
  claim (result == :reversed) == comparison.is_reversed

  // Nobody is told that age explains everything while some of the gap remains, or may.
  claim if result is :only_age | :no_gap {
    comparison.split is some(split) and split.rate_part.value().top == 0
  }

  // No headline puts any of a gap down to higher rates while they may be only noise.
  claim if comparison.may_be_noise { result is :no_clear_gap | :reversed }

  // Nor is a gap waved away if it's beyond chance, or unknown.
  claim if result == :no_clear_gap { comparison.may_be_noise and comparison.split is not none }

  // With a reference from outside the two regions, no headline gives age half of the gap or more
  // when the regions' own ages account for less, or under half when they account for more.
  spec own_ages = own_ages_share(reference, own_ages_part, comparison.gap)
  claim if own_ages == :under_half { result is not :only_age | :mostly_age | :evenly_split }
  claim if own_ages == :over_half { result is not :mostly_rates | :only_rates | :wider_gap }
  claim if result == :depends { own_ages != :no_objection }

  // The headline's words are true of the figures, and no other headline's are.
  claim is_true_headline(result.headline, comparison, own_ages)
  claim every other: Verdict {
    if is_true_headline(other.headline, comparison, own_ages) { other == result }
  }

  if comparison.is_reversed { return :reversed }
  if comparison.may_be_noise { return :no_clear_gap }
  split = comparison.split else return :unknown
  (age, rate) = (split.age_part, split.rate_part)
  proof parts_against_whole(age.value(), rate.value(), comparison.gap.value())
  found = by_signs(comparison.gap.sign(), rate.sign(), age.sign(), age.sub(rate).sign())
  if not reference.is_outside() { return found }
  own = own_ages_part else return found
  half = Fraction(1, 2).mul(comparison.gap)
  match found {
    :only_age | :mostly_age | :evenly_split if own.is_below(half) => :depends
    :mostly_rates | :only_rates | :wider_gap if half.is_below(own) => :depends
    else => found
  }
}

table by_signs(gap: Int, rate_part: Int, age_part: Int, age_minus_rate: Int) -> Verdict {
  0 | 0 | _  | _ => :no_gap
  0 | _ | _  | _ => :hidden_gap
  _ | 0 | _  | _ => :only_age
  _ | _ | 0  | _ => :only_rates
  _ | _ | -1 | _ => :wider_gap
  _ | _ | _  | 1 => :mostly_age
  _ | _ | _  | 0 => :evenly_split
  _ | _ | _  | _ => :mostly_rates
}

// The own-ages part here is the age part that this same sheet has under the average of its two
// mixes.
pub spec fn is_headline_for(
  headline: Str,
  analysis: Analysis,
  reference: Reference,
  comparison: Comparison,
) -> Bool {
  any average in analysis.alternatives {
    own_ages = own_ages_share(reference, average.comparison.split?.age_part, comparison.gap)
    average.reference == :average and is_true_headline(headline, comparison, own_ages)
  }
}

// How much of the gap the regions' own ages account for, where that can count against a headline.
type OwnAges = under_half | over_half | no_objection

spec fn own_ages_share(reference: Reference, own_ages_part: Fraction?, gap: Fraction) -> OwnAges {
  if reference is not :european | :world | :united_states | :custom | :all_regions {
    return :no_objection
  }

  own = own_ages_part else return :no_objection
  half = times(ratio(1, 2), gap.value())
  if is_less(own.value(), half) { return :under_half }
  if is_less(half, own.value()) { :over_half } else { :no_objection }
}

// What each headline asserts. This goes by the words, since those are what the analyst reads.
spec fn is_true_headline(headline: Str, comparison: Comparison, own_ages: OwnAges) -> Bool {
  if comparison.is_reversed { return headline == "The order reverses" }
  if comparison.may_be_noise { return headline == "No clear gap after adjustment" }
  split = comparison.split else return headline == "This gap can’t be split yet"
  (gap, age, rate) = (comparison.gap.value(), split.age_part.value(), split.rate_part.value())
  if gap.top == 0 {
    return headline
      == if rate.top == 0 { "No gap, raw or adjusted" } else { "Equal raw rates hide a gap" }
  }

  half = times(ratio(1, 2), gap)
  (is_under, is_over) = (own_ages == :under_half, own_ages == :over_half)
  match headline {
    "It’s all age mix" => are_equal(age, gap) and not is_under
    "It’s mostly age mix" => is_less(half, age) and is_less(age, gap) and not is_under
    "Half age mix, half higher rates" => are_equal(age, half) and not is_under
    "It depends on the reference" => if is_less(age, half) { is_over } else { is_under }
    "It’s mostly higher rates" => is_less(half, rate) and is_less(rate, gap) and not is_over
    "Age mix explains none of it" => age.top == 0 and not is_over
    "Age mix hides a wider gap" => is_less(gap, rate) and not is_over
    else => false
  }
}

proof fn parts_against_whole(a: Ratio, b: Ratio, whole: Ratio) {
  require a.bottom > 0 and b.bottom > 0 and whole.bottom > 0 and are_equal(plus(a, b), whole)

  spec half = times(ratio(1, 2), whole)
  claim is_less(a, whole) == (b.top > 0) and are_equal(a, whole) == (b.top == 0)
  claim is_less(b, whole) == (a.top > 0) and is_less(whole, b) == (a.top < 0)
  claim is_less(half, a) == is_less(b, a) and are_equal(a, half) == are_equal(a, b)
  claim is_less(half, b) == is_less(a, b) and is_less(a, half) == is_less(a, b)
}
