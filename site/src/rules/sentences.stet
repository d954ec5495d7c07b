// The sentences under the headline, and the one under the bridge.
import ./analysis { Analysis }
import ./figures { adds_up_as_shown }

pub fn explanation(analysis: Analysis) -> Text {
  gaps = "{raw_sentence(analysis)} Give both the same age mix, and {adjusted_clause(analysis)}."
  if own_ages_note(analysis) is some(note) { "{gaps} {note}" } else { gaps }
}

fn raw_sentence(analysis: Analysis) -> Text {
  (high, low) = analysis.ranked()
  gap = analysis.comparison.gap
  if gap.sign() == 0 {
    return "{analysis.name(high)} has the same raw rate as {analysis.name(low)}."
  }

  "{analysis.name(high)} has {analysis.rate(gap)} more admissions per 1,000 people "
    + "than {analysis.name(low)}."
}

fn adjusted_clause(analysis: Analysis) -> Text {
  name = analysis.name(analysis.comparison.higher)
  split = analysis.comparison.split else {
    if analysis.comparison.is_reversed { return "{name} has fewer, by an unknown amount" }
    return "the gap depends on a rate that’s unknown"
  }

  amount = analysis.rate(split.rate_part.abs())
  match split.rate_part.sign() {
    0 => "their rates are equal"
    1 => "{name} has {amount} more"
    else => "{name} has {amount} fewer"
  }
}

// An outside reference can make an age part where the regions' ages don't differ at all.
fn own_ages_note(analysis: Analysis) -> Text? {
  if not analysis.sheet.reference.is_outside() { return none }
  (age_part, own) = (try analysis.comparison.split?.age_part, try analysis.own_ages_part())
  note = "The regions’ difference in ages accounts for {analysis.change(own)} of the gap."
  if own.equals(age_part) { return note }
  rest = age_part.sub(own)
  both = "{note} The rest of the age part, {analysis.change(rest)}, "
    + "comes from the choice of reference."
  if adds_up_as_shown([own, rest], age_part, analysis.places) { return both }
  "{both} The two add up to the age part before rounding."
}

pub fn arithmetic(analysis: Analysis) -> Text {
  gap = analysis.comparison.gap
  split = analysis.comparison.split
    else return "The raw gap is {analysis.change(gap)}. Its age part and rate part are unknown."
  sum = "The age part ({analysis.change(split.age_part)}) and the rate part "
    + "({analysis.change(split.rate_part)}) add up exactly to the raw gap ({analysis.change(gap)})"
  if adds_up_as_shown([split.age_part, split.rate_part], gap, analysis.places) { return "{sum}." }
  "{sum} before rounding. The rounded figures differ in the last digit."
}
