// Lays out the bridge, which leads from the lower raw rate to the higher one in steps.
import ../rules/analysis { Analysis }
import ../rules/bands { Side }
import ../rules/comparison { band_contribution }
import ../rules/fraction { Fraction }
import ./axis { Axis, on_scale }

pub type Kind = total(Side) | age | rate | unsplit

// A total runs from zero, and any other step from where the step before it ended.
pub data Step { label: Text, kind: Kind, amount: Fraction, from: F64, to: F64 }

pub fn main_steps(analysis: Analysis) -> List<Step> {
  (high, low) = analysis.ranked()
  var steps = List<Step>()
  add_raw_rate(edit steps, analysis, low)
  if analysis.comparison.split is some(split) {
    add(edit steps, "Age part", :age, split.age_part)
    add(edit steps, "Rate part", :rate, split.rate_part)
  } else {
    add(edit steps, "Gap, split unknown", :unsplit, analysis.comparison.gap)
  }

  add_raw_rate(edit steps, analysis, high)
  steps
}

// Goes by way of both adjusted rates, and gives each band its share of the rate part.
pub fn detailed_steps(analysis: Analysis) -> List<Step>? {
  (high, low) = analysis.ranked()
  (high_name, low_name) = (analysis.name(high), analysis.name(low))
  high_rates = analysis.comparison.rates(high)
  low_rates = analysis.comparison.rates(low)
  (high_adjusted, low_adjusted) = (try high_rates.adjusted, try low_rates.adjusted)

  var steps = List<Step>()
  add_raw_rate(edit steps, analysis, low)
  add(edit steps, "To the reference’s ages", :age, low_adjusted.sub(low_rates.raw))
  add(edit steps, "{low_name}, adjusted", :total(low), low_adjusted)
  for index, band in analysis.study.bands {
    add(
      edit steps,
      "Rate in {band.label}",
      :rate,
      try band_contribution(analysis.study, high, index),
    )
  }

  add(edit steps, "{high_name}, adjusted", :total(high), high_adjusted)
  add(edit steps, "To {high_name}’s ages", :age, high_rates.raw.sub(high_adjusted))
  add_raw_rate(edit steps, analysis, high)
  steps
}

fn add_raw_rate(edit steps: List<Step>, analysis: Analysis, side: Side) {
  add(edit steps, "{analysis.name(side)}, raw", :total(side), analysis.comparison.rates(side).raw)
}

fn add(edit steps: List<Step>, label: Str, kind: Kind, amount: Fraction) {
  from = if kind is :total(_) { 0.0 } else { steps[steps.size - 1].to }
  steps.push(Step { label, kind, amount, from, to: from + on_scale(amount) })
}

// The axis closes in on the steps, since a gap is often small beside the rates themselves.
pub fn bridge_axis(steps: [Step]) -> Axis {
  ends = steps.map(step => step.to)
  (some(low), some(high)) = (ends.min(), ends.max()) else panic("a bridge has steps")
  margin = max((high - low) / 4.0, high / 1000.0)
  Axis(max(low - margin, min(low, 0.0)), high)
}

// A bar's left edge and width, as percentages. A total is cut off where the axis begins.
pub fn Step.extent(self, axis: Axis) -> (F64, F64) {
  left = max(axis.position(min(@from, @to)), 0.0)
  (left, axis.position(max(@from, @to)) - left)
}
