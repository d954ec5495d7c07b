// Lays out the bridge, which leads from the lower raw rate to the higher one in steps.
import ../rules/analysis { Analysis }
import ../rules/bands { Side }
import ../rules/comparison { Comparison }
import ../rules/contributions {
  band_contribution, contributions_add_up, exact_contribution, sum_of_contributions,
}
import ../rules/fraction { Fraction, Ratio, are_equal, minus, plus, ratio }
import ./axis { Axis, on_scale }

pub type Kind = total(Side) | age | rate | unsplit

// A total runs from zero, and any other step from where the step before it ended.
pub data Step { label: Text, kind: Kind, amount: Fraction, from: F64, to: F64 }

pub fn main_steps(analysis: Analysis) -> List<Step> {
  spec found = analysis.comparison
  claim result.size >= 3 and joins_raw_rates(result, found)
  claim if found.split is some(split) {
    result.size == 4
      and is_step(result[1], :age, split.age_part.value())
      and is_step(result[2], :rate, split.rate_part.value())
  } else {
    result.size == 3 and is_step(result[1], :unsplit, found.gap.value())
  }

  (high, low) = analysis.ranked()
  var steps = List<Step>()
  add_raw_rate(edit steps, analysis, low)
  if analysis.comparison.split is some(split) {
    add(edit steps, "Age part", :age, split.age_part)
    add(edit steps, "Rate part", :rate, split.rate_part)
  } else {
    add(edit steps, "Gap, split unknown", :unsplit, analysis.comparison.gap)
  }

  add_raw_rate(edit steps, analysis, high)
  steps
}

// Goes by way of both adjusted rates, and gives each band its share of the rate part.
pub fn detailed_steps(analysis: Analysis) -> List<Step>? {
  spec found = analysis.comparison
  spec count = analysis.study.bands.size
  claim (result is none) == (found.split is none)
  claim if result is some(bridge) {
    bridge.size == count + 6
      and joins_raw_rates(bridge, found)
      and passes_adjusted_rates(bridge, found)
  }

  // Each band has its own step, and those add up exactly to the rate part.
  claim if result is some(bridge) and found.split is some(split) {
    are_band_steps(bridge[3..3 + count], analysis)
      and are_equal(sum_of(bridge[3..3 + count]), split.rate_part.value())
  }

  (high, low) = analysis.ranked()
  (high_name, low_name) = (analysis.name(high), analysis.name(low))
  high_rates = analysis.comparison.rates(high)
  low_rates = analysis.comparison.rates(low)
  (high_adjusted, low_adjusted) = (try high_rates.adjusted, try low_rates.adjusted)

  var steps = List<Step>()
  add_raw_rate(edit steps, analysis, low)
  add(edit steps, "To the reference’s ages", :age, low_adjusted.sub(low_rates.raw))
  add(edit steps, "{low_name}, adjusted", :total(low), low_adjusted)
  spec opening = steps
  for index, band in analysis.study.bands {
    invariant steps.size == 3 + index and identical(steps[..3], opening)

    // Each band so far has its step, after the three that open the bridge.
    invariant every i in 0..index { is_band_step(steps[3 + i], analysis, i) }

    add(
      edit steps,
      "Rate in {band.label}",
      :rate,
      try band_contribution(analysis.study, high, index),
    )
  }

  add(edit steps, "{high_name}, adjusted", :total(high), high_adjusted)
  add(edit steps, "To {high_name}’s ages", :age, high_rates.raw.sub(high_adjusted))
  add_raw_rate(edit steps, analysis, high)
  proof band_steps_add_up(steps[3..3 + count], analysis)
  proof contributions_add_up(analysis.study, high)
  steps
}

fn add_raw_rate(edit steps: List<Step>, analysis: Analysis, side: Side) {
  add(edit steps, "{analysis.name(side)}, raw", :total(side), analysis.comparison.rates(side).raw)
}

fn add(edit steps: List<Step>, label: Str, kind: Kind, amount: Fraction) {
  spec size = old steps.size
  claim steps.size == size + 1 and identical(steps[..size], old steps)
  claim steps[size].label == label and is_step(steps[size], kind, amount.value())

  from = if kind is :total(_) { 0.0 } else { steps[steps.size - 1].to }
  steps.push(Step { label, kind, amount, from, to: from + on_scale(amount) })
}

// The axis closes in on the steps, since a gap is often small beside the rates themselves.
pub fn bridge_axis(steps: [Step]) -> Axis {
  ends = steps.map(step => step.to)
  (some(low), some(high)) = (ends.min(), ends.max()) else panic("a bridge has steps")
  margin = max((high - low) / 4.0, high / 1000.0)
  Axis(max(low - margin, min(low, 0.0)), high)
}

// A bar's left edge and width, as percentages. A total is cut off where the axis begins.
pub fn Step.extent(self, axis: Axis) -> (F64, F64) {
  left = max(axis.position(min(@from, @to)), 0.0)
  (left, axis.position(max(@from, @to)) - left)
}

// The definitions below are for claims, which cover the steps' amounts and not where they're drawn.

spec fn is_step(step: Step, kind: Kind, amount: Ratio) -> Bool {
  step.kind == kind and step.amount.value() == amount
}

spec fn joins_raw_rates(steps: [Step], found: Comparison) -> Bool {
  require steps.size > 0

  (high, low) = (found.higher, found.higher.other())
  is_step(steps[0], :total(low), found.rates(low).raw.value())
    and is_step(steps[steps.size - 1], :total(high), found.rates(high).raw.value())
}

// Next to each end, a step for age leads between that region's raw and adjusted rates.
spec fn passes_adjusted_rates(steps: [Step], found: Comparison) -> Bool {
  require steps.size >= 6

  (high, low, last) = (found.higher, found.higher.other(), steps.size - 1)
  found.rates(low).adjusted is some(from)
    and found.rates(high).adjusted is some(to)
    and is_step(steps[1], :age, minus(from.value(), found.rates(low).raw.value()))
    and is_step(steps[2], :total(low), from.value())
    and is_step(steps[last - 2], :total(high), to.value())
    and is_step(steps[last - 1], :age, minus(found.rates(high).raw.value(), to.value()))
}

spec fn are_band_steps(steps: [Step], analysis: Analysis) -> Bool {
  every index, step in steps { is_band_step(step, analysis, index) }
}

spec fn is_band_step(step: Step, analysis: Analysis, index: Int) -> Bool {
  analysis.study.bands.get(index) is some(band)
    and step.label == "Rate in {band.label}"
    and is_step(step, :rate, exact_contribution(analysis.study, analysis.comparison.higher, index))
}

spec fn sum_of(steps: [Step]) -> Ratio {
  last = steps.last() else return ratio(0, 1)
  plus(sum_of(steps[..steps.size - 1]), last.amount.value())
}

proof fn band_steps_add_up(steps: [Step], analysis: Analysis) {
  require steps.size <= analysis.study.bands.size and are_band_steps(steps, analysis)
  claim sum_of(steps)
    == sum_of_contributions(analysis.study, analysis.comparison.higher, steps.size)

  if steps.size > 0 { band_steps_add_up(steps[..steps.size - 1], analysis) }
}
