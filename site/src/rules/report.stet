// The finding as plain text, to paste into an email or a report.
import ./analysis { Analysis }
import ./bands { Side }
import ./chance { chance_note }
import ./reversals { reversal_warning }
import ./sentences { arithmetic, explanation }
import ./stray_rows { stray_caution }
import ./verdict { chosen_verdict }
import ./wording { reference_name }

pub fn write_report(analysis: Analysis) -> Text {
  // Neither way of pointing out a reversal is lost in the copy.
  claim result.starts_with(chosen_verdict(analysis).headline)
  claim if reversal_warning(analysis) is some(warning) { result.ends_with(warning) }

  // Nor is the caution about rows that aren't ages.
  claim if stray_caution(analysis) is some(caution) { result.contains(caution) }

  var lines: List<Text> = ["{chosen_verdict(analysis).headline}. {explanation(analysis)}"]
  if stray_caution(analysis) is some(caution) { lines.push(caution) }
  for side in Side.all {
    rates = analysis.comparison.rates(side)
    (raw, adjusted) = (analysis.rate(rates.raw), analysis.rate(rates.adjusted))
    lines.push("{analysis.name(side)}, per 1,000 people: raw {raw}, age-adjusted {adjusted}.")
  }

  lines.push("Reference: {reference_name(analysis.sheet, analysis.sheet.reference)}.")
  lines.push(arithmetic(analysis))
  if chance_note(analysis) is some(note) { lines.push(note) }
  if reversal_warning(analysis) is some(warning) { lines.push(warning) }
  lines.join("\n")
}
