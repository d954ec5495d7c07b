// How much of the rate part could be noise.
import ./analysis { Analysis }
import ./bands { Band, Study }
import ./figures { Places }
import ./fraction { Fraction }
import ./rates { reference_share }

pub fn is_within_margin(rate_part: Fraction, study: Study) -> Bool {
  rate_part.abs().to_float() <= margin_of_error(study)
}

// Half the width of a 95% interval, per person, taking admissions as independent Poisson counts.
// A count that's low by luck would shrink its own margin, so the margin is at least what it would
// be if the regions had the same rate in each band.
fn margin_of_error(study: Study) -> F64 {
  var as_seen = 0.0, if_equal = 0.0
  for index, band in study.bands {
    // Where there's a split, the reference gives an empty band no weight.
    if study.weights[index] == 0 { continue }
    share = reference_share(study, index).to_float()
    for counts in [band.first, band.second] {
      per_admission = share / F64(counts.people)

      // Seeing no admissions doesn't make a rate certain, so it's as uncertain as seeing one.
      as_seen += per_admission * per_admission * F64(max(counts.admissions, 1))
      if_equal += per_admission * per_admission * shared_rate(band) * F64(counts.people)
    }
  }

  variance = max(as_seen, if_equal)
  1.96 * variance.sqrt()
}

fn shared_rate(band: Band) -> F64 {
  F64(band.first.admissions + band.second.admissions) / F64(band.first.people + band.second.people)
}

// A margin has one more decimal than the rates, and always at least two significant digits.
fn margin_text(margin: F64, rate_places: Places) -> Text {
  per_thousand = margin * 1000.0
  first_digit = (-per_thousand.log10()).ceil().to_int() else panic("a margin is above zero")
  per_thousand.to_fixed(max(rate_places, first_digit) + 1).with_commas()
}

pub fn chance_note(analysis: Analysis) -> Text? {
  // The note and the headline never disagree about noise.
  claim if analysis.comparison.may_be_noise {
    result is some(text) and text.ends_with(", so it may be only noise.")
  } else if result is some(text) {
    text.ends_with(", so it’s unlikely to be only noise.") or text.ends_with(" (95%).")
  }

  rate_part = (try analysis.comparison.split).rate_part
  margin = margin_of_error(analysis.study)
  note = "Chance could move the rate part by about ±{margin_text(margin, analysis.places)} (95%)"
  if rate_part.sign() == 0 { return "{note}." }
  if analysis.comparison.may_be_noise { return "{note}, so it may be only noise." }
  "{note}, so it’s unlikely to be only noise."
}
