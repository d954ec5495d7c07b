// Warns when the references disagree about whether the regions' order reverses.
import ./alternatives { Alternative }
import ./analysis { Analysis }
import ./bands { Study }
import ./comparison { Comparison, does_order_reverse }
import ./meaning { is_study_of }
import ./sheet { Reference }
import ./verdict { chosen_verdict }

pub fn reversal_warning(analysis: Analysis) -> Text? {
  // It names just the references that disagree with the chosen one, and says which way.
  claim if analysis.comparison.is_reversed {
    warns(result, "doesn’t reverse", analysis.alternatives.filter(keeps_order))
  } else {
    warns(result, "reverses", analysis.alternatives.filter(other => other.comparison.is_reversed))
  }

  chosen = analysis.comparison
  disagreeing = analysis.alternatives.filter(other => disagrees(other.comparison, chosen))
  if disagreeing.is_empty() { return none }
  names = disagreeing.map(other => other.name).join("; ")
  outcome = if chosen.is_reversed { "doesn’t reverse" } else { "reverses" }
  "The choice of reference matters here. The order {outcome} with: {names}."
}

// A comparison that has no split may be hiding a reversal, so it's no evidence against one.
fn disagrees(other: Comparison, chosen: Comparison) -> Bool {
  if chosen.is_reversed {
    not other.is_reversed and other.split is not none
  } else {
    other.is_reversed
  }
}

// If any reference that fits the sheet would reverse the order, the analyst is told, whichever one
// she has chosen.
pub proof fn no_reversal_goes_unmentioned(analysis: Analysis, reference: Reference, study: Study) {
  require is_study_of(study, analysis.sheet.under(reference)) and does_order_reverse(study)
  claim if chosen_verdict(analysis) returns finding and reversal_warning(analysis) returns warning {
    finding.headline == "The order reverses"
      or (warning is some(text) and text.contains("The order reverses"))
  }

  prove every other: Study {
    if is_study_of(other, analysis.sheet.under(reference)) { other == study }
  } by {
    meaning.study_is_unique(other, study, analysis.sheet.under(reference))
  }

  prove any other in analysis.alternatives { other.comparison.is_reversed }
}

spec fn keeps_order(other: Alternative) -> Bool {
  other.comparison.split is not none and not other.comparison.is_reversed
}

spec fn warns(warning: Text?, outcome: Str, named: [Alternative]) -> Bool {
  text = warning else return named.is_empty()
  names = named.map(other => other.name).join("; ")
  not named.is_empty()
    and text
      == "The choice of reference matters here. The order " + outcome + " with: " + names + "."
}
