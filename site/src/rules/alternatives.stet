// Tries every reference, since the split and even the order can depend on which one is chosen.
import ./comparison { Comparison, compare }
import ./reading { read_study }
import ./sheet { Reference, Sheet }
import ./wording { reference_name }

pub data Alternative { key reference: Reference, name: Text, comparison: Comparison }

// A reference that doesn't fit the sheet is left out.
pub fn try_references(sheet: Sheet) -> List<Alternative> {
  var found = List<Alternative>(), trial = copy sheet
  for reference in Reference.all {
    trial.reference = reference
    study = read_study(trial) catch _ { continue }
    name = reference_name(sheet, reference)
    found.push(Alternative { reference, name, comparison: compare(study) })
  }

  found
}

// Says so if another reference disagrees with the chosen one about a reversal.
pub fn reversal_warning(chosen: Comparison, others: [Alternative]) -> Text? {
  disagreeing = others.filter(other => disagrees(other.comparison, chosen))
  if disagreeing.is_empty() { return none }
  names = disagreeing.map(other => other.name).join("; ")
  outcome = if chosen.is_reversed { "doesn’t reverse" } else { "reverses" }
  "The choice of reference matters here. The order {outcome} with: {names}."
}

// A comparison that has no split may be hiding a reversal, so it's no evidence against one.
fn disagrees(other: Comparison, chosen: Comparison) -> Bool {
  if chosen.is_reversed {
    not other.is_reversed and other.split is not none
  } else {
    other.is_reversed
  }
}
