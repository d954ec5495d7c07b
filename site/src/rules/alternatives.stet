// Tries every reference, since the split and even the order can depend on which one is chosen.
import ./bands { Study }
import ./comparison { Comparison, compare, is_comparison_of }
import ./meaning { has_study, is_study_of }
import ./reading { read_study }
import ./sheet { Reference, Sheet }
import ./wording { reference_name }

pub data Alternative { key reference: Reference, name: Text, comparison: Comparison }

// A reference that doesn't fit the sheet is left out.
pub fn try_references(sheet: Sheet) -> List<Alternative> {
  claim are_alternatives_of(result, sheet)

  var found = List<Alternative>(), trial = copy sheet
  for index, reference in Reference.all {
    invariant every other in found {
      Int(other.reference) < index and is_alternative_of(other, sheet)
    }

    invariant every tried: Reference {
      if Int(tried) < index and has_study(sheet.under(tried)) { is_listed(tried, found) }
    }

    trial.reference = reference
    study = read_study(trial) catch _ { continue }
    name = reference_name(sheet, reference)
    found.push(Alternative { reference, name, comparison: compare(study) })
  }

  found
}

// The definitions below are for claims.

// Every reference that fits the sheet is listed once, with its own name and comparison.
pub spec fn are_alternatives_of(found: [Alternative], sheet: Sheet) -> Bool {
  are_in_order(found)
    and (every other in found { is_alternative_of(other, sheet) })
    and every reference: Reference {
      if has_study(sheet.under(reference)) { is_listed(reference, found) }
    }
}

pub spec fn is_alternative_of(found: Alternative, sheet: Sheet) -> Bool {
  found.name == reference_name(sheet, found.reference) and any study: Study {
    is_study_of(study, sheet.under(found.reference)) and is_comparison_of(found.comparison, study)
  }
}

spec fn is_listed(reference: Reference, found: [Alternative]) -> Bool {
  any other in found { other.reference == reference }
}

spec fn are_in_order(found: [Alternative]) -> Bool {
  every later in 0..found.size {
    every earlier in 0..later { Int(found[earlier].reference) < Int(found[later].reference) }
  }
}
