// What a sheet means: when it has a study, and which. These definitions are only for claims.
import ./ages { read_ages }
import ./bands { Band, Study, Weight, max_count }
import ./double_counts { is_counted_twice }
import ./notation { have_one_reading }
import ./numbers { read_amount, read_count }
import ./regions { can_add, sum_of_first }
import ./sheet { Reference, Row, Sheet }
import ./standards { Standard, fits, people_in }

pub spec fn has_study(sheet: Sheet) -> Bool {
  any study: Study { is_study_of(study, sheet) }
}

pub spec fn is_study_of(study: Study, sheet: Sheet) -> Bool {
  opaque

  has_sound_rows(sheet)
    and are_bands_of(study.bands, sheet)
    and reference_fits(sheet.reference, study.bands)
    and (if sheet.reference == :custom { have_one_reading(sheet.rows.map(row => row.weight)) })
    and are_weights_of(study.weights, study.bands, sheet)
}

// There's a band for each row with a figure, in the same order.
pub spec fn are_bands_of(bands: [Band], sheet: Sheet) -> Bool {
  bands.size == sheet.rows_with_figures().size
    and every i, row in sheet.rows_with_figures() { is_band_of(bands[i], sheet, row) }
}

pub spec fn is_band_of(band: Band, sheet: Sheet, row: Int) -> Bool {
  require 0 <= row < sheet.rows.size

  band.label == sheet.label(row)
    and read_count(sheet.rows[row].first_people) == band.first.people
    and read_count(sheet.rows[row].first_admissions) == band.first.admissions
    and read_count(sheet.rows[row].second_people) == band.second.people
    and read_count(sheet.rows[row].second_admissions) == band.second.admissions
}

pub spec fn are_weights_of(weights: [Weight], bands: [Band], sheet: Sheet) -> Bool {
  rows = sheet.rows_with_figures()
  weights.size == rows.size
    and bands.size == rows.size
    and every i, row in rows { weights[i] == weight_of(sheet, row, bands[i], bands) }
}

spec fn weight_of(sheet: Sheet, row: Int, band: Band, bands: [Band]) -> Int? {
  require 0 <= row < sheet.rows.size

  match sheet.reference {
    :average => band.first.people * bands.sum(other => other.second.people)
      + band.second.people * bands.sum(other => other.first.people)
    :pooled => band.first.people + band.second.people
    :first => band.first.people
    :second => band.second.people
    :european | :world | :united_states =>
      people_in(try standard_of(sheet.reference), try read_ages(band.label))
    :custom => read_amount(sheet.rows[row].weight)?.units
    :all_regions if not can_add(sheet.regions, row, :people, none) => none
    :all_regions => sum_of_first(sheet.regions.size, sheet.regions, row, :people, none)
  }
}

pub spec fn standard_of(reference: Reference) -> Standard? {
  match reference {
    :european => standards.european
    :world => standards.world
    :united_states => standards.united_states
    else => none
  }
}

pub spec fn reference_fits(reference: Reference, bands: [Band]) -> Bool {
  if standard_of(reference) is some(standard) { fits(standard, bands.map(band => band.label)) }
}

pub spec fn has_sound_rows(sheet: Sheet) -> Bool {
  every row in sheet.rows_with_figures() {
    is_complete(sheet.rows[row], sheet.reference) and not is_counted_twice(sheet, row)
  }
}

pub spec fn is_complete(row: Row, reference: Reference) -> Bool {
  are_counts(row.first_people, row.first_admissions)
    and are_counts(row.second_people, row.second_admissions)
    and (if reference == :custom {
      not row.weight.is_blank() and read_amount(row.weight) is not none
    })
}

// A blank isn't a zero, and a band with no people has no admissions.
spec fn are_counts(people: Str, admissions: Str) -> Bool {
  not people.is_blank()
    and not admissions.is_blank()
    and read_count(people) is some(at_risk)
    and read_count(admissions) is some(admitted)
    and (at_risk > 0 or admitted == 0)
}

pub proof fn bands_are_unique(a: [Band], b: [Band], sheet: Sheet) {
  require are_bands_of(a, sheet) and are_bands_of(b, sheet)
  claim a == b
}

pub proof fn weights_are_unique(a: [Weight], b: [Weight], bands: [Band], sheet: Sheet) {
  require are_weights_of(a, bands, sheet) and are_weights_of(b, bands, sheet)
  claim a == b
}

// Choosing another reference never changes the bands, and so never changes a raw rate or the gap.
pub proof fn references_share_bands(a: Study, b: Study, sheet: Sheet, reference: Reference) {
  spec other = sheet.under(reference)

  require is_study_of(a, sheet) and is_study_of(b, other)

  claim a.bands == b.bands

  prove every row in sheet.rows_with_figures() { other.rows_with_figures().has(row) }
  prove every row in other.rows_with_figures() { sheet.rows_with_figures().has(row) }
  prove sheet.rows_with_figures() == other.rows_with_figures()
  prove every row in 0..sheet.rows.size { sheet.label(row) == other.label(row) }
  bands_are_unique(a.bands, b.bands, sheet)
}

pub proof fn study_is_unique(a: Study, b: Study, sheet: Sheet) {
  require is_study_of(a, sheet) and is_study_of(b, sheet)
  claim a == b

  bands_are_unique(a.bands, b.bands, sheet)
}

// A sheet that has a finding always has the average to take its own-ages part from.
pub proof fn average_always_fits(study: Study, sheet: Sheet) {
  require is_study_of(study, sheet)
  claim has_study(sheet.under(:average))

  (other, bands) = (sheet.under(:average), study.bands)
  soundness_carries_over(sheet)
  prove bands.size <= 24
  (first, second) = (bands.sum(band => band.first.people), bands.sum(band => band.second.people))
  prove 0 < first <= 24 * max_count and 0 < second <= 24 * max_count
  weights = bands.map(band => Weight(band.first.people * second + band.second.people * first))
  prove weights.sum() >= first
  prove every weight in weights { weight <= 48 * max_count * max_count }
  prove weights.sum() <= 24 * 48 * max_count * max_count
  prove are_bands_of(bands, other)
  prove are_weights_of(weights, bands, other)
  prove is_study_of(Study { bands, weights }, other)
}

proof fn soundness_carries_over(sheet: Sheet) {
  spec other = sheet.under(:average)

  require has_sound_rows(sheet)

  claim other.rows_with_figures() == sheet.rows_with_figures() and has_sound_rows(other)

  prove other.rows_with_figures() == sheet.rows_with_figures()
  prove every row in sheet.rows_with_figures() { not is_counted_twice(other, row) } by {
    double_counts.reference_is_ignored(sheet, :average, row)
  }
}
