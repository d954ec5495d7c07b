// Turns a sheet into a study, or says what stands in the way.
import ./bands { Band, Counts, Side, Study, Weight, total_people }
import ./double_counts { find_double_counts, is_counted_twice }
import ./faults { Fault }
import ./meaning {
  are_bands_of, are_weights_of, has_sound_rows, is_band_of, is_study_of, has_study, reference_fits,
  is_complete,
}
import ./notation { Clash, find_clash }
import ./numbers { read_amount, read_count }
import ./regions { add_up }
import ./sheet { Column, Row, Sheet, admissions_column, people_column }
import ./standards { Misfit }

pub data BadCell { row: Size, column: Column, fault: Fault }

pub type Obstacle =
  | no_figures
  | bad_cells(List<BadCell>)
  | nobody_in(Side)
  | misfit(Misfit)
  | unclear_reference(Clash)
  | empty_reference
  | people_missing

pub fn read_study(sheet: Sheet) -> Study fails Obstacle {
  claim succeeds == has_study(sheet)
  claim if succeeds { is_study_of(result, sheet) }

  used = sheet.used_rows()
  if used.is_empty() { fail Obstacle.no_figures }
  bad = bad_cells(sheet)
  if not bad.is_empty() { fail Obstacle.bad_cells(bad) }

  bands = used.map(row => read_band(sheet, row))
  prove are_bands_of(bands, sheet)
  prove every study: Study {
    if is_study_of(study, sheet) { study.bands == bands }
  } by {
    meaning.bands_are_unique(study.bands, bands, sheet)
  }

  for side in Side.all {
    if total_people(bands, side) == 0 { fail Obstacle.nobody_in(side) }
  }

  if sheet.reference == :custom and find_clash(sheet.own_reference()) is some(clash) {
    fail Obstacle.unclear_reference(clash)
  }

  if sheet.reference == :all_regions
      and used.any(row => add_up(sheet.regions, row, :people) is none) {
    fail Obstacle.people_missing
  }

  weights = reference_weights(sheet, bands) catch misfit { fail Obstacle.misfit(misfit) }
  prove every study: Study {
    if is_study_of(study, sheet) { study.weights == weights }
  } by {
    meaning.weights_are_unique(study.weights, weights, bands, sheet)
  }

  if weights.sum() == 0 { fail Obstacle.empty_reference }
  Study { bands, weights }
}

// Rows that are counted twice come first, since the page only lists the first few faults.
pub fn bad_cells(sheet: Sheet) -> List<BadCell> {
  claim result.is_empty() == has_sound_rows(sheet)

  var bad = find_double_counts(sheet)
    .map(((row, how)) => BadCell { row, column: :label, fault: :counted_twice(how) })
  spec rows = sheet.rows_with_figures()
  spec has_no_repeats = every row in rows { not is_counted_twice(sheet, row) }
  prove bad.size == rows.count(row => is_counted_twice(sheet, row))
  for index, row in sheet.used_rows() {
    invariant bad.is_empty()
      == (has_no_repeats
        and every i in 0..index { is_complete(sheet.rows[rows[i]], sheet.reference) })

    bad.append(bad_cells_in(sheet, row))
  }

  bad
}

fn bad_cells_in(sheet: Sheet, row: Size) -> List<BadCell> {
  require row < sheet.rows.size
  claim result.is_empty() == is_complete(sheet.rows[row], sheet.reference)

  var bad = List<BadCell>()
  for column in sheet.columns() {
    if fault_in(sheet.rows[row], column) is some(fault) { bad.push(BadCell { row, column, fault }) }
  }

  bad
}

fn fault_in(row: Row, column: Column) -> Fault? {
  match column {
    :label => none
    :first_people => row.entry(:first).fault(:people)
    :first_admissions => row.entry(:first).fault(:admissions)
    :second_people => row.entry(:second).fault(:people)
    :second_admissions => row.entry(:second).fault(:admissions)
    :weight if row.weight.is_blank() => :blank
    :weight => if read_amount(row.weight) is none { :not_an_amount } else { none }
  }
}

fn read_band(sheet: Sheet, index: Size) -> Band {
  require index < sheet.rows.size
  claim is_band_of(result, sheet, index)

  row = sheet.rows[index]
  Band {
    label: sheet.label(index),
    first: read_counts(row, :first),
    second: read_counts(row, :second),
  }
}

fn read_counts(row: Row, side: Side) -> Counts {
  Counts {
    people: read_count(row.cell(people_column(side))) else panic("the cells were checked"),
    admissions: read_count(row.cell(admissions_column(side))) else panic("the cells were checked"),
  }
}

fn reference_weights(sheet: Sheet, bands: [Band]) -> List<Weight> {
  proved require are_bands_of(bands, sheet)
  claim succeeds == reference_fits(sheet.reference, bands)
  claim if succeeds { are_weights_of(result, bands, sheet) }

  labels = bands.map(band => band.label)
  match sheet.reference {
    :average => average_mix(bands)
    :pooled => bands.map(band => Weight(band.first.people + band.second.people))
    :first => bands.map(band => Weight(band.first.people))
    :second => bands.map(band => Weight(band.second.people))
    :european => standards.regroup(standards.european, labels)
    :world => standards.regroup(standards.world, labels)
    :united_states => standards.regroup(standards.united_states, labels)
    :custom => sheet.used_rows().map(row => read_weight(sheet.rows[row]))
    :all_regions => sheet.used_rows().map(row => people_of_all(sheet, row))
  }
}

// Scaling each region by the other's population makes them count equally, in whole numbers.
fn average_mix(bands: [Band]) -> List<Weight> {
  (first, second) = (i128(total_people(bands, :first)), i128(total_people(bands, :second)))
  bands.map(band => Weight(band.first.people * second + band.second.people * first))
}

fn read_weight(row: Row) -> Weight {
  amount = read_amount(row.weight) else panic("the cells were checked")
  Weight(amount.units)
}

fn people_of_all(sheet: Sheet, row: Size) -> Weight {
  Weight(add_up(sheet.regions, row, :people) else panic("the cells were checked"))
}
