// Turns a sheet into a study, or says what stands in the way.
import ./bands { Band, Counts, Side, Study, Weight, total_people }
import ./double_counts { DoubleCount, find_double_counts }
import ./numbers { read_amount, read_count }
import ./sheet { Column, Row, Sheet, admissions_column, people_column }
import ./standards { Misfit }

pub type Fault = blank | not_a_count | not_an_amount | nobody_to_admit | counted_twice(DoubleCount)

pub data BadCell { row: Size, column: Column, fault: Fault }

pub type Obstacle =
  | no_figures
  | bad_cells(List<BadCell>)
  | nobody_in(Side)
  | misfit(Misfit)
  | empty_reference

pub fn read_study(sheet: Sheet) -> Study fails Obstacle {
  used = sheet.used_rows()
  if used.is_empty() { fail Obstacle.no_figures }
  bad = bad_cells(sheet)
  if not bad.is_empty() { fail Obstacle.bad_cells(bad) }

  bands = used.map(row => read_band(sheet, row))
  for side in Side.all {
    if total_people(bands, side) == 0 { fail Obstacle.nobody_in(side) }
  }

  weights = reference_weights(sheet, bands) catch misfit { fail Obstacle.misfit(misfit) }
  if weights.sum() == 0 { fail Obstacle.empty_reference }
  Study { bands, weights }
}

// Rows that are counted twice come first, since the page only lists the first few faults.
pub fn bad_cells(sheet: Sheet) -> List<BadCell> {
  var bad = find_double_counts(sheet)
    .map(((row, how)) => BadCell { row, column: :label, fault: :counted_twice(how) })
  for row in sheet.used_rows() {
    for column in sheet.columns() {
      if fault_in(sheet.rows[row], column) is some(fault) {
        bad.push(BadCell { row, column, fault })
      }
    }
  }

  bad
}

fn fault_in(row: Row, column: Column) -> Fault? {
  text = row.cell(column)
  match column {
    :label => none
    _ if text.is_blank() => :blank
    :weight => if read_amount(text) is none { :not_an_amount } else { none }
    _ if read_count(text) is none => :not_a_count
    :first_admissions if has_nobody_to_admit(row, :first) => :nobody_to_admit
    :second_admissions if has_nobody_to_admit(row, :second) => :nobody_to_admit
    else => none
  }
}

fn has_nobody_to_admit(row: Row, side: Side) -> Bool {
  read_count(row.cell(people_column(side))) == 0
    and read_count(row.cell(admissions_column(side))) != 0
}

fn read_band(sheet: Sheet, index: Size) -> Band {
  row = sheet.rows[index]
  Band {
    label: sheet.label(index),
    first: read_counts(row, :first),
    second: read_counts(row, :second),
  }
}

fn read_counts(row: Row, side: Side) -> Counts {
  Counts {
    people: read_count(row.cell(people_column(side))) else panic("the cells were checked"),
    admissions: read_count(row.cell(admissions_column(side))) else panic("the cells were checked"),
  }
}

fn reference_weights(sheet: Sheet, bands: [Band]) -> List<Weight> {
  labels = bands.map(band => band.label)
  match sheet.reference {
    :average => average_mix(bands)
    :pooled => bands.map(band => Weight(band.first.people + band.second.people))
    :first => bands.map(band => Weight(band.first.people))
    :second => bands.map(band => Weight(band.second.people))
    :european => standards.regroup(standards.european, labels)
    :world => standards.regroup(standards.world, labels)
    :united_states => standards.regroup(standards.united_states, labels)
    :custom => sheet.used_rows().map(row => read_weight(sheet.rows[row]))
  }
}

// Scaling each region by the other's population makes them count equally, in whole numbers.
fn average_mix(bands: [Band]) -> List<Weight> {
  (first, second) = (i128(total_people(bands, :first)), i128(total_people(bands, :second)))
  bands.map(band => Weight(band.first.people * second + band.second.people * first))
}

fn read_weight(row: Row) -> Weight {
  amount = read_amount(row.weight) else panic("the cells were checked")
  Weight(amount.units)
}
