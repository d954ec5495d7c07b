// Words for the references, and for what has to be mended before there's an answer.
import ./faults { Fault }
import ./notation { Clash }
import ./reading { BadCell, Obstacle }
import ./regions { Quantity, has_others, is_added }
import ./sheet { Reference, Sheet, others_name }
import ./standards { Misfit }

pub fn reference_name(sheet: Sheet, reference: Reference) -> Text {
  match reference {
    :average => "Average of the two age mixes"
    :pooled => "Both regions added together"
    :first => "{sheet.name(:first)}’s population"
    :second => "{possessive(sheet.name(:second))} population"
    :european => "European Standard (2013)"
    :world => "WHO World Standard"
    :united_states => "US Standard (2000)"
    :custom => "Your own reference"
    :all_regions => "All regions together"
  }
}

pub table reference_hint(reference: Reference) -> Str {
  :average                              => "Treats both regions alike, whatever their size. This is Kitagawa’s method."
  :pooled                               => "The larger region has more say in the age mix."
  :first or :second                     => "That region keeps its raw rate, and the other is given its age mix."
  :european or :world or :united_states => "Fitted to your bands by the ages in their labels."
  :custom                               => "Fill in the Reference column with people, percentages or proportions."
  :all_regions                          => "The people of every region that isn’t marked as a total."
}

pub fn notice_heading(sheet: Sheet, obstacle: Obstacle) -> Str {
  match obstacle {
    :no_figures => "Ready for your figures"
    :bad_cells(cells) if names_double_count(sheet, cells) => "Some people are counted twice"
    :bad_cells(_) | :nobody_in(_) => "A little more is needed"
    :misfit(_) | :unclear_reference(_) | :empty_reference | :people_missing =>
      "This reference can’t be used yet"
  }
}

fn names_double_count(sheet: Sheet, cells: [BadCell]) -> Bool {
  not lacks_others(sheet) and cells.any(cell => cell.fault is :counted_twice(_))
}

pub fn advice(sheet: Sheet, obstacle: Obstacle) -> List<Text> {
  match obstacle {
    :no_figures => ["Enter each region’s people and admissions for at least one age band."]
    :bad_cells(_) if lacks_others(sheet) => [
      "Every other region is marked as a total, so there’s none to add up.",
    ]
    :bad_cells(cells) => cells.flat_map(cell => cell_advice(sheet, cell))
    :nobody_in(side) => ["{sheet.name(side)} has no people, so all of its rates are unknown."]
    :misfit(misfit) => [misfit_advice(misfit)]
    :unclear_reference(clash) => [clash_advice(clash)]
    :empty_reference => ["The reference needs people in at least one band."]
    :people_missing => sheet.used_rows().flat_map(row => sum_advice(sheet, row, :people, none))
  }
}

// With nothing to add up for All the others, the notice says only that, and names no row.
fn lacks_others(sheet: Sheet) -> Bool {
  sheet.shows_others() and not has_others(sheet.regions, sheet.pair.first)
}

fn cell_advice(sheet: Sheet, cell: BadCell) -> List<Text> {
  place = "{sheet.title(cell.column)}, {sheet.label(cell.row)}"
  if not sheet.is_summed(cell.column) { return ["{place}: {fault_advice(cell.fault)}"] }
  if cell.fault != :blank {
    return ["{place}: the sum has over 12 digits, which is too many."]
  }

  quantity = if cell.column == :second_people { Quantity.people } else { Quantity.admissions }
  sum_advice(sheet, cell.row, quantity, sheet.pair.first)
}

// Names each region whose count keeps one band from being added up.
fn sum_advice(sheet: Sheet, row: Size, quantity: Quantity, but: Size?) -> List<Text> {
  var lines = List<Text>()
  label = sheet.label(row)
  for index, region in sheet.regions {
    if not is_added(sheet.regions, index, but) { continue }
    fault = region.entries[row].fault(quantity) else continue
    lines.push("{sheet.region_name(index)} {quantity.name}, {label}: {fault_advice(fault)}")
  }

  lines
}

fn fault_advice(fault: Fault) -> Text {
  match fault {
    :blank => "enter a number, or 0 for none."
    :not_a_count => "enter a whole number of up to 12 digits, such as 12,500."
    :not_an_amount => "enter a number with up to 6 decimals, such as 5,500 or 8.86."
    :nobody_to_admit => "a band with no people can’t have admissions."
    :counted_twice(:total) => "remove this row, or everyone would be counted twice."
    :counted_twice(:sum_of_others) =>
      "this row is the sum of the others, so everyone would be counted twice. "
        + "Remove it, or if it’s a real band, keep it by labeling it with its ages, such as 45–64."
    :counted_twice(:shares_ages(other)) =>
      "this shares ages with {other}, so people would be counted twice. "
        + "Remove one of the two rows, or correct its label."
  }
}

fn misfit_advice(misfit: Misfit) -> Text {
  match misfit {
    :unreadable(label) => "A standard needs labels such as 15–44 or 80+, and can’t place “{label}”."
    :splits_group(label) => "“{label}” cuts through one of this standard’s age groups."
    :missing(age) => "A standard covers all ages, but no band with figures includes age {age}."
    :repeated(age) => "More than one band includes age {age}."
  }
}

fn clash_advice(clash: Clash) -> Text {
  match clash {
    :percent_sign(signed, bare) =>
      "Beside “{signed}”, “{bare}” may not be a percentage. Give every figure a % sign, or none."
    :point(dotted, whole) => "Beside “{whole}”, “{dotted}” could be thousands or decimals. "
      + "Write thousands without a point, or give decimals a fourth digit."
  }
}

pub fn possessive(name: Str) -> Text {
  if name == others_name { "{name}’" } else { "{name}’s" }
}
