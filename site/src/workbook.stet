// The page's state: the sheet that's open, and the ways to change it.
import storage
import extra/undo { History }
import ./rules/analysis { analyze }
import ./rules/bands { Side }
import ./rules/examples { Example }
import ./rules/reading
import ./rules/regions { Rival }
import ./rules/sheet { Column, Reference, Sheet }

type Field = name(Side) | cell(row: Size, column: Column)

live saved = storage.slot("sheet", Example.reversal.sheet(), on.outside_change: follow_other_tab())

// This is kept apart from what's saved, so that the page still works when it can't save.
pub var current: Sheet = @saved.value
var history = History<Sheet>.new(max_steps: 200)
var typing_in: Field? = none

pub live outcome = analyze(@current)
pub live bad_cells = reading.bad_cells(@current)
live has_double_count = @bad_cells.any(bad => bad.fault is :counted_twice(_))
pub live region_names = @current.region_names()
pub live can_undo = @history.can_undo()
pub live can_redo = @history.can_redo()

pub fn open(next: Sheet) { change(sheet => sheet = copy next) }

pub fn set_cell(row: Size, column: Column, text: Str) {
  change(sheet => sheet.set_cell(row, column, text), field: :cell(row, column))
}

pub fn rename(side: Side, name: Str) {
  change(sheet => sheet.rename(side, name), field: :name(side))
}

pub fn choose(reference: Reference) { change(sheet => sheet.reference = reference) }

pub fn choose_first(region: Size) { change(sheet => sheet.choose_first(region)) }

pub fn choose_second(rival: Rival) { change(sheet => sheet.choose_second(rival)) }

pub fn mark_totals(totals: [Size]) {
  change(sheet => {
    for index in 0..sheet.regions.size {
      if sheet.regions[index].is_total != totals.has(index) {
        sheet.mark_total(index, totals.has(index))
      }
    }
  })
}

pub fn insert_row(row: Size) { change(sheet => sheet.insert_row(row)) }

pub fn remove_row(row: Size) { change(sheet => sheet.remove_row(row)) }

// A merge could hide a row that's counted twice, and its people would still be there.
pub fn can_merge(upper: Int) -> Bool { not @has_double_count and @current.can_merge(upper) }

pub fn merge(upper: Int) {
  if can_merge(upper) { change(sheet => sheet.merge(upper)) }
}

pub fn step_back() {
  @typing_in = none
  if @history.undo(edit @current) { @saved.set(@current) }
}

pub fn step_forward() {
  @typing_in = none
  if @history.redo(edit @current) { @saved.set(@current) }
}

// A run of typing in one field is a single step to undo.
fn change(make_change: fn(edit Sheet), field: Field? = none) {
  var next = @current
  make_change(edit next)
  if next == @current { return }
  if field is none or field != @typing_in { @history.record(@current) }
  @typing_in = field
  @current = next
  @saved.set(@current)
}

// Undoing past this point would erase the other tab's work.
fn follow_other_tab() {
  @current = @saved.value
  @typing_in = none
  @history.clear()
}
