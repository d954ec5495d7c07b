// The page's state: the sheet that's open, and the ways to change it.
import ./rules/alternatives { try_references }
import ./rules/analysis { analyze }
import ./rules/bands { Side }
import ./rules/examples { Example }
import ./rules/reading
import ./rules/sheet { Column, Reference, Sheet }

pub var current = Example.reversal.sheet()
pub live outcome = analyze(@current)
pub live by_reference = try_references(@current)
pub live bad_cells = reading.bad_cells(@current)

pub fn open(next: Sheet) { @current = next }

pub fn set_cell(row: Size, column: Column, text: Str) { @current.rows[row].cell(column) = text }

pub fn rename(side: Side, name: Str) { @current.rename(side, name) }

pub fn choose(reference: Reference) { @current.reference = reference }

pub fn insert_row(row: Size) { @current.insert_row(row) }

pub fn remove_row(row: Size) { @current.remove_row(row) }

pub fn merge(upper: Int) { @current.merge(upper) }
