// Takes a paste or a file into the sheet. An ordinary table from either one ends in `fill`, so all
// that differs between them is in `sheet_from_cells` and `sheet_from_csv`.
import ./cells { whole_row_size }
import ./headings { Table, find_headings, without_headings }
import ./lines { check_quotes, split_csv }
import ./placing { place_in_sheet, replaces_every_figure }
import ./refusals { Refusal }
import ./sheet { Column, Reference, Row, Sheet }
import ./sheet_file { unused_reference }

pub data Pasted { sheet: Sheet, row_count: Size }

// A paste goes over the sheet that's open, from any cell, and leaves the choice of reference.
pub fn sheet_from_cells(sheet: Sheet, top: Size, left: Column, copied: [List<Text>]) -> Pasted {
  require top < sheet.rows.size

  // Blank lines stay, so that the rows below them stay in line.
  var table = find_headings(sheet, left, copied)

  // With nothing under them, headings are pasted like any other text.
  if table.rows().is_empty() { table = without_headings(left, copied) }

  // A hidden Reference column is only filled under that heading.
  filled = fill(sheet, top, table, has_reference: table.has_reference_heading())
  Pasted { sheet: filled, row_count: table.rows().size }
}

// A file goes into a blank sheet, from its first label, and chooses the reference.
pub fn sheet_from_csv(text: Str) -> Sheet {
  split = split_csv(text)
  check_quotes(split.lines, split.separator)
  if not split.is_complete { fail Refusal.not_a_sheet }

  // Blank lines are skipped.
  written = split.lines.filter(cells => cells != [""])
  blank = Sheet { rows: [Row {}] }
  table = find_headings(blank, :label, written)

  // The first line has to be whole, and says by its size whether there's a Reference column.
  first = table.lines.first() else fail Refusal.not_a_sheet
  if first.size < whole_row_size { fail Refusal.not_a_sheet }
  has_reference = first.size == Column.all.size

  // A file that doesn't fit the table gets the general advice on files.
  filled = fill(blank, 0, table, has_reference: has_reference) catch refusal {
    fail if refusal.is_about_fit() { Refusal.not_a_sheet } else { refusal }
  }

  is_custom = has_reference and first.last() != unused_reference
  Sheet { ..filled, reference: if is_custom { Reference.custom } else { Reference.average } }
}

fn fill(sheet: Sheet, top: Size, table: Table, has_reference: Bool = false) -> Sheet {
  table.check_columns()
  var filled = place_in_sheet(sheet, top, table.left, table.rows(), has_reference: has_reference)

  // Any figures that are kept still belong to the regions that they were entered for.
  if table.has_headings and replaces_every_figure(sheet, top, table.left, table.rows()) {
    table.name_regions(edit filled)
  }

  table.check_names(sheet, filled)
  filled
}
