// A sheet as a CSV file, whose columns are those of the table on the page unless it's an extract.
import csv
import ./cells { whole_row_size }
import ./extract { write_extract }
import ./lines { check_quotes, split_csv }
import ./naming { check_names, headings_first, name_regions }
import ./placing { check_headings, place_in_pair }
import ./refusals { Refusal }
import ./sheet { Column, Reference, Row, Sheet }

// The heading over an analyst's own reference, while she has chosen another.
const unused_reference = "Reference (not in use)"

// Excel needs the byte-order mark to read the file as UTF-8.
pub fn to_csv(sheet: Sheet) -> Text {
  text = if sheet.is_extract() { write_extract(sheet) } else { write_table(sheet) }
  "\u{feff}{text}"
}

fn write_table(sheet: Sheet) -> Text {
  var columns = sheet.columns()
  var headings = columns.map(column => sheet.title(column))
  if not columns.has(:weight) and sheet.own_reference().any(figure => not figure.is_blank()) {
    columns.push(:weight)
    headings.push(unused_reference)
  }

  // Without `:words`, a spreadsheet would turn the label 5-9 into a date.
  var writer = csv.Writer.for_people(',', columns: [:words])
  writer.write_row(headings)
  for row in sheet.rows { writer.write_row(columns.map(column => row.cell(column))) }
  writer.take_text()
}

// The headings are optional, and a sixth column is a custom reference.
pub fn from_csv(text: Str) -> Sheet {
  split = split_csv(text)
  check_quotes(split.lines, split.separator)
  if not split.is_complete { fail Refusal.not_a_sheet }
  written = split.lines.filter(cells => cells != [""])
  blank = Sheet { rows: [Row {}] }
  from_headings = headings_first(blank, :label, written)
  has_headings = from_headings is not none
  lines = from_headings else written
  top = lines.first() else fail Refusal.not_a_sheet
  if top.size < whole_row_size { fail Refusal.not_a_sheet }
  check_headings(:label, lines)

  reference = if top.size == Column.all.size { Reference.custom } else { Reference.average }
  var sheet = Sheet { ..blank, reference }
  if has_headings { name_regions(edit sheet, :label, top) }
  rows = lines[if has_headings { 1 } else { 0 }..]
  filled = place_in_pair(sheet, 0, :label, rows) catch _ { fail Refusal.not_a_sheet }
  check_names(blank, filled, :label, written)
  if top.last() == unused_reference { Sheet { ..filled, reference: :average } } else { filled }
}
