// Writes a sheet as a CSV file, whose columns are those of the table on the page unless it's an
// extract. intake.stet reads it back.
import csv
import ./extract { write_extract }
import ./sheet { Sheet }

// The heading over an analyst's own reference, while she has chosen another.
pub const unused_reference = "Reference (not in use)"

// Excel needs the byte-order mark to read the file as UTF-8.
pub fn to_csv(sheet: Sheet) -> Text {
  text = if sheet.is_extract() { write_extract(sheet) } else { write_table(sheet) }
  "\u{feff}{text}"
}

fn write_table(sheet: Sheet) -> Text {
  var columns = sheet.columns()
  var headings = columns.map(column => sheet.title(column))
  if not columns.has(:weight) and sheet.own_reference().any(figure => not figure.is_blank()) {
    columns.push(:weight)
    headings.push(unused_reference)
  }

  // Without `:words`, a spreadsheet would turn the label 5-9 into a date.
  var writer = csv.Writer.for_people(',', columns: [:words])
  writer.write_row(headings)
  for row in sheet.rows { writer.write_row(columns.map(column => row.cell(column))) }
  writer.take_text()
}
