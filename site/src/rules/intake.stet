// Takes a paste or a file from its text to a sheet, or fails with a Refusal.
//
// `read_paste` and `read_file` each look for an extract first. Anything else is an ordinary table,
// which `sheet_from_cells` or `sheet_from_csv` prepares in its own way, and then hands to `fill`.
import extra/data_table/clipboard_text
import ./cells { whole_row_size }
import ./extract { extract_from, read_extract }
import ./headings { Table, find_headings, without_headings }
import ./lines { check_quotes, split_csv }
import ./placing { place_in_sheet, replaces_every_figure }
import ./refusals { Refusal }
import ./sheet { Column, Reference, Row, Sheet }
import ./sheet_file { unused_reference }

const max_extract_bytes = 1_048_576

// No ordinary sheet comes near this size, and a large file chosen by mistake would freeze the page.
const max_table_bytes = 100_000

// What a paste turns out to be. A single value is left for the field to take in the usual way.
pub type Paste = single_value | extract(Sheet) | cells(sheet: Sheet, notice: Text)

pub fn read_paste(sheet: Sheet, top: Size, left: Column, text: Str) -> Paste {
  copied = clipboard_text.read(text)
  check_quotes(copied, '\t')
  if copied.sum(cells => cells.size) <= 1 { return :single_value }

  // An extract may have been copied from a spreadsheet, or as the text of its file.
  is_first_label = top == 0 and left == :label
  if is_first_label and (extract_from(copied) else read_extract(text)) is some(extract) {
    if text.size > max_extract_bytes { fail Refusal.bad_extract(["It’s over 1 MB."]) }
    return :extract(extract)
  }

  pasted = sheet_from_cells(sheet, top, left, copied)
  :cells(pasted.sheet, paste_notice(sheet, top, pasted))
}

pub fn is_small_enough_to_read(file_size: Int) -> Bool { file_size <= max_extract_bytes }

// There's no text if the file was too large to read, or isn't UTF-8.
pub fn read_file(file_size: Int, text: Text?) -> Sheet {
  contents = text else fail Refusal.not_a_sheet
  if read_extract(contents) is some(extract) { return extract }
  if file_size > max_table_bytes { fail Refusal.not_a_sheet }
  sheet_from_csv(contents)
}

data Pasted { sheet: Sheet, row_count: Size }

// A paste goes over the sheet that's open, from any cell, and leaves the choice of reference.
fn sheet_from_cells(sheet: Sheet, top: Size, left: Column, copied: [List<Text>]) -> Pasted {
  require top < sheet.rows.size

  // Blank lines stay, so that the rows below them stay in line.
  var table = find_headings(sheet, left, copied)

  // With nothing under them, headings are pasted like any other text.
  if table.rows().is_empty() { table = without_headings(left, copied) }

  // A hidden Reference column is only filled under that heading.
  filled = fill(sheet, top, table, has_reference: table.has_reference_heading())
  Pasted { sheet: filled, row_count: table.rows().size }
}

// A file goes into a blank sheet, from its first label, and chooses the reference.
fn sheet_from_csv(text: Str) -> Sheet {
  split = split_csv(text)
  check_quotes(split.lines, split.separator)
  if not split.is_complete { fail Refusal.not_a_sheet }

  // Blank lines are skipped.
  written = split.lines.filter(cells => cells != [""])
  blank = Sheet { rows: [Row {}] }
  table = find_headings(blank, :label, written)

  // The first line has to be whole, and says by its size whether there's a Reference column.
  first = table.lines.first() else fail Refusal.not_a_sheet
  if first.size < whole_row_size { fail Refusal.not_a_sheet }
  has_reference = first.size == Column.all.size

  // A file that doesn't fit the table gets the general advice on files.
  filled = fill(blank, 0, table, has_reference: has_reference) catch refusal {
    fail if refusal.is_about_fit() { Refusal.not_a_sheet } else { refusal }
  }

  is_custom = has_reference and first.last() != unused_reference
  Sheet { ..filled, reference: if is_custom { Reference.custom } else { Reference.average } }
}

fn fill(sheet: Sheet, top: Size, table: Table, has_reference: Bool = false) -> Sheet {
  table.check_columns()
  var filled = place_in_sheet(sheet, top, table.left, table.rows(), has_reference: has_reference)

  // Any figures that are kept still belong to the regions that they were entered for.
  if table.has_headings and replaces_every_figure(sheet, top, table.left, table.rows()) {
    table.name_regions(edit filled)
  }

  table.check_names(sheet, filled)
  filled
}

// Says what a paste removed, or else how many rows with figures it kept below its own.
fn paste_notice(before: Sheet, top: Size, pasted: Pasted) -> Text {
  removed = before.rows.size - pasted.sheet.rows.size
  dropped = before.other_count() - pasted.sheet.other_count()
  below = pasted.sheet.used_rows().count(row => row >= top + pasted.row_count)

  start = "Pasted {pasted.row_count.with_noun("row", "rows")}"
  var gone = List<Text>()
  if removed > 0 { gone.push(removed.with_noun("other row", "other rows")) }
  if dropped > 0 {
    gone.push(dropped.with_noun("other region", "other regions"))
  }

  if not gone.is_empty() { return "{start}, and removed {gone.join(" and ")}." }
  if below > 0 { "{start}, and kept {below.with_noun("row", "rows")} below." } else { "{start}." }
}
