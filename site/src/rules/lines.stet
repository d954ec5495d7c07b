// Splits text into lines of cells, and notices when quotation marks have swallowed some.
import csv
import ./refusals { Refusal }

// Blank lines are kept, so that lines can be numbered as a spreadsheet has them. If some of the
// text isn't CSV, `lines` stops short of it.
pub data Split { lines: List<List<Text>>, separator: csv.Separator, is_complete: Bool }

pub fn split_csv(text: Str) -> Split {
  separator = csv.guess_separator(text)
  repaired = csv.repair(text.trim_prefix("\u{feff}"), separator)
  var reader = csv.reader_with_blank_lines(repaired, separator), lines = List<List<Text>>()
  loop {
    has_line = reader.next() catch _ { return Split { lines, separator, is_complete: false } }
    if not has_line { return Split { lines, separator, is_complete: true } }
    lines.push(reader.row.map(cell => csv.unescape_formula(cell)))
  }
}

// Two ditto marks read as the ends of one quoted cell, which then holds the lines between them.
pub fn check_quotes(lines: [List<Text>], separator: csv.Separator) {
  for index, cells in lines {
    if cells.any(cell => cell.has(separator) and (cell.has('\n') or cell.has('\r'))) {
      fail Refusal.run_on_cell(index + 1)
    }
  }
}

// A field can't show a line break, so it would hide one in a number that won't read.
pub fn one_line(text: Str) -> Text { text.lines().join(" ").trim() }
