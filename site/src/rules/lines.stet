// Splits text into lines of cells, and notices when quotation marks have swallowed some.
import csv

// Blank lines are kept, so that lines can be numbered as a spreadsheet has them. If some of the
// text isn't CSV, `lines` stops short of it.
pub data Split { lines: List<List<Text>>, separator: csv.Separator, is_complete: Bool }

pub fn split_csv(text: Str) -> Split {
  separator = csv.guess_separator(text)
  repaired = csv.repair(text.trim_prefix("\u{feff}"), separator)
  var reader = csv.reader_with_blank_lines(repaired, separator), lines = List<List<Text>>()
  loop {
    has_line = reader.next() catch _ { return Split { lines, separator, is_complete: false } }
    if not has_line { return Split { lines, separator, is_complete: true } }
    lines.push(reader.row.map(cell => csv.unescape_formula(cell)))
  }
}

pub type RunOnCell { line: Int }

pub fn RunOnCell.message(self) -> Text {
  "Line {@line} has a quoted cell that runs on over other lines, so nothing was changed. "
    + "Check its quotation marks."
}

// Two ditto marks read as the ends of one quoted cell, which then holds the lines between them.
pub fn check_quotes(lines: [List<Text>], separator: csv.Separator) {
  for index, cells in lines {
    if cells.any(cell => cell.has(separator) and (cell.has('\n') or cell.has('\r'))) {
      fail RunOnCell { line: index + 1 }
    }
  }
}
