// Moves figures between the page and other programs.
import extra/data_table/clipboard_text
import widgets/toasts
import ../rules/analysis { Analysis }
import ../rules/intake { is_small_enough_to_read, read_file, read_paste }
import ../rules/refusals { Refusal }
import ../rules/report { write_report }
import ../rules/sheet { Column, Sheet }
import ../rules/sheet_file { to_csv }
import ../rules/standing_lines { spreadsheet_rows }
import ../workbook
import ./replacing { replace_sheet }

pub fn paste_cells(event: TextEvent, row: Size, column: Column) {
  paste = read_paste(workbook.current, row, column, event.text) catch refusal {
    event.prevent_default()
    return refuse(refusal)
  }

  if paste is not :single_value { event.prevent_default() }
  match paste {
    :single_value => {}
    :extract(sheet) => open_extract(sheet)
    :cells(sheet, notice) => {
      workbook.open(sheet)
      toasts.show(notice)
    }
  }
}

action open_extract(sheet: Sheet) {
  queue if running

  await replace_sheet(sheet)
}

pub action open_file(file: File) {
  queue if running

  size = Files.size(file)
  text = if is_small_enough_to_read(size) { await Files.read_text(file) } else { none }
  sheet = read_file(size, text) catch refusal { return refuse(refusal) }
  await replace_sheet(sheet)
}

// A notice that says how to mend the table takes longer to read.
fn refuse(refusal: Refusal) {
  toasts.show(
    refusal.message(),
    kind: :error,
    duration: if refusal.is_about_fit() { 5s } else { 15s },
  )
}

pub fn download() {
  Files.download(Files.from_bytes("admissions.csv", "text/csv", to_csv(workbook.current)))
}

pub fn copy_finding(analysis: Analysis) { await copy_text(write_report(analysis), "finding") }

pub fn copy_table(analysis: Analysis) {
  await copy_text(clipboard_text.write(spreadsheet_rows(analysis)), "table")
}

fn copy_text(text: Str, what: Str) {
  if await Clipboard.write(text) {
    toasts.show("Copied the {what}.", kind: :success)
  } else {
    toasts.show("This browser wouldn’t copy it.", kind: :error)
  }
}
