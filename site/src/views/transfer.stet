// Moves figures between the page and other programs.
import extra/data_table/clipboard_text
import widgets/toasts
import ../rules/analysis { Analysis }
import ../rules/extract { extract_from, max_extract_bytes, read_extract }
import ../rules/intake { Pasted, sheet_from_cells, sheet_from_csv }
import ../rules/lines { check_quotes }
import ../rules/refusals { Refusal }
import ../rules/report { write_report }
import ../rules/sheet { Column, Sheet }
import ../rules/sheet_file { to_csv }
import ../rules/standing_lines { spreadsheet_rows }
import ../workbook
import ./toolbar { replace_sheet }

// No ordinary sheet comes near this size, and a large file chosen by mistake would freeze the page.
const max_file_bytes = 100_000

pub fn paste_cells(event: TextEvent, row: Size, column: Column) {
  copied = clipboard_text.read(event.text)
  check_quotes(copied, '\t') catch run_on {
    event.prevent_default()
    return refuse(run_on)
  }

  // A single value is left for the field to take in the usual way.
  if copied.sum(cells => cells.size) <= 1 { return }
  event.prevent_default()
  if row == 0 and column == :label {
    // An extract may have been copied from a spreadsheet, or as the text of its file.
    extract = (extract_from(copied) else read_extract(event.text)) catch bad { return refuse(bad) }

    if extract is some(sheet) {
      if event.text.size > max_extract_bytes { return refuse(:bad_extract(["It’s over 1 MB."])) }

      return open_pasted(sheet)
    }
  }

  Pasted { sheet, row_count } = sheet_from_cells(
    workbook.current, row, column, copied,
  ) catch refusal {
    return refuse(refusal)
  }

  removed = workbook.current.rows.size - sheet.rows.size
  below = sheet.used_rows().count(used => used >= row + row_count)
  dropped = workbook.current.other_count() - sheet.other_count()
  workbook.open(sheet)
  toasts.show(paste_notice(row_count, removed, below, dropped))
}

action open_pasted(sheet: Sheet) {
  queue if running

  await replace_sheet(sheet)
}

fn paste_notice(pasted: Int, removed: Int, below: Int, dropped: Int) -> Text {
  start = "Pasted {pasted.with_noun("row", "rows")}"
  var gone = List<Text>()
  if removed > 0 { gone.push(removed.with_noun("other row", "other rows")) }
  if dropped > 0 {
    gone.push(dropped.with_noun("other region", "other regions"))
  }

  if not gone.is_empty() { return "{start}, and removed {gone.join(" and ")}." }

  if below > 0 { "{start}, and kept {below.with_noun("row", "rows")} below." } else { "{start}." }
}

// Returns none, and says why, if the file doesn't hold a sheet.
pub fn read_file(file: File) -> Sheet? {
  size = Files.size(file)
  text = if size <= max_extract_bytes { await Files.read_text(file) } else { none }
  if text is some(contents) {
    extract = read_extract(contents) catch bad {
      refuse(bad)
      return none
    }

    if extract is not none { return extract }
  }

  if size <= max_file_bytes and text is some(contents) {
    return sheet_from_csv(contents) catch refusal {
      refuse(refusal)
      return none
    }
  }

  refuse(:not_a_sheet)
  none
}

// A notice that says how to mend the table takes longer to read.
fn refuse(refusal: Refusal) {
  toasts.show(
    refusal.message(),
    kind: :error,
    duration: if refusal.is_about_fit() { 5s } else { 15s },
  )
}

pub fn download() {
  Files.download(Files.from_bytes("admissions.csv", "text/csv", to_csv(workbook.current)))
}

pub fn copy_finding(analysis: Analysis) { await copy_text(write_report(analysis), "finding") }

pub fn copy_table(analysis: Analysis) {
  await copy_text(clipboard_text.write(spreadsheet_rows(analysis)), "table")
}

fn copy_text(text: Str, what: Str) {
  if await Clipboard.write(text) {
    toasts.show("Copied the {what}.", kind: :success)
  } else {
    toasts.show("This browser wouldn’t copy it.", kind: :error)
  }
}
