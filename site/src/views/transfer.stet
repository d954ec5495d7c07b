// Moves figures between the page and other programs.
import extra/data_table/clipboard_text
import widgets/toasts
import ../rules/analysis { Analysis }
import ../rules/pasting {
  check_headings, heads_reference, name_regions, paste_into, without_heading,
}
import ../rules/report { write_report }
import ../rules/sheet { Column, Sheet, max_rows }
import ../rules/sheet_file { from_csv, to_csv }
import ../workbook

// No sheet comes near this size, and a large file chosen by mistake would freeze the page.
const max_file_bytes = 100_000

pub fn paste_cells(event: TextEvent, row: Size, column: Column) {
  copied = clipboard_text.read(event.text)

  // A single value is left for the field to take in the usual way.
  if copied.sum(cells => cells.size) <= 1 { return }
  event.prevent_default()
  check_headings(column, copied) catch misplaced { return refuse(misplaced.message()) }
  block = without_heading(copied)
  has_reference = heads_reference(column, copied)
  var pasted = paste_into(
    workbook.current,
    row,
    column,
    block,
    has_reference: has_reference,
  ) catch refusal {
    return toasts.show(refusal.message, kind: :error)
  }

  // Any figures that are kept still belong to the regions that they were entered for.
  has_headings = column == :label and block.size < copied.size
  keeps_figures = pasted.used_rows().any(used => not (row <= used < row + block.size))
  if has_headings and not keeps_figures { name_regions(edit pasted, copied[0]) }

  removed = workbook.current.rows.size - pasted.rows.size
  below = pasted.used_rows().count(used => used >= row + block.size)
  dropped = workbook.current.other_count() - pasted.other_count()
  workbook.open(pasted)
  toasts.show(paste_notice(block.size, removed, below, dropped))
}

fn paste_notice(pasted: Int, removed: Int, below: Int, dropped: Int) -> Text {
  start = "Pasted {pasted.with_noun("row", "rows")}"
  var gone = List<Text>()
  if removed > 0 { gone.push(removed.with_noun("other row", "other rows")) }
  if dropped > 0 {
    gone.push(dropped.with_noun("other region", "other regions"))
  }

  if not gone.is_empty() { return "{start}, and removed {gone.join(" and ")}." }

  if below > 0 { "{start}, and kept {below.with_noun("row", "rows")} below." } else { "{start}." }
}

// Returns none, and says why, if the file doesn't hold a sheet.
pub fn read_file(file: File) -> Sheet? {
  text = if Files.size(file) <= max_file_bytes { await Files.read_text(file) } else { none }
  if text is some(contents) {
    opened = from_csv(contents) catch misplaced {
      refuse(misplaced.message())
      return none
    }

    if opened is not none { return opened }
  }

  advice = "That file wasn’t opened. It has to be a UTF-8 CSV with up to {max_rows} bands, and "
    + "the table’s columns: ages, then each region’s people and admissions."
  refuse(advice)
  none
}

fn refuse(advice: Str) { toasts.show(advice, kind: :error, duration: 15s) }

pub fn download() {
  Files.download(Files.from_bytes("admissions.csv", "text/csv", to_csv(workbook.current)))
}

pub fn copy_finding(analysis: Analysis) {
  if await Clipboard.write(write_report(analysis)) {
    toasts.show("Copied the finding.", kind: :success)
  } else {
    toasts.show("This browser wouldn’t copy it.", kind: :error)
  }
}
