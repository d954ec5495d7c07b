// Moves figures between the page and other programs.
import extra/data_table/clipboard_text
import widgets/toasts
import ../rules/pasting { paste, without_heading }
import ../rules/sheet { Column }
import ../workbook

pub fn paste_cells(event: TextEvent, row: Size, column: Column) {
  copied = clipboard_text.read(event.text)

  // A single value is left for the field to take in the usual way.
  if copied.sum(cells => cells.size) <= 1 { return }
  event.prevent_default()
  block = without_heading(copied)
  pasted = paste(workbook.current, row, column, block) catch refusal {
    return toasts.show(refusal.message, kind: :error)
  }

  workbook.open(pasted)
  below = pasted.used_rows().count(used => used >= row + block.size)
  reminder = if below > 0 { ", and kept {below.with_noun("row", "rows")} below" } else { "" }
  toasts.show("Pasted {block.size.with_noun("row", "rows")}{reminder}.")
}
