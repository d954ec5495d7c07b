// Puts another sheet in place of the one that's open: an example, a blank one, a file or an
// extract.
import widgets/dialog
import ../rules/examples { is_ready_made }
import ../rules/sheet { Sheet }
import ../workbook

// Asks first if that would replace the analyst's own work, since Undo doesn't outlast a reload.
pub fn replace_sheet(next: Sheet) {
  question = "Replace your figures?"
  detail = "They’ll be replaced in every tab. Undo can bring them back, until you close or reload "
    + "this page, or make a change in another tab."
  if is_ready_made(workbook.current)
      or await dialog.confirm(question, detail: detail, accept: "Replace") {
    workbook.open(next)
  }
}
