// The commands that act on the whole sheet.
import icons { Icon }
import widgets/dialog
import widgets/shortcuts
import ../rules/examples { blank_sheet, is_ready_made }
import ../rules/sheet { Sheet }
import ../workbook

pub view Toolbar() {
  <div class="row end toolbar">
    <button
      class="ghost icon small"
      aria-label="Undo"
      data-tip="Undo"
      disabled={not workbook.can_undo}
      on.click={workbook.step_back()}
    >
      <Icon name={icons.undo_2}/>
    </button>
    <button
      class="ghost icon small"
      aria-label="Redo"
      data-tip="Redo"
      disabled={not workbook.can_redo}
      on.click={workbook.step_forward()}
    >
      <Icon name={icons.redo_2}/>
    </button>
    <button class="small" on.click={await replace_sheet(blank_sheet())}>"Start blank"</button>
  </div>
}

// Asks first if that would replace the analyst's own work, since Undo doesn't outlast a reload.
pub fn replace_sheet(next: Sheet) {
  question = "Replace your figures?"
  detail = "Undo can bring them back, until you close or reload this page."
  if is_ready_made(workbook.current)
      or await dialog.confirm(question, detail: detail, accept: "Replace") {
    workbook.open(next)
  }
}

// These keys are taken in a field too, whose own undo knows nothing of a merge or a removed row.
pub fn press_shortcut(event: KeyEvent) {
  keys = shortcuts.keys_of(event) else return
  match keys {
    "mod+z" => workbook.step_back()
    "mod+shift+z" | "mod+y" => workbook.step_forward()
    else => return
  }

  event.prevent_default()
}
