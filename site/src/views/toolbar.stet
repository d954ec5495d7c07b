// The commands that act on the whole sheet.
import icons { Icon }
import uploads
import widgets/shortcuts
import ../rules/examples { blank_sheet }
import ../workbook
import ./replacing { replace_sheet }
import ./transfer { download }

pub view Toolbar() {
  <div class="row end toolbar">
    <button
      class="ghost icon small"
      aria-label="Undo"
      data-tip="Undo"
      disabled={not workbook.can_undo}
      on.click={workbook.step_back()}
    >
      <Icon name={icons.undo_2}/>
    </button>
    <button
      class="ghost icon small"
      aria-label="Redo"
      data-tip="Redo"
      disabled={not workbook.can_redo}
      on.click={workbook.step_forward()}
    >
      <Icon name={icons.redo_2}/>
    </button>
    <button class="small" on.click={await replace_sheet(blank_sheet())}>"Start blank"</button>
  </div>
}

// These keys are taken in a field too, whose own undo knows nothing of a merge or a removed row.
pub fn press_shortcut(event: KeyEvent) {
  keys = shortcuts.keys_of(event) else return
  match keys {
    "mod+z" => workbook.step_back()
    "mod+shift+z" | "mod+y" => workbook.step_forward()
    else => return
  }

  event.prevent_default()
}

pub view FileButtons() {
  <div class="row toolbar">
    <uploads.FileButton
      class="small"
      accept=".csv,.tsv,.txt"
      multiple={false}
      on.files={for file in value { transfer.open_file(file) }}
    >
      <Icon name={icons.folder_open}/>"Open CSV"
    </uploads.FileButton>
    <button class="small" on.click={download()}><Icon name={icons.download}/>"Download CSV"</button>
    <small class="muted end">"Nothing leaves this browser."</small>
  </div>
}
