import widgets/dialog
import widgets/toasts
import widgets/tooltips
import ./rules/examples { Example }
import ./views/editor { Editor }
import ./views/results { Results }
import ./views/toolbar { press_shortcut, replace_sheet }
import ./workbook

view Page() {
  <div class="page" on.keydown={press_shortcut(event)}>
    <header class="masthead">
      <hgroup>
        <h1>"Older, or actually sicker?"</h1>
        <p>"Split the gap between two regions’ admission rates into age mix and what remains."</p>
      </hgroup>
      <Examples/>
    </header>
    <main class="workspace">
      <Editor/>
      <Results/>
    </main>
    <dialog.ConfirmDialog/>
    <toasts.ToastList/>
    <tooltips.Tooltips/>
  </div>
}

view Examples() {
  <div class="examples" role="group" aria-labelledby="examples-title">
    <span id="examples-title" class="muted">"Made-up examples"</span>
    for example in Example.all {
      <button
        class="small"
        aria-pressed={workbook.current.rows == example.sheet().rows}
        on.click={await replace_sheet(example.sheet())}
      >
        {example.title}
      </button>
    }
  </div>
}
