import icons { Icon }
import widgets/dialog
import widgets/toasts
import widgets/tooltips
import ./rules/examples { Example }
import ./rules/verdict { chosen_verdict }
import ./views/editor { Editor }
import ./views/replacing { replace_sheet }
import ./views/results { Results }
import ./views/toolbar { press_shortcut }
import ./workbook

view Page() {
  <div class="page" on.keydown={press_shortcut(event)}>
    <header class="masthead">
      <hgroup>
        <h1>"Older, or actually sicker?"</h1>
        <p>"Split the gap between two regions’ admission rates into age mix and what remains."</p>
      </hgroup>
      <Examples/>
      <JumpToResults/>
    </header>
    <main class="workspace">
      <Editor/>
      <Results/>
    </main>
    <dialog.ConfirmDialog/>
    <toasts.ToastList/>
    <tooltips.Tooltips/>
  </div>
}

view Examples() {
  <div class="examples" role="group" aria-labelledby="examples-title">
    <span id="examples-title" class="muted">"Made-up examples"</span>
    for example in Example.all {
      <button
        class="small"
        aria-pressed={workbook.current.rows == example.sheet().rows}
        on.click={await replace_sheet(example.sheet())}
      >
        {example.title}
      </button>
    }
  </div>
}

// On a narrow screen the results are below the figures, so their headline is repeated at the top.
view JumpToResults() {
  <a class="button primary jump" href="#results">
    match workbook.outcome {
      :ready(analysis) => "Finding: {chosen_verdict(analysis).headline}"
      :blocked(_) => "See what’s needed"
    }
    <Icon name={icons.arrow_down}/>
  </a>
}
