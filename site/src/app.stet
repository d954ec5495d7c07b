import widgets/dialog
import widgets/toasts
import widgets/tooltips
import ./rules/examples { Example }
import ./views/block_chart { BlockChart }
import ./views/blocked { Blocked }
import ./views/bridge_chart { BridgeChart }
import ./views/editor { Editor }
import ./views/reference_table { ReferenceTable }
import ./views/summary { Summary }
import ./views/toolbar { press_shortcut, replace_sheet }
import ./views/working { Working }
import ./workbook

view Page() {
  <div class="page" on.keydown={press_shortcut(event)}>
    <header class="masthead">
      <hgroup>
        <h1>"Older, or actually sicker?"</h1>
        <p>"Split the gap between two regions’ admission rates into age mix and what remains."</p>
      </hgroup>
      <Examples/>
    </header>
    <main class="workspace">
      <Editor/>
      <div class="results">
        match workbook.outcome {
          :blocked(obstacle) => <Blocked obstacle={obstacle}/>
          :ready(analysis) => {
            <Summary analysis={analysis}/>
            <BlockChart analysis={analysis}/>
            <BridgeChart analysis={analysis}/>
            <ReferenceTable/>
            <Working analysis={analysis}/>
          }
        }
      </div>
    </main>
    <dialog.ConfirmDialog/>
    <toasts.ToastList/>
    <tooltips.Tooltips/>
  </div>
}

view Examples() {
  <div class="examples" role="group" aria-labelledby="examples-title">
    <span id="examples-title" class="muted">"Made-up examples"</span>
    for example in Example.all {
      <button
        class="small"
        aria-pressed={workbook.current.rows == example.sheet().rows}
        on.click={await replace_sheet(example.sheet())}
      >
        {example.title}
      </button>
    }
  </div>
}
