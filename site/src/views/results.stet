// All that's worked out from the sheet, or else what has to be mended first.
import ../rules/analysis { Analysis }
import ../workbook
import ./block_chart { BlockChart }
import ./blocked { Blocked }
import ./bridge_chart { BridgeChart }
import ./reference_table { ReferenceTable }
import ./standings_table { StandingsTable }
import ./summary { Summary }
import ./working { Working }

// A number is often invalid halfway through an edit. The last results then stay, blurred beyond
// reading, so that the page keeps its height and the charts keep their settings.
pub view Results() {
  var last: Analysis? = none
  live is_stale = workbook.outcome is :blocked(_)
  live shown = if workbook.outcome is :ready(analysis) { some(analysis) } else { @last }

  task remember {
    restart on workbook.current

    match workbook.outcome {
      :ready(analysis) => @last = analysis
      :blocked(:no_figures) => @last = none
      :blocked(_) => {}
    }
  }

  <div id="results" class="layers">
    if workbook.outcome is :blocked(obstacle) {
      <div class="notice"><Blocked obstacle={obstacle}/></div>
    }
    if @shown is some(analysis) {
      <div class="results" inert={@is_stale}>
        <Summary analysis={analysis}/>
        if analysis.sheet.is_extract() { <StandingsTable analysis={analysis}/> }
        <BlockChart analysis={analysis}/>
        <BridgeChart analysis={analysis}/>
        <ReferenceTable analysis={analysis}/>
        <Working analysis={analysis}/>
      </div>
    }
  </div>
}
