// Says which empty band stands in the way of a split, and offers honest ways round it.
import ../rules/analysis { Analysis }
import ../workbook

pub view EmptyBands(analysis: Analysis) {
  live missing = analysis.missing_rates()

  (side, row) = @missing.first() else return

  <div class="empty-bands stack">
    <p>
      "{analysis.name(side)} has nobody in {analysis.sheet.label(row)}, so its rate there is "
      "unknown, not zero. The reference does have people there."
      if @missing.size > 1 { " In all, {@missing.size} rates are missing." }
    </p>
    <div class="row">
      for upper in [Int(row) - 1, row] {
        if not analysis.sheet.can_merge(upper) { continue }
        <button on.click={workbook.merge(upper)}>
          "Merge {analysis.sheet.label(upper)} and {analysis.sheet.label(upper + 1)}"
        </button>
      }
      for other in analysis.alternatives {
        if other.comparison.split is none { continue }
        <button on.click={workbook.choose(other.reference)}>"Switch to: {other.name}"</button>
      }
    </div>
  </div>
}
