// Every region's rates and ranks, under the finding's reference.
import icons { Icon }
import extra/data_table
import ../rules/analysis { Analysis }
import ../rules/bands { Side }
import ../rules/regions { max_regions }
import ../rules/standing_lines { Line, lines_for, weights_name }
import ./columns { figure }
import ./transfer { copy_table }

pub view StandingsTable(analysis: Analysis) {
  live columns = [
    data_table.column("name", "Region", sortable: false, cell_class: "wrap"),
    figure("raw_rate", "Raw rate"),
    figure("adjusted_rate", "Adjusted rate"),
    figure("raw_rank", "Raw rank"),
    figure("adjusted_rank", "Adjusted rank"),
    // A column for the count itself would be aligned to the right, as figures are.
    data_table.column("reversal_names", "Order reverses with", sortable: false, cell_class: "wrap"),
  ]
  live lines = lines_for(analysis)
  live table = data_table.table(@lines, line => "{line.region}", @columns, query: data_table.Query {
    page_size: max_regions,
  })

  <section class="panel standings" aria-labelledby="standings-title">
    <header class="panel-head">
      <hgroup>
        <h2 id="standings-title">"Where each region stands"</h2>
        <p>
          "Admissions per 1,000 people. Rank 1 is the highest. Reference: {weights_name(analysis)}."
        </p>
      </hgroup>
      <button class="small" on.click={await copy_table(analysis)}>
        <Icon name={icons.clipboard}/>"Copy table"
      </button>
    </header>
    <data_table.Table table={@table} label="Each region’s rates and ranks">
      view cell(line, field) {
        match field {
          "name" => <Name
            line={line}
            side={Side.all.first_where(side => analysis.sheet.region_on(side) == line.region)}
          />
          "reversal_names" => <Reversals line={line}/>
          else => "{@table.cell_text(line, field)}"
        }
      }
    </data_table.Table>
  </section>
}

view Name(line: Line, side: Side?) {
  if side is some(shown) { <b class="side-{shown.name}">{line.name}</b> } else { {line.name} }
  if not line.why_unranked.is_empty() { <small class="muted">{line.why_unranked}</small> }
}

view Reversals(line: Line) {
  match line.reversal_count {
    none => "unknown"
    some(0) => "none"
    some(count) => <details>
      <summary class="reversal">{count.with_noun("region", "regions")}</summary>
      <p>{line.reversal_names}</p>
    </details>
  }
}
