// The split under each reference, side by side.
import extra/data_table
import ../rules/analysis { Analysis }
import ../rules/reference_lines { Line, lines_for }
import ../workbook
import ./columns { figure }

pub view ReferenceTable(analysis: Analysis) {
  live columns = [
    data_table.column("name", "Reference", sortable: false, cell_class: "wrap"),
    figure("age_part", "Age part"),
    figure("rate_part", "Rate part"),
    data_table.column("finding", "Finding", sortable: false),
  ]
  live lines = lines_for(analysis)
  live table = data_table.table(@lines, line => line.reference.name, @columns)

  <section class="panel references" aria-labelledby="references-title">
    <header class="panel-head">
      <hgroup>
        <h2 id="references-title">"Does the reference matter?"</h2>
        <p>"The same gap, split with each reference that fits your bands. Pick one to use it."</p>
      </hgroup>
    </header>
    <data_table.Table table={@table} label="The split with each reference">
      view cell(line, field) {
        match field {
          "name" => <Choice line={line}/>
          "finding" if line.is_reversed => <strong class="reversal">{line.finding}</strong>
          else => "{@table.cell_text(line, field)}"
        }
      }
    </data_table.Table>
  </section>
}

view Choice(line: Line) {
  <label>
    <input
      type="radio"
      name="reference"
      checked={workbook.current.reference == line.reference}
      on.change={workbook.choose(line.reference)}
    />
    {line.name}
  </label>
}
