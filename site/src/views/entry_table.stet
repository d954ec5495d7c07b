// The table of age bands, with a field in each cell.
import fields
import icons { Icon }
import extra/data_table
import widgets/menus
import ../rules/sheet { Column, max_rows }
import ../workbook
import ./transfer { paste_cells }

data Line { index: Size }
pub Line is fields.Fields

pub view EntryTable() {
  live lines = List.filled_by(workbook.current.rows.size, index => Line { index })
  live columns = workbook.current.columns()
    .map(column => data_table.column(column.name, workbook.current.title(column), has_data: false))
  live table = data_table.table(
    @lines,
    line => "{line.index}",
    @columns + [data_table.actions_column("Actions")],
  )

  <data_table.Table table={@table} label="People and admissions" cards={false} class="entries">
    view header(_, column) { <Heading column={Column.from_name(column.field)}/> }
    view cell(line, field) {
      if Column.from_name(field) is some(column) {
        <Cell row={line.index} column={column}/>
      } else {
        <RowMenu row={line.index}/>
      }
    }
  </data_table.Table>
}

view Heading(column: Column?) {
  live (first, second) = (workbook.current.name(:first), workbook.current.name(:second))

  <th scope="col">
    match column {
      some(:label) => "Ages"
      some(:first_people) => { <b class="side-first">{@first}</b> "People" }
      some(:first_admissions) => { <span class="sr-only">"{@first} "</span> "Admissions" }
      some(:second_people) => { <b class="side-second">{@second}</b> "People" }
      some(:second_admissions) => { <span class="sr-only">"{@second} "</span> "Admissions" }
      some(:weight) => "Reference"
      none => <span class="sr-only">"Actions"</span>
    }
  </th>
}

view Cell(row: Size, column: Column) {
  live fault = workbook.bad_cells.first_where(bad => bad.row == row and bad.column == column)?.fault

  entries = workbook.current.rows.get(row) else return

  <input
    id="cell-{row}-{column.name}"
    aria-label="{workbook.current.title(column)}, {workbook.current.label(row)}"
    aria-invalid={@fault is not none and @fault != :blank}
    class.count={column != :label}
    class.missing={@fault == :blank}
    inputmode={if column == :label { "text" } else { "decimal" }}
    autocomplete="off"
    readonly={workbook.current.is_summed(column)}
    value={entries.cell(column)}
    on.input={workbook.set_cell(row, column, value)}
    on.paste={paste_cells(event, row, column)}
    on.keydown.enter={focus_cell(row + 1, column)}
    on.keydown.down.prevent={focus_cell(row + 1, column)}
    on.keydown.up.prevent={focus_cell(row - 1, column)}
  />
}

view RowMenu(row: Size) {
  live sheet = workbook.current

  if row >= @sheet.rows.size { return }
  <menus.Menu class="ghost icon small" aria-label="Change band {@sheet.label(row)}">
    view label() { <Icon name={icons.ellipsis_vertical}/> }
    <menus.MenuItem disabled={@sheet.rows.size == max_rows} on.click={insert_band(row)}>
      "Insert a band above"
    </menus.MenuItem>
    <menus.MenuItem disabled={not workbook.can_merge(row - 1)} on.click={workbook.merge(row - 1)}>
      "Merge with the band above"
    </menus.MenuItem>
    <menus.MenuItem disabled={not workbook.can_merge(row)} on.click={workbook.merge(row)}>
      "Merge with the band below"
    </menus.MenuItem>
    <menus.MenuItem disabled={@sheet.rows.size == 1} on.click={workbook.remove_row(row)}>
      "Remove"
    </menus.MenuItem>
  </menus.Menu>
}

pub fn insert_band(row: Size) {
  workbook.insert_row(row)
  focus_cell(row, :label)
}

fn focus_cell(row: Int, column: Column) {
  if 0 <= row < workbook.current.rows.size { Window.focus("cell-{row}-{column.name}") }
}
