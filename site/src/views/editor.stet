// Where the analyst names the regions, enters their figures and chooses a reference.
import icons { Icon }
import ../rules/sheet { max_rows }
import ../rules/wording { reference_hint, reference_name }
import ../workbook
import ./entry_table { EntryTable, insert_band }
import ./region_fields { RegionFields }
import ./toolbar { FileButtons, Toolbar }

pub view Editor() {
  live row_count = workbook.current.rows.size

  <section class="panel editor" aria-labelledby="editor-title">
    <header class="row">
      <h2 id="editor-title">"Your figures"</h2>
      <Toolbar/>
    </header>
    <RegionFields/>
    <EntryTable/>
    <div class="row">
      <button class="small" disabled={@row_count == max_rows} on.click={insert_band(@row_count)}>
        <Icon name={icons.plus}/>
        if @row_count == max_rows { "{max_rows} bands at most" } else { "Add a band" }
      </button>
      <small class="muted end">"You can paste cells, or an extract of many regions."</small>
    </div>
    <ReferenceField/>
    <FileButtons/>
  </section>
}

view ReferenceField() {
  <label>
    "Reference population"
    <select
      aria-label="Reference population"
      value={workbook.current.reference}
      on.change={workbook.choose(value)}
    >
      for reference in workbook.current.references() {
        <option value={reference.name}>{reference_name(workbook.current, reference)}</option>
      }
    </select>
    <small>{reference_hint(workbook.current.reference)}</small>
  </label>
}
