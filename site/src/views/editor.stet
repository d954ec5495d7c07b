// Where the analyst names the regions, enters their figures and chooses a reference.
import icons { Icon }
import ../rules/bands { Side }
import ../rules/sheet { max_rows }
import ../rules/wording { reference_hint, reference_name }
import ../workbook
import ./entry_table { EntryTable, insert_band }
import ./toolbar { FileButtons, Toolbar }

pub view Editor() {
  live row_count = workbook.current.rows.size

  <section class="panel editor" aria-labelledby="editor-title">
    <header class="row">
      <h2 id="editor-title">"Your figures"</h2>
      <Toolbar/>
    </header>
    <div class="names">
      <NameField side={:first} label="Region A" name={workbook.current.first_name}/>
      <NameField side={:second} label="Region B" name={workbook.current.second_name}/>
    </div>
    <EntryTable/>
    <div class="row">
      <button class="small" disabled={@row_count == max_rows} on.click={insert_band(@row_count)}>
        <Icon name={icons.plus}/>
        if @row_count == max_rows { "{max_rows} bands at most" } else { "Add a band" }
      </button>
      <small class="muted end">"You can paste cells from a spreadsheet."</small>
    </div>
    <ReferenceField/>
    <FileButtons/>
  </section>
}

view NameField(side: Side, label: Str, name: Text) {
  <label class="side-{side.name}">
    {label}
    <input
      placeholder="Name"
      autocomplete="off"
      value={name}
      on.input={workbook.rename(side, value)}
    />
  </label>
}

view ReferenceField() {
  <label>
    "Reference population"
    <select
      aria-label="Reference population"
      value={workbook.current.reference}
      on.change={workbook.choose(value)}
    >
      for reference in workbook.current.references() {
        <option value={reference.name}>{reference_name(workbook.current, reference)}</option>
      }
    </select>
    <small>{reference_hint(workbook.current.reference)}</small>
  </label>
}
