// Where the analyst names the regions, and in an extract chooses the pair and marks the totals.
import unicode
import widgets/combobox
import ../rules/bands { Side }
import ../rules/sheet { others_name }
import ../workbook

pub view RegionFields() {
  live sheet = workbook.current

  if @sheet.is_extract() {
    <div class="names">
      <RegionChoice side={:first} label="Region A"/>
      <RegionChoice side={:second} label="Region B"/>
      <NameField side={:first} label="Name of Region A" name={@sheet.first_name}/>
      <NameField side={:second} label="Name of Region B" name={@sheet.second_name}/>
    </div>
    <Totals/>
  } else {
    <div class="names">
      <NameField side={:first} label="Region A" name={@sheet.first_name}/>
      <NameField side={:second} label="Region B" name={@sheet.second_name}/>
    </div>
  }
}

view NameField(side: Side, label: Str, name: Text) {
  <label class="side-{side.name}">
    {label}
    <input
      placeholder="Name"
      autocomplete="off"
      disabled={side == :second and workbook.current.shows_others()}
      value={name}
      on.input={workbook.rename(side, value)}
    />
  </label>
}

view RegionChoice(side: Side, label: Str) {
  fn choose(region: Size?) {
    match (side, region) {
      (:first, some(index)) => workbook.choose_first(index)
      (:second, some(index)) => workbook.choose_second(:region(index))
      (_, none) => workbook.choose_second(:others)
    }
  }

  <label class="side-{side.name}">
    {label}
    <select aria-label={label} value={workbook.current.region_on(side)} on.change={choose(value)}>
      if side == :second { <option value="">{others_name}</option> }
      for index, name in workbook.region_names key index { <option value="{index}">{name}</option> }
    </select>
  </label>
}

view Totals() {
  var search = ""
  live options = List.filled_by(workbook.region_names.size, index => combobox.Option {
    value: "{index}",
    label: workbook.region_names[index],
  })

  live totals = @options.filter(option => workbook.current.regions[position_of(option)].is_total)
  live matches =
    @options.filter(option => unicode.name_key(option.label).contains(unicode.name_key(@search)))

  <div class="totals">
    <label for="totals">"Totals"</label>
    <combobox.MultiSelect
      id="totals"
      placeholder="Mark a region as a total"
      no_options="No other region has that name."
      chosen={@totals}
      options={@matches}
      on.search={@search = value}
      on.change={workbook.mark_totals(value.map(position_of))}
    />
    <small class="muted">"A total can be compared, but is never ranked or added into a sum."</small>
  </div>
}

fn position_of(option: combobox.Option) -> Size {
  Size(option.value.to_int() else panic("an option's value is its region's position"))
}
