// Reads and writes an extract: a table with a line for each region and band.
import csv
import unicode
import ./ages { AgeRange, read_ages }
import ./lines { Split, check_quotes, one_line, split_csv }
import ./refusals { Refusal }
import ./regions { Entry, Region, max_regions }
import ./sheet { Row, Sheet, max_rows }
import ./totals { find_totals }

// A split by sex or year puts every other line at fault, so only the first few are named.
const max_faults = 5

// A download adds the last four. Its tags tell apart names and labels that are blank or repeated.
table Field  | heading: Str {
  region     | "Region"
  band       | "Age band"
  people     | "People"
  admissions | "Admissions"
  mark       | "Marked as a total"
  weight     | "Your own reference"
  region_tag | "Unnamed or repeated region"
  band_tag   | "Unnamed or repeated band"
}

const essentials: List<Field> = [:region, :band, :people, :admissions]

pub fn write_extract(sheet: Sheet) -> Text {
  region_tags = tags_for(:region, sheet.regions.map(region => region.name))
  band_tags = tags_for(:band, sheet.rows.map(row => row.label))
  var lines = List<List<Text>>()
  for index, region in sheet.regions {
    for row, entry in region.entries {
      lines.push(Field.all.map(field => match field {
        :region => region.name
        :band => sheet.rows[row].label
        :people => entry.people
        :admissions => entry.admissions
        :mark => Text(if region.is_total { "yes" } else { "no" })
        :weight => sheet.rows[row].weight
        :region_tag => region_tags[index]
        :band_tag => band_tags[row]
      }))
    }
  }

  fields = Field.all.filter(
    field => essentials.has(field) or lines.any(cells => not cells[Int(field)].is_blank())
  )

  // Without `:words`, a spreadsheet would turn the label 5-9 into a date.
  var writer = csv.Writer.for_people(',', columns: [:words, :words])
  writer.write_row(fields.map(field => Text(field.heading)))
  for cells in lines { writer.write_row(fields.map(field => cells[Int(field)])) }
  writer.take_text()
}

fn tags_for(field: Field, names: [Text]) -> List<Text> {
  keys = names.map(name => key_of(field, one_line(name), ""))
  List.filled_by(keys.size, i => if keys[i] == Key {} or keys[..i].has(keys[i]) {
    "{i + 1}"
  } else {
    ""
  })
}

// Returns none if no line of the CSV text has an extract's headings.
pub fn read_extract(text: Str) -> Sheet? {
  Split { lines, separator, is_complete } = split_csv(text)
  if not lines.any(cells => has_headings(cells)) { return none }
  check_quotes(lines, separator) catch run_on { fail Refusal.bad_extract([run_on.message()]) }
  if not is_complete {
    fail Refusal.bad_extract(["Line {lines.size + 1} isn’t CSV. Check its quotation marks."])
  }

  extract_from(lines)
}

// Lines are numbered as a spreadsheet has them, so any blank ones have to be there too.
pub fn extract_from(lines: [List<Text>]) -> Sheet? {
  top = try lines.find_where(cells => has_headings(cells))
  columns = read_headings(lines[top])
  var found = Found {}, faults = List<Text>()
  for index, cells in lines {
    if index == top or cells.all(cell => cell.is_blank()) { continue }
    fault = found.add(index + 1, cells, columns) else continue
    if faults.size == max_faults { fail Refusal.bad_extract(faults + ["There are more."]) }
    faults.push(fault)
  }

  if not faults.is_empty() { fail Refusal.bad_extract(faults) }
  if found.regions.size < 2 { fail Refusal.bad_extract(["It needs at least two regions."]) }

  found.sheet()
}

fn field_headed(heading: Str) -> Field? {
  match unicode.trim(one_line(heading)).lower_ascii() {
    "area" => Field.region
    "age" | "age group" => Field.band
    "population" => Field.people
    words => Field.all.first_where(field => field.heading.equals_no_case_ascii(words))
  }
}

fn has_headings(cells: [Text]) -> Bool {
  essentials.all(field => cells.any(cell => field_headed(cell) == field))
}

// What each column holds. Of "People" and "Population", either could be the wrong one.
fn read_headings(headings: [Text]) -> List<Field?> {
  columns = headings.map(heading => field_headed(heading))
  for index, field in columns {
    if field is not none and columns[..index].find(field) is some(earlier) {
      both = "“{one_line(headings[earlier])}” and “{one_line(headings[index])}”"
      fail Refusal.bad_extract(["The columns {both} have the same job. Remove or rename one."])
    }
  }

  columns
}

fn text_in(cells: [Text], columns: [Field?], field: Field) -> Text {
  column = columns.find(field) else return ""
  one_line(cells.get(column) else "")
}

// Two names with the same key are one region, and two labels are one band.
data Key { ages: AgeRange? = none, words: Text = "", tag: Text = "" }

fn key_of(field: Field, name: Str, tag: Str) -> Key {
  if field == :band and read_ages(name) is some(ages) { return Key { ages, tag } }
  Key { words: unicode.name_key(name), tag }
}

// `detail` is a region's mark or a band's reference figure, as the line `detail_line` first gave
// it.
data Named { identity: Key, name: Text, detail: Text = "", detail_line: Int = 0 }

// Returns false if an earlier line gave another detail.
fn Named.take_detail(edit self, detail: Str, number: Int) -> Bool {
  if @detail.is_empty() { (@detail, @detail_line) = (detail, number) }
  detail.is_empty() or detail == @detail
}

// Returns the position of a name's first appearance.
fn place(edit seen: List<Named>, identity: Key, name: Str) -> Size {
  if seen.find_where(other => other.identity == identity) is some(index) { return index }
  seen.push(Named { identity, name })
  seen.size - 1
}

data Line { number: Int, entry: Entry }

// What has been read so far. The lines are kept by their region and band.
data Found {
  regions: List<Named> = [],
  bands: List<Named> = [],
  lines: Map<(Size, Size), Line> = Map(),
}

// Returns what's wrong with the line, if anything is.
fn Found.add(edit self, number: Int, cells: [Text], columns: [Field?]) -> Text? {
  // Even a blank cell too many may have been pushed there, by the comma in an unquoted 1,050.
  if cells.size > columns.size {
    return "Line {number} has more cells than there are headings."
  }

  (name, label) = (text_in(cells, columns, :region), text_in(cells, columns, :band))
  region_key = key_of(:region, name, text_in(cells, columns, :region_tag))
  band_key = key_of(:band, label, text_in(cells, columns, :band_tag))
  if region_key == Key {} { return "Line {number} has no region." }
  if band_key == Key {} { return "Line {number} has no age band." }

  region = place(edit @regions, region_key, name)
  band = place(edit @bands, band_key, label)
  if region >= max_regions {
    fail Refusal.bad_extract(["It has more than {max_regions} regions."])
  }

  if band >= max_rows {
    fail Refusal.bad_extract(["It has more than {max_rows} bands."])
  }

  if @lines.get((region, band)) is some(earlier) {
    return "Lines {earlier.number} and {number} are both for {@regions[region].name}, {@bands[band].name}."
  }

  entry = Entry {
    people: text_in(cells, columns, :people),
    admissions: text_in(cells, columns, :admissions),
  }

  @lines[(region, band)] = Line { number, entry }

  mark = text_in(cells, columns, :mark).lower_ascii()
  if mark is not "yes" | "no" | "" {
    return "Line {number} needs yes or no under “{Field.mark.heading}”."
  }

  if not @regions[region].take_detail(mark, number) {
    return "Lines {@regions[region].detail_line} and {number} differ on whether {name} is a total."
  }

  if not @bands[band].take_detail(text_in(cells, columns, :weight), number) {
    return "Lines {@bands[band].detail_line} and {number} differ on your own reference for {label}."
  }

  none
}

fn Found.sheet(self) -> Sheet {
  var regions = List.filled_by(@regions.size, region => Region {
    name: @regions[region].name,
    entries: List.filled_by(@bands.size, band => @lines.get((region, band))?.entry else Entry {}),
  })

  rows = @bands.map(band => Row { label: band.name, weight: band.detail })
  if regions is [first, second] {
    return Sheet {
      first_name: first.name,
      second_name: second.name,
      rows: List.filled_by(
        rows.size,
        i => rows[i].with_entries(first.entries[i], second.entries[i]),
      ),
    }
  }

  for index, is_total in find_totals(regions) {
    mark = @regions[index].detail
    regions[index].is_total = if mark.is_empty() { is_total } else { mark == "yes" }
  }

  var sheet = Sheet { rows, regions, reference: :all_regions }
  sheet.show_pair()
  sheet
}
