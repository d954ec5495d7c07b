// All that's done with an ordinary table's headings. An extract's are read in extract.stet.
//
// `find_headings` alone decides which line is the headings. That line is dropped, and may name the
// regions, so the choice is strict: a band that was mistaken for it would be lost. The two checks
// and `has_reference_heading` drop nothing, so they look in other lines too.
import unicode
import ./ages { read_ages }
import ./bands { Side }
import ./cells { cell_over, count_columns, counts_in, has_sixth_column, whole_row_size }
import ./lines { one_line }
import ./numbers { read_amount, read_count }
import ./refusals { Refusal }
import ./regions { Quantity }
import ./sheet { Column, Sheet, admissions_column, people_column }

// A block of cells whose first column falls on `left`. `lines` has any headings and then the rows,
// and `written` has every line as it came, even a title.
pub data Table { left: Column, written: [List<Text>], lines: List<List<Text>>, has_headings: Bool }

pub fn Table.rows(self) -> [List<Text>] {
  @lines[if @has_headings { 1 } else { 0 }..]
}

pub fn without_headings(left: Column, written: [List<Text>]) -> Table {
  Table { left, written, lines: written, has_headings: false }
}

// Which line is the headings.

// Of the lines above the headings, only a band is kept.
pub fn find_headings(sheet: Sheet, left: Column, written: [List<Text>]) -> Table {
  at = line_of_headings(sheet, left, written) else return without_headings(left, written)
  above = written[..at].filter(cells => is_band(left, cells))
  Table { left, written, lines: written[at..=at] + above + written[at + 1..], has_headings: true }
}

// Headings that name both regions can't be mistaken, wherever they are. Any others have to come
// before the first band, since a band may say "no people".
fn line_of_headings(sheet: Sheet, left: Column, block: [List<Text>]) -> Size? {
  if block.find_where(cells => names_both(left, cells)) is some(at) { return at }
  above = block[..block.find_where(cells => is_band(left, cells)) else block.size]
  if above.find_last_where(cells => names_either(sheet, left, cells)) is some(at) { return at }
  if is_all_words(try above.first()) { 0 } else { none }
}

fn is_band(left: Column, cells: [Text]) -> Bool {
  counts_in(left, cells).any(text => read_amount(text) is not none)
    or (left == :label and cells.first() is some(label) and read_ages(label) is not none)
}

fn names_both(left: Column, cells: [Text]) -> Bool {
  names_given(left, cells).all(name => is_name(name)) and not is_band(left, cells)
}

// A title, such as "Mid-year population", has blanks beside it.
fn names_either(sheet: Sheet, left: Column, cells: [Text]) -> Bool {
  headings = counts_in(left, cells)
  not headings.any(heading => heading.is_blank())
    and (names_given(left, cells).any(name => is_name(name))
      or headings.any(heading => has_region(sheet, named_by(heading))))
}

// "7,000 people" is more likely to be a mistyped count than a heading.
fn is_name(name: Str) -> Bool { not name.is_empty() and read_amount(name) is none }

// Headings that name nobody, such as "Age, Pop, Adm, Pop, Adm", are only known by having no
// figures.
fn is_all_words(cells: [Text]) -> Bool {
  cells.size >= whole_row_size
    and read_ages(cells[0]) is none
    and cells[1] != cells[2]
    and cells[1..].all(text => has_words(text))
}

// A mistyped figure, such as "1.2k" or "n/a", may have a letter or two.
fn has_words(text: Str) -> Bool { text.char_list().count(unicode.is_letter) > 2 }

// What the headings call the regions.

// Takes any names that the headings give, so long as they reach across both regions.
pub fn Table.name_regions(self, edit sheet: Sheet) {
  require @has_headings

  if counts_in(@left, @lines[0]).size < count_columns.size { return }
  for index, name in names_given(@left, @lines[0]) {
    if not name.is_empty() { sheet.rename(Side.all[index], name) }
  }
}

// The name over each region's people, or a blank. Words over both, such as "Number of", aren't one.
fn names_given(left: Column, headings: [Text]) -> List<Text> {
  names = Side.all.map(
    side => name_before(
      ["people", "population"],
      cell_over(people_column(side), left, headings) else "",
    )
  )
  if names[0] == names[1] { ["", ""] } else { names }
}

fn named_by(heading: Str) -> Text { name_before(["people", "population", "admissions"], heading) }

// "North People" gives "North". A bare "People", "Townspeople" and "People in North" give no name.
fn name_before(words: [Str], heading: Str) -> Text {
  line = unicode.trim(one_line(heading))
  word = words.first_where(ending => line.lower_ascii().ends_with(ending)) else return ""
  start = line[..line.size - word.size]
  name = unicode.trim(start)
  if name == start { "" } else { name }
}

// Refuses a table if any cell names one of the sheet's regions, as it was or as it would be, and
// falls on another's column.
pub fn Table.check_names(self, before: Sheet, after: Sheet) {
  for cells in @written {
    for side in Side.all {
      for column in [people_column(side), admissions_column(side)] {
        heading = cell_over(column, @left, cells) else continue
        name = named_by(heading)
        if (has_region(before, name) or has_region(after, name))
            and not is_among(name, names_on(after, side)) {
          fail Refusal.crossed_heading(one_line(heading), after.name(side))
        }
      }
    }
  }
}

fn has_region(sheet: Sheet, name: Str) -> Bool {
  not name.is_empty()
    and (Side.all.any(side => is_among(name, names_on(sheet, side)))
      or is_among(name, sheet.regions.map(region => region.name) + sheet.region_names()))
}

// A blank or a repeated name isn't shown as it was typed, and a heading could have either.
fn names_on(sheet: Sheet, side: Side) -> List<Text> {
  [if side == :first { sheet.first_name } else { sheet.second_name }, sheet.name(side)]
}

fn is_among(name: Str, names: [Text]) -> Bool {
  key = unicode.name_key(name)
  names.any(other => unicode.name_key(other) == key)
}

// What the headings say that each column holds.

// Refuses a table that would be read against its headings. They may cover just a few columns, or
// take more than one line, so this looks in the first line and in any other that has no count.
pub fn Table.check_columns(self) {
  for down, cells in @lines {
    if down > 0 and cells.any(text => read_count(text) is not none) { continue }
    for across, text in cells {
      falls_on = quantity_in(Column.all.get(Int(@left) + across)) else continue
      if quantity_named_by(text) is some(named) and named != falls_on {
        fail Refusal.misplaced_heading(one_line(text), falls_on)
      }
    }
  }

  if @left == :label
      and heading_over_sixth_column(@lines) is some(heading)
      and not says_reference(heading) {
    fail Refusal.not_a_reference(heading)
  }
}

fn quantity_in(column: Column?) -> Quantity? {
  match try column {
    :first_people | :second_people => :people
    :first_admissions | :second_admissions => :admissions
    :label | :weight => none
  }
}

// A heading that says both, such as "Population at risk of admission", could be either.
fn quantity_named_by(heading: Str) -> Quantity? {
  words = heading.lower_ascii()
  match (words.contains("people") or words.contains("population"), words.contains("admission")) {
    (true, false) => :people
    (false, true) => :admissions
    else => none
  }
}

// Whether any line says "Reference" over that column.
pub fn Table.has_reference_heading(self) -> Bool {
  @lines.any(cells => cell_over(:weight, @left, cells) is some(text) and says_reference(text))
}

fn says_reference(heading: Str) -> Bool {
  unicode.trim(heading).lower_ascii().starts_with("reference")
}

// This is none if there's no sixth column or no headings, and blank if they leave that column out.
fn heading_over_sixth_column(block: [List<Text>]) -> Text? {
  if not has_sixth_column(block) { return none }
  top = block[0]
  headings = if top.size >= whole_row_size and is_all_words(top[..whole_row_size]) {
    top
  } else {
    try block.first_where(could_head_sixth_column)
  }

  unicode.trim(one_line(cell_over(:weight, :label, headings) else ""))
}

// Such a line has no ages or figures. A band that has "n/a" all the way across isn't one.
fn could_head_sixth_column(cells: List<Text>) -> Bool {
  cell_over(:weight, :label, cells) is some(heading)
    and not heading.is_blank()
    and cell_over(:second_admissions, :label, cells) != heading
    and read_ages(cells[0]) is none
    and cells[1..].all(text => read_amount(text) is none)
}
