// Finds the headings that name regions, and keeps each region's counts under its own name.
import unicode
import ./ages { read_ages }
import ./bands { Side }
import ./cells { cell_over, count_columns, counts_in }
import ./lines { one_line }
import ./numbers { read_amount }
import ./placing { check_headings, heads_reference, is_heading, is_table, place_in_sheet }
import ./refusals { Refusal }
import ./sheet { Column, Sheet, admissions_column, people_column }

pub data Pasted { sheet: Sheet, row_count: Size }

// Pastes a block as it was copied, with any title and headings.
pub fn paste_copied(sheet: Sheet, top: Size, left: Column, copied: [List<Text>]) -> Pasted {
  require top < sheet.rows.size

  from_headings = headings_first(sheet, left, copied) else []

  // With nothing under them, headings are pasted like any other text.
  has_headings = from_headings.size > 1
  lines = if has_headings { from_headings[..] } else { copied }
  rows = if has_headings { lines[1..] } else { lines }
  check_headings(left, lines)
  var pasted = place_in_sheet(sheet, top, left, rows, has_reference: heads_reference(left, lines))

  // Any figures that are kept still belong to the regions that they were entered for.
  if has_headings and replaces_every_figure(sheet, top, left, rows) {
    name_regions(edit pasted, left, lines[0])
  }

  check_names(sheet, pasted, left, copied)
  Pasted { sheet: pasted, row_count: rows.size }
}

fn replaces_every_figure(sheet: Sheet, top: Size, left: Column, block: [List<Text>]) -> Bool {
  if is_table(top, left, block) { return true }
  if sheet.is_extract() { return false }
  for index, row in sheet.rows {
    cells = block.get(index - top) else []
    for column in count_columns {
      if cell_over(column, left, cells) is none and not row.cell(column).is_blank() { return false }
    }
  }

  true
}

// Returns a block's headings and then its rows, or none if it has no headings. Of the lines above
// them, only a band is kept.
pub fn headings_first(sheet: Sheet, left: Column, block: [List<Text>]) -> List<List<Text>>? {
  at = try find_headings(sheet, left, block)
  block[at..=at] + block[..at].filter(cells => is_band(left, cells)) + block[at + 1..]
}

// Headings that name both regions can't be mistaken, wherever they are. Any others have to come
// before the first band, since a band may say "no people".
fn find_headings(sheet: Sheet, left: Column, block: [List<Text>]) -> Size? {
  if block.find_where(cells => names_both(left, cells)) is some(at) { return at }
  above = block[..block.find_where(cells => is_band(left, cells)) else block.size]
  if above.find_last_where(cells => names_either(sheet, left, cells)) is some(at) { return at }
  if is_heading(try above.first()) { 0 } else { none }
}

fn is_band(left: Column, cells: [Text]) -> Bool {
  counts_in(left, cells).any(text => read_amount(text) is not none)
    or (left == :label and cells.first() is some(label) and read_ages(label) is not none)
}

fn names_both(left: Column, cells: [Text]) -> Bool {
  names_given(left, cells).all(name => is_name(name)) and not is_band(left, cells)
}

// A title, such as "Mid-year population", has blanks beside it.
fn names_either(sheet: Sheet, left: Column, cells: [Text]) -> Bool {
  headings = counts_in(left, cells)
  not headings.any(heading => heading.is_blank())
    and (names_given(left, cells).any(name => is_name(name))
      or headings.any(heading => has_region(sheet, named_by(heading))))
}

// "7,000 people" is more likely to be a mistyped count than a heading.
fn is_name(name: Str) -> Bool { not name.is_empty() and read_amount(name) is none }

// Takes any names that the headings give, so long as they reach across both regions.
pub fn name_regions(edit sheet: Sheet, left: Column, headings: [Text]) {
  if counts_in(left, headings).size < count_columns.size { return }
  for index, name in names_given(left, headings) {
    if not name.is_empty() { sheet.rename(Side.all[index], name) }
  }
}

// The name over each region's people, or a blank. Words over both, such as "Number of", aren't one.
fn names_given(left: Column, headings: [Text]) -> List<Text> {
  names = Side.all.map(
    side => name_before(
      ["people", "population"],
      cell_over(people_column(side), left, headings) else "",
    )
  )
  if names[0] == names[1] { ["", ""] } else { names }
}

fn named_by(heading: Str) -> Text { name_before(["people", "population", "admissions"], heading) }

// "North People" gives "North". A bare "People", "Townspeople" and "People in North" give no name.
fn name_before(words: [Str], heading: Str) -> Text {
  line = unicode.trim(one_line(heading))
  word = words.first_where(ending => line.lower_ascii().ends_with(ending)) else return ""
  start = line[..line.size - word.size]
  name = unicode.trim(start)
  if name == start { "" } else { name }
}

// Refuses a block if any cell names one of the sheet's regions, as it was or as it would be, and
// falls on another's column.
pub fn check_names(before: Sheet, after: Sheet, left: Column, block: [List<Text>]) {
  for cells in block {
    for side in Side.all {
      for column in [people_column(side), admissions_column(side)] {
        heading = cell_over(column, left, cells) else continue
        name = named_by(heading)
        if (has_region(before, name) or has_region(after, name))
            and not is_among(name, names_on(after, side)) {
          fail Refusal.crossed_heading(one_line(heading), after.name(side))
        }
      }
    }
  }
}

fn has_region(sheet: Sheet, name: Str) -> Bool {
  not name.is_empty()
    and (Side.all.any(side => is_among(name, names_on(sheet, side)))
      or is_among(name, sheet.regions.map(region => region.name) + sheet.region_names()))
}

// A blank or a repeated name isn't shown as it was typed, and a heading could have either.
fn names_on(sheet: Sheet, side: Side) -> List<Text> {
  [if side == :first { sheet.first_name } else { sheet.second_name }, sheet.name(side)]
}

fn is_among(name: Str, names: [Text]) -> Bool {
  key = unicode.name_key(name)
  names.any(other => unicode.name_key(other) == key)
}
