// All that an analyst has entered. Cells are kept as they were typed, so a mistake is never lost.
import json { Json }
import unicode
import ./ages { merged_label }
import ./bands { Side }
import ./notation { find_clash }
import ./numbers { add_amounts, add_counts }
import ./regions { Entry, Pair, Region, Rival, all_the_others, is_all_the_others, max_regions }

part sheet_regions

// This leaves room for five-year bands from birth to 100 and over.
pub const max_rows = 24

pub type Reference =
  | average
  | pooled
  | first
  | second
  | european
  | world
  | united_states
  | custom
  | all_regions

Reference is Json

// Whether a reference's ages come from somewhere other than the two regions.
pub table Reference.is_outside(self) -> Bool {
  :average or :pooled or :first or :second                         => false
  :european or :world or :united_states or :custom or :all_regions => true
}

// The columns, from left to right. `weight` is only used with a custom reference.
pub type Column =
  | label
  | first_people
  | first_admissions
  | second_people
  | second_admissions
  | weight

pub table people_column(side: Side) -> Column {
  :first  => :first_people
  :second => :second_people
}

pub table admissions_column(side: Side) -> Column {
  :first  => :first_admissions
  :second => :second_admissions
}

pub data Row {
  label: Text = "",
  first_people: Text = "",
  first_admissions: Text = "",
  second_people: Text = "",
  second_admissions: Text = "",
  weight: Text = "",
}

Row is Json

pub fn Row.cell(self, column: Column) -> edit Text {
  match column {
    :label => @label
    :first_people => @first_people
    :first_admissions => @first_admissions
    :second_people => @second_people
    :second_admissions => @second_admissions
    :weight => @weight
  }
}

// With three regions or more, `regions` has them all, and the two names and the rows' counts show
// the chosen pair. An ordinary sheet has no `regions`.
pub data Sheet {
  first_name: Text = "",
  second_name: Text = "",
  rows: List<Row>,
  reference: Reference = :average,
  regions: List<Region> = [],
  pair: Pair = Pair {},
}
  where 1 <= rows.size <= max_rows
    and (regions.is_empty() or are_regions_for(regions, pair, rows.size))

fn are_regions_for(regions: [Region], pair: Pair, row_count: Size) -> Bool {
  3 <= regions.size <= max_regions
    and regions.all(region => region.entries.size == row_count)
    and pair.first < regions.size
    and (if pair.second is :region(second) { second < regions.size } else { true })
}

pub Sheet is Json

// The name to show for a region, which is never blank and never the same as the other's.
pub fn Sheet.name(self, side: Side) -> Text {
  (first, second) = (@own_name(:first), @own_name(:second))
  match side {
    :first => if first == second { "{first} (A)" } else { first }
    :second => if first == second { "{second} (B)" } else { second }
  }
}

fn Sheet.own_name(self, side: Side) -> Text {
  if @region_on(side) is some(index) { return @region_name(index) }
  match side {
    :first => or_else(@first_name, "Region A")
    :second => or_else(@second_name, "Region B")
  }
}

pub fn Sheet.label(self, row: Size) -> Text {
  require row < @rows.size

  or_else(@rows[row].label, "Band {row + 1}")
}

fn or_else(typed: Str, fallback: Str) -> Text {
  trimmed = unicode.trim(typed)
  if trimmed.is_empty() { fallback } else { trimmed }
}

// The references to choose from.
pub fn Sheet.references(self) -> List<Reference> {
  Reference.all.filter(reference => reference != :all_regions or @is_extract())
}

pub fn Sheet.columns(self) -> List<Column> {
  Column.all.filter(column => column != :weight or @reference == :custom)
}

pub fn Sheet.title(self, column: Column) -> Text {
  match column {
    :label => "Age band"
    :first_people => "{@name(:first)} people"
    :first_admissions => "{@name(:first)} admissions"
    :second_people => "{@name(:second)} people"
    :second_admissions => "{@name(:second)} admissions"
    :weight => "Reference"
  }
}

// The Reference column, whether or not it's showing.
pub fn Sheet.own_reference(self) -> List<Text> { @rows.map(row => row.weight) }

// The rows with a figure in any region. The others are waiting to be filled in, and are left out.
pub fn Sheet.used_rows(self) -> List<Size> {
  claim result == @rows_with_figures()

  figures = @columns().filter(column => column != :label)
  var used = List<Size>()
  for index, row in @rows {
    if figures.any(column => not row.cell(column).is_blank())
        or @regions.any(region => not region.entries[index].is_blank()) {
      used.push(index)
    }
  }

  used
}

pub spec fn Sheet.rows_with_figures(self) -> [Int] {
  claim every row in result { 0 <= row < @rows.size }
  claim every later in 0..result.size {
    every earlier in 0..later { result[earlier] < result[later] }
  }

  range_list(0, @rows.size)
    .filter(row => has_a_figure(@rows[row], @reference) or has_an_entry(@regions, row))
}

spec fn has_a_figure(row: Row, reference: Reference) -> Bool {
  not row.first_people.is_blank()
    or not row.first_admissions.is_blank()
    or not row.second_people.is_blank()
    or not row.second_admissions.is_blank()
    or (reference == :custom and not row.weight.is_blank())
}

spec fn has_an_entry(regions: [Region], row: Int) -> Bool {
  any region in regions {
    region.entries.get(row) is some(entry)
      and not (entry.people.is_blank() and entry.admissions.is_blank())
  }
}

pub spec fn Sheet.under(self, reference: Reference) -> Sheet { Sheet { ..self, reference } }

pub fn Sheet.set_cell(edit self, row: Size, column: Column, text: Str) {
  claim @shows_its_pair()
  claim if old @shows_its_pair() {
    every other: Column {
      @is_summed(other)
        or @rows[row].cell(other)
          == if other == column { text } else { (old @rows)[row].cell(other) }
    }
  }

  // Only that band can change, and only in a region that's shown.
  claim if old @shows_its_pair() {
    @regions.size == old @regions.size and every i, region in @regions {
      every band, entry in region.entries {
        (band == row and @pair.has(i)) or entry == (old @regions)[i].entries[band]
      }
    }
  }

  @rows[row].cell(column) = text
  @keep_pair()
}

pub fn Sheet.rename(edit self, side: Side, name: Str) {
  claim @shows_its_pair()
  claim if old @shows_its_pair() {
    @regions.size == old @regions.size
      and every i, region in @regions { region.entries == (old @regions)[i].entries }
  }

  match side {
    :first => @first_name = name
    :second => @second_name = name
  }

  @keep_pair()
}

pub fn Sheet.insert_row(edit self, row: Size) {
  claim identical(self, old self)
    or (@rows.without(row) == old @rows
      and @regions.size == old @regions.size
      and every i, region in @regions {
        region.entries[row] == Entry {} and region.entries.without(row) == (old @regions)[i].entries
      })

  if @rows.size == max_rows { return }
  var rows = @rows, regions = @regions
  rows.insert(row, Row {})
  for edit region in regions { region.entries.insert(row, Entry {}) }
  self = Sheet { ..self, rows, regions }
}

pub fn Sheet.remove_row(edit self, row: Size) {
  claim if old @rows.size > 1 {
    @rows == (old @rows).without(row)
      and @regions.size == old @regions.size
      and every i, region in @regions { region.entries == (old @regions)[i].entries.without(row) }
  }

  if @rows.size == 1 { return }
  var rows = @rows, regions = @regions
  _ = rows.remove(row)
  for edit region in regions { _ = region.entries.remove(row) }
  self = Sheet { ..self, rows, regions }
}

// Rows can only be merged once every region's counts are there, since a blank isn't a zero.
pub fn Sheet.can_merge(self, upper: Int) -> Bool {
  @merged_counts(upper) is not none and @merged_entries(upper) is not none
}

// Makes one band of a row and the row below it.
pub fn Sheet.merge(edit self, upper: Int) {
  claim @rows.size == old @rows.size - if old @can_merge(upper) { 1 } else { 0 }

  // Either nothing changes, or each region's two entries become its own sum of them.
  claim identical(self, old self)
    or (@shows_its_pair() and @regions.size == old @regions.size and every i, region in @regions {
      before = (old @regions)[i].entries
      before[upper].merged_with(before[upper + 1]) is some(sum)
        and region.entries == before.with_item_at(upper, sum).without(upper + 1)
    })

  merged = @merged_counts(upper) else return
  entries = @merged_entries(upper) else return
  @rows[upper] = Row { ..merged, weight: @merged_weight(upper) }
  @regions = List.filled_by(@regions.size, index => {
    var region = @regions[index]
    region.entries[upper] = entries[index]
    region
  })

  @remove_row(upper + 1)
  @show_pair()
}

fn Sheet.merged_entries(self, index: Int) -> List<Entry>? {
  claim if result is some(merged) {
    merged.size == @regions.size and every i, region in @regions {
      region.entries[index].merged_with(region.entries[index + 1]) == merged[i]
    }
  }

  var merged = List<Entry>()
  for region in @regions {
    merged.push(try region.entries[index].merged_with(region.entries[index + 1]))
  }

  merged
}

fn Sheet.merged_counts(self, index: Int) -> Row? {
  (upper, lower) = (try @rows.get(index), try @rows.get(index + 1))
  label = merged_label(upper.label, lower.label)

  // An extract's counts are merged in its regions.
  if @is_extract() { return Row { label } }
  Row {
    label,
    first_people: try add_counts(upper.first_people, lower.first_people),
    first_admissions: try add_counts(upper.first_admissions, lower.first_admissions),
    second_people: try add_counts(upper.second_people, lower.second_people),
    second_admissions: try add_counts(upper.second_admissions, lower.second_admissions),
  }
}

// Figures that can't be added are left as a sum for the analyst to finish. So are any in a
// reference that clashes, since adding them could hide the clash.
fn Sheet.merged_weight(self, index: Int) -> Text {
  (upper, lower) = (@rows[index].weight, @rows[index + 1].weight)
  if upper.is_blank() and lower.is_blank() { return "" }
  if find_clash(@own_reference()) is none and add_amounts(upper, lower) is some(sum) { return sum }
  "{or_else(upper, "?")} + {or_else(lower, "?")}"
}
