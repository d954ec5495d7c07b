// How a sheet with many regions shows two of them.
part of sheet

pub const others_name = "All the others"

pub fn Sheet.is_extract(self) -> Bool { not @regions.is_empty() }

// This is none in an ordinary sheet, and for all the others.
pub fn Sheet.region_on(self, side: Side) -> Size? {
  if not @is_extract() { return none }
  if side == :first { return @pair.first }
  if @pair.second is :region(index) { index } else { none }
}

pub fn Sheet.shows_others(self) -> Bool { @is_extract() and @pair.second == :others }

// Whether a column holds a sum, which can't be edited.
pub fn Sheet.is_summed(self, column: Column) -> Bool {
  @shows_others() and column is :second_people | :second_admissions
}

// The name to show for one of an extract's regions. A blank or a repeated one gets its number.
pub fn Sheet.region_name(self, index: Size) -> Text {
  name = unicode.trim(@regions[index].name)
  if name.is_empty() { return "Region {index + 1}" }
  is_repeated = @regions.count(region => unicode.trim(region.name) == name) > 1
  if is_repeated { "{name} ({index + 1})" } else { name }
}

pub fn Sheet.region_names(self) -> List<Text> {
  List.filled_by(@regions.size, index => @region_name(index))
}

// Choosing the region that's on the other side swaps the two.
pub fn Sheet.choose_first(edit self, first: Size) {
  claim @shows_its_pair() and @regions == old @regions and @pair.first == first

  second = if @pair.second == :region(first) { Rival.region(@pair.first) } else { @pair.second }
  @pair = Pair { first, second }
  @show_pair()
}

// All the others can't be Region A, so there the swap gives it the first of them.
pub fn Sheet.choose_second(edit self, second: Rival) {
  claim @shows_its_pair() and @regions == old @regions and @pair.second == second

  first = match @pair.second {
    _ if second != :region(@pair.first) => @pair.first
    :region(index) => index
    :others => if @pair.first == 0 { 1 } else { 0 }
  }

  @pair = Pair { first, second }
  @show_pair()
}

pub fn Sheet.mark_total(edit self, index: Size, is_total: Bool) {
  claim @shows_its_pair()
  claim @regions == (old @regions).with_item_at(index, Region { ..(old @regions)[index], is_total })

  @regions[index].is_total = is_total
  @show_pair()
}

// The two regions that are shown, as an ordinary sheet.
pub fn Sheet.pair_alone(self) -> Sheet {
  reference = if @reference == :all_regions { Reference.pooled } else { @reference }
  Sheet { first_name: @first_name, second_name: @second_name, rows: @rows, reference }
}

// How many of an extract's regions are neither Region A nor Region B by themselves.
pub fn Sheet.other_count(self) -> Int {
  @regions.size - Side.all.count(side => @region_on(side) is not none)
}

pub fn Row.entry(self, side: Side) -> Entry {
  Entry { people: @cell(people_column(side)), admissions: @cell(admissions_column(side)) }
}

pub fn Row.with_entries(self, first: Entry, second: Entry) -> Row {
  Row {
    ..self,
    first_people: first.people,
    first_admissions: first.admissions,
    second_people: second.people,
    second_admissions: second.admissions,
  }
}

// Fills in the two names and the rows' counts from the chosen regions.
pub fn Sheet.show_pair(edit self) {
  claim @shows_its_pair() and @regions == old @regions and @pair == old @pair
  claim @has_bands_of(old self)

  if not @is_extract() { return }
  first = @regions[@pair.first]
  rows = List.filled_by(@rows.size, row => {
    second = match @pair.second {
      :region(index) => @regions[index].entries[row]
      :others => all_the_others(@regions, @pair.first, row)
    }

    @rows[row].with_entries(first.entries[row], second)
  })

  second_name: Text = if @pair.second is :region(index) {
    @regions[index].name
  } else {
    others_name
  }

  self = Sheet { ..self, first_name: first.name, second_name, rows }
}

// Gives the shown regions whatever has been typed or pasted for them.
pub fn Sheet.keep_pair(edit self) {
  claim @shows_its_pair() and @pair == old @pair and @has_bands_of(old self)
  claim @regions.size == old @regions.size
  claim every i, region in @regions { is_kept(region, i, old self) }

  if not @is_extract() { return }
  @regions[@pair.first] = @typed_region(:first, @pair.first)
  if @pair.second is :region(index) { @regions[index] = @typed_region(:second, index) }
  @show_pair()
}

fn Sheet.typed_region(self, side: Side, index: Size) -> Region {
  name = if side == :first { @first_name } else { @second_name }
  Region { ..@regions[index], name, entries: @rows.map(row => row.entry(side)) }
}

// The definitions below are for claims.

// Each count in the rows is the chosen region's for that band, or the sum of all the others'.
pub spec fn Sheet.shows_its_pair(self) -> Bool {
  @regions.is_empty() or every band, row in @rows {
    first = Entry { people: row.first_people, admissions: row.first_admissions }
    second = Entry { people: row.second_people, admissions: row.second_admissions }
    first == @regions[@pair.first].entries[band] and match @pair.second {
      :region(index) => second == @regions[index].entries[band]
      :others => is_all_the_others(second, @regions, @pair.first, band)
    }
  }
}

pub spec fn Sheet.has_bands_of(self, other: Sheet) -> Bool {
  @rows.size == other.rows.size and every band, row in @rows {
    row.label == other.rows[band].label and row.weight == other.rows[band].weight
  }
}

// A region that was shown has the counts in its own two columns. Any other is as it was.
spec fn is_kept(region: Region, index: Int, before: Sheet) -> Bool {
  require 0 <= index < before.regions.size

  if not before.pair.has(index) { return region == before.regions[index] }
  side = if index == before.pair.first { Side.first } else { Side.second }
  region.is_total == before.regions[index].is_total
    and region.entries.size == before.rows.size
    and every band, row in before.rows { region.entries[band] == row.entry(side) }
}
