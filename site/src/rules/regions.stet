// The regions of an extract, and the sums that are made of them. Counts are kept as they were
// typed.
import json { Json }
import ./bands { Count }
import ./faults { Fault }
import ./numbers { add_counts, read_count }

pub const max_regions = 60

// One region's counts in one band.
pub data Entry { people: Text = "", admissions: Text = "" }
Entry is Json

// There's an entry for each of the sheet's rows. A total is never added into a sum.
pub data Region { name: Text, is_total: Bool = false, entries: List<Entry> }
Region is Json

// What Region B is: one of the regions, or all but Region A added up.
pub type Rival = region(Size) | others
Rival is Json

pub data Pair { first: Size = 0, second: Rival = :region(1) } where second != :region(first)
Pair is Json

pub fn Pair.has(self, region: Size) -> Bool { @first == region or @second == :region(region) }

pub type Quantity = people | admissions

pub fn Entry.is_blank(self) -> Bool { @people.is_blank() and @admissions.is_blank() }

pub fn Entry.typed(self, quantity: Quantity) -> Str {
  match quantity {
    :people => @people
    :admissions => @admissions
  }
}

// This alone decides what's wrong with a count, whether it's in a row or in an extract's region.
pub fn Entry.count(self, quantity: Quantity) -> Count fails Fault {
  typed = @typed(quantity)
  count = read_count(typed) else fail if typed.is_blank() { Fault.blank } else { Fault.not_a_count }
  if quantity == :admissions and count > 0 and read_count(@people) == 0 {
    fail Fault.nobody_to_admit
  }

  count
}

pub fn Entry.fault(self, quantity: Quantity) -> Fault? {
  _ = @count(quantity) catch fault { return fault }
  none
}

pub fn Entry.merged_with(self, other: Entry) -> Entry? {
  Entry {
    people: try add_counts(@people, other.people),
    admissions: try add_counts(@admissions, other.admissions),
  }
}

pub fn is_added(regions: [Region], index: Size, but: Size?) -> Bool {
  require index < regions.size

  not regions[index].is_total and but != index
}

// Adds up one band of every region but the totals and `but`. It's none if a count is missing or
// bad.
pub fn add_up(regions: [Region], row: Size, quantity: Quantity, but: Size? = none) -> Int? {
  claim is_sum_of(result, regions, row, quantity, but)

  var sum = 0
  for index, region in regions {
    // Each region so far has been added once, or passed over.
    invariant sum == sum_of_first(index, regions, row, quantity, but)

    if is_added(regions, index, but) {
      sum += region.entries[row].count(quantity) catch _ { return none }
    }
  }

  sum
}

// A sum is left blank while it's unknown, or if there's no region to add.
pub fn all_the_others(regions: [Region], first: Size, row: Size) -> Entry {
  claim is_all_the_others(result, regions, first, row)

  if not has_others(regions, first) { return Entry {} }
  Entry {
    people: add_up(regions, row, :people, but: first)?.with_commas() else "",
    admissions: add_up(regions, row, :admissions, but: first)?.with_commas() else "",
  }
}

pub fn has_others(regions: [Region], first: Size) -> Bool {
  claim result == any i, region in regions { i != first and not region.is_total }

  for index in 0..regions.size {
    if is_added(regions, index, first) { return true }
  }

  false
}

// The definitions below are for claims.

// Each region that belongs in the sum is there once, and one that's unknown makes the sum unknown.
pub spec fn is_sum_of(
  sum: Int?,
  regions: [Region],
  row: Int,
  quantity: Quantity,
  but: Size?,
) -> Bool {
  total = sum else return not can_add(regions, row, quantity, but)
  can_add(regions, row, quantity, but)
    and total == sum_of_first(regions.size, regions, row, quantity, but)
}

pub spec fn can_add(regions: [Region], row: Int, quantity: Quantity, but: Size?) -> Bool {
  every i, region in regions {
    region.is_total or but == i or count_in(region, row, quantity) is not none
  }
}

pub spec fn sum_of_first(
  count: Int,
  regions: [Region],
  row: Int,
  quantity: Quantity,
  but: Size?,
) -> Int {
  if not (0 < count <= regions.size) { return 0 }
  earlier = sum_of_first(count - 1, regions, row, quantity, but)
  last = regions[count - 1]
  if last.is_total or but == count - 1 {
    earlier
  } else {
    earlier + (count_in(last, row, quantity) else 0)
  }
}

pub spec fn count_in(region: Region, row: Int, quantity: Quantity) -> Count? {
  entry = try region.entries.get(row)
  match quantity {
    :people => read_count(entry.people)
    :admissions if read_count(entry.people) == 0 and read_count(entry.admissions) != 0 => none
    :admissions => read_count(entry.admissions)
  }
}

pub spec fn is_all_the_others(entry: Entry, regions: [Region], first: Size, row: Int) -> Bool {
  entry.people == written_sum(regions, first, row, :people)
    and entry.admissions == written_sum(regions, first, row, :admissions)
}

spec fn written_sum(regions: [Region], first: Size, row: Int, quantity: Quantity) -> [u8] {
  if every i, region in regions { i == first or region.is_total } { return "" }
  if not can_add(regions, row, quantity, first) { return "" }
  decimal_with_commas(sum_of_first(regions.size, regions, row, quantity, first))
}
