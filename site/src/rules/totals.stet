// Finds the regions of an extract whose people are in its other regions too.
import ./regions { Quantity, Region, add_up }

// A total is named as one, or is the sum of the others. So that one total doesn't hide another,
// that sum is tried both with and without those that are named.
pub fn find_totals(regions: [Region]) -> List<Bool> {
  unmarked = regions.map(region => Region { ..region, is_total: false })
  named = regions.map(region => Region {
    ..region,
    is_total: region.name.lower_ascii().contains("total"),
  })

  List.filled_by(regions.size, index => {
    named[index].is_total or is_sum_of_others(unmarked, index) or is_sum_of_others(named, index)
  })
}

// Two regions may well have the same counts, so it takes at least two others to make a sum.
fn is_sum_of_others(regions: [Region], index: Size) -> Bool {
  entries = regions[index].entries
  if regions.count(region => not region.is_total) < 3 or entries.all(entry => entry.is_blank()) {
    return false
  }

  for row, entry in entries {
    if regions.all(region => region.entries[row].is_blank()) { continue }
    for quantity in Quantity.all {
      own = entry.count(quantity) else return false
      if add_up(regions, row, quantity, but: index) != own { return false }
    }
  }

  true
}
