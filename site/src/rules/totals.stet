// Finds the regions of an extract whose people are in its other regions too.
import ./bands { Count }
import ./numbers { read_count }
import ./regions { Entry, Quantity, Region, is_added }

// A total is named as one, or is the sum of the others. So that one total doesn't hide another,
// that sum is tried both with and without those that are named.
pub fn find_totals(regions: [Region]) -> List<Bool> {
  unmarked = regions.map(region => Region { ..region, is_total: false })
  named = regions.map(region => Region {
    ..region,
    is_total: region.name.lower_ascii().contains("total"),
  })

  List.filled_by(regions.size, index => {
    named[index].is_total
      or is_sum_of_other_regions(unmarked, index)
      or is_sum_of_other_regions(named, index)
  })
}

// Two regions may well have the same counts, so it takes at least two others to make a sum.
fn is_sum_of_other_regions(regions: [Region], index: Size) -> Bool {
  entries = regions[index].entries
  if regions.count(region => not region.is_total) < 3 or entries.all(entry => entry.is_blank()) {
    return false
  }

  for row, entry in entries {
    if regions.all(region => region.entries[row].is_blank()) { continue }
    for quantity in Quantity.all {
      var left: Int = as_written(entry, quantity) else return false
      for other, region in regions {
        if not is_added(regions, other, index) { continue }
        left -= as_written(region.entries[row], quantity) else return false
      }

      if left != 0 { return false }
    }
  }

  true
}

// Admissions of unknown age have no people. They can't make a rate, but a total still includes
// them.
fn as_written(entry: Entry, quantity: Quantity) -> Count? { read_count(entry.typed(quantity)) }
