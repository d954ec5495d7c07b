import ./helpers { four_regions, region_of }

fn totals_among(more: [Str]) -> List<Text> {
  regions = four_regions(more: more).regions
  found = find_totals(regions)
  List.filled_by(regions.size, i => i).filter(i => found[i]).map(i => regions[i].name)
}

const england = "England|50,000|3200|10000|2270"

expect totals_among([]) == []
expect totals_among([england]) == ["England"]
expect totals_among(["SubTOTAL|1|||x"]) == ["SubTOTAL"]
expect totals_among(["Inland total|16000|1140|4000|1050", england]) == ["Inland total", "England"]
expect totals_among(["Totalville|1|1|1|1", "All|50001|3201|10001|2271"]) == ["Totalville", "All"]

test "a region is a sum only if every count is, and a blank isn't a zero in it" {
  near = each(
    "50001|3200|10000|2270",
    "50000|3199|10000|2270",
    "50000|3200|10001|2270",
    "50000|3200|10000|",
  )
  expect totals_among(["England|{near}"]) == []
  expect totals_among([england, "Far|0|0|0|"]) == []
}

test "a sum takes two other regions and a band with counts" {
  expect find_totals(["A|1|1||", "B|2|1||", "C|3|2||"].map(region_of)) == [false, false, true]
  expect find_totals(["A|1|1", "B|1|1", "Total|2|2"].map(region_of)) == [false, false, true]
  expect find_totals(["A||", "B||", "C||"].map(region_of)) == [false, false, false]
}

// Small counts often give a band with admissions and no people.
type Small = Int where 0 <= it <= 2
type Parts = List<[Small; 4]> where 2 <= it.size <= 5
type Cell = Int where 0 <= it < 4

fn region_with(name: Str, counts: [Int]) -> Region {
  region_of("{name}|{counts.map(count => "{count}").join("|")}")
}

test "a region is marked exactly when each of its counts is the sum of the others', whatever they are" (
  parts: Parts,
  at: Size,
  cell_out_by_one: Cell?,
  has_subtotal: Bool,
) {
  var regions = parts.map(part => region_with("Part", part.map(count => Int(count))))
  var sums = List.filled_by(4, cell => parts.sum(part => Int(part[cell])))
  if cell_out_by_one is some(cell) { sums[cell] += 1 }
  if has_subtotal { regions.push(region_with("Subtotal", [9, 9, 9, 9])) }
  index = at % (regions.size + 1)
  regions.insert(index, region_with("England", sums))
  expect find_totals(regions)[index] == (cell_out_by_one is none)
}
