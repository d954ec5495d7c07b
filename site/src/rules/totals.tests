import ./helpers { four_regions, region_of }

fn totals_among(more: [Str]) -> List<Text> {
  regions = four_regions(more: more).regions
  found = find_totals(regions)
  List.filled_by(regions.size, i => i).filter(i => found[i]).map(i => regions[i].name)
}

const england = "England|50,000|3200|10000|2270"

expect totals_among([]) == []
expect totals_among([england]) == ["England"]
expect totals_among(["SubTOTAL|1|||x"]) == ["SubTOTAL"]
expect totals_among(["Inland total|16000|1140|4000|1050", england]) == ["Inland total", "England"]
expect totals_among(["Totalville|1|1|1|1", "All|50001|3201|10001|2271"]) == ["Totalville", "All"]

test "a region is a sum only if every count is, and a blank isn't a zero in it" {
  near = each(
    "50001|3200|10000|2270",
    "50000|3199|10000|2270",
    "50000|3200|10001|2270",
    "50000|3200|10000|",
  )
  expect totals_among(["England|{near}"]) == []
  expect totals_among([england, "Far|0|0|0|"]) == []
}

test "a sum takes two other regions and a band with counts" {
  expect find_totals(["A|1|1||", "B|2|1||", "C|3|2||"].map(region_of)) == [false, false, true]
  expect find_totals(["A|1|1", "B|1|1", "Total|2|2"].map(region_of)) == [false, false, true]
  expect find_totals(["A||", "B||", "C||"].map(region_of)) == [false, false, false]
}
