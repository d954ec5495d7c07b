import ./analysis { analyze }
import ./helpers { extract_of, four_regions }
import ./reading
import ./sheet { Reference, Sheet }

fn analysis_for(sheet: Sheet) -> Analysis {
  :ready(analysis) = analyze(sheet) else panic("the sheet has a finding")
  analysis
}

test "a region with nobody in it, or with a bad count, has no rates and comes last" {
  var sheet = four_regions(more: ["Void|0|0|0|0", "Odd|0|5|1|1", "Total|1||1|1", "Top|1|9|1|9"])
  sheet.mark_total(6, true)
  found = standings(analysis_for(sheet))

  // Under the average of North's and South's ages, North and West tie at 98.0.
  expect found.map(line => line.region) == [7, 1, 0, 3, 2, 4, 5, 6]
  expect found[5..].map(line => line.place)
    == [:unranked(:unknown_rate), :unranked(:incomplete), :unranked(:total)]
  expect found[5..].all(line => line.rates is none and line.reversals.is_empty())
}

type Few = Int where 0 <= it <= 3
type Drawn { young: (Few, Few), old: (Few, Few), is_total: Bool }
type DrawnRegions = List<Drawn> where it.size <= 5

fn cells_for(counts: (Few, Few)) -> Text { "{counts.0}|{if counts.0 == 0 { 0 } else { counts.1 }}" }

// The model asks the finding about each pair in turn, with the weights as her own reference.
test "the table agrees with the finding on every pair of regions" (
  drawn: DrawnRegions,
  reference: Reference,
) {
  set_time_limit(120s)
  lines = ["A|3|1|1|3", "B|1|0|3|3", "C|2|1|2|2"].map(line => Text(line))
    + drawn.map(region => "R|{cells_for(region.young)}|{cells_for(region.old)}")
  var sheet = extract_of(["0–64", "65+"], lines.map(line => line[..]), reference: reference)
  for index, region in drawn { sheet.mark_total(3 + index, region.is_total) }
  sheet.set_cell(1, :weight, "1")
  sheet.set_cell(0, :weight, "0")
  analysis = analysis_for(sheet)
  found = standings(analysis)
  expect found.map(line => line.region).sorted() == List.filled_by(lines.size, i => i)

  sheet.reference = :custom
  for row, weight in analysis.study.weights { sheet.set_cell(row, :weight, "{weight}") }
  for line in found {
    sheet.choose_first(line.region)
    var ranks = Ranks { raw: 1, adjusted: 1 }, reversals = List<Size>(), own: Rates? = none
    for other in 0..lines.size {
      if other == line.region { continue }
      sheet.choose_second(:region(other))
      study = reading.read_study(sheet) catch _ { continue }
      finding = comparison.compare(study)
      own = finding.first
      if finding.is_reversed { reversals.push(other) }
      (some(first), some(second)) = (finding.first.adjusted, finding.second.adjusted) else continue
      if sheet.regions[other].is_total { continue }
      if finding.first.raw.is_below(finding.second.raw) { ranks.raw += 1 }
      if first.is_below(second) { ranks.adjusted += 1 }
    }

    expect line.reversals == reversals
    expect is_same(line.rates?.raw, own?.raw) and is_same(line.rates?.adjusted, own?.adjusted)
    expect line.place
      == if sheet.regions[line.region].is_total {
        Place.unranked(:total)
      } else if own?.adjusted is none {
        Place.unranked(:unknown_rate)
      } else {
        Place.ranked(ranks)
      }
  }

  order =
    found.map(line => (if line.place is :ranked(ranks) { ranks.adjusted } else { 99 }, line.region))
  expect order == order.sorted()
}

fn is_same(a: Fraction?, b: Fraction?) -> Bool {
  if (a, b) is (some(x), some(y)) { x.equals(y) } else { a is none and b is none }
}
