import ./helpers { extract_of, four_regions, region_of, row_of, sheet_of }
import ./numbers { read_amount }

test "regions and bands always have names that tell them apart" {
  var sheet = sheet_of(["0–64", " "])
  sheet.rename(:first, " ")
  expect (sheet.name(:first), sheet.name(:second)) == ("Region A", "South")
  sheet.rename(:first, "South ")
  expect (sheet.name(:first), sheet.name(:second)) == ("South (A)", "South (B)")
  expect (sheet.label(0), sheet.label(1)) == ("0–64", "Band 2")
}

test "a row is used once it has a figure in a column that shows" {
  lines = ["0–14", "15–64||7", "65+|||||20"]
  expect sheet_of(lines).used_rows() == [1]
  expect sheet_of(lines, reference: :custom).used_rows() == [1, 2]
}

test "merging adds up each column" {
  var sheet = sheet_of(["0–64|1|1|1|1", "65–79|900|20|300|4|1.5", "80+|200|50|0|0|2"])
  sheet.merge(1)
  expect sheet.rows == [row_of("0–64|1|1|1|1"), row_of("65+|1,100|70|300|4|3.5")]
}

test "rows aren't merged if a count is missing, or if there's no neighbor" {
  before = sheet_of(["0–64|900|20|300|4", "65+|200||0|0"])
  var sheet = copy before
  upper = each(-1, 0, 1)
  sheet.merge(upper)
  expect not sheet.can_merge(upper) and sheet == before
}

test "a blank in any column of either row is never merged as a zero" {
  var sheet = sheet_of(["0–64|900|20|300|4|1", "65+|200|50|10|2|3"], reference: :custom)
  column = Column.all[each(1..6)]
  (blank_row, unfinished) = each((0, "? + 3"), (1, "1 + ?"))
  sheet.rows[blank_row].cell(column) = ""
  expect sheet.can_merge(0) == (column == :weight)
  sheet.merge(0)
  expect sheet.rows.any(row => row.cell(column) == if column == :weight { unfinished } else { "" })
}

test "a reference that was never filled in stays blank in a merge" {
  var sheet = sheet_of(["0–64|900|20|300|4", "65+|200|50|10|2"])
  sheet.merge(0)
  expect sheet.rows == [row_of("0+|1,100|70|310|6")]
}

test "a reference's figures that can't be added are both kept, and don't read as a sum" {
  (sound, unsound) = (each("1.5", "500", "x"), each("", " ", "5,00", "n/a"))
  (upper, lower) = each((sound, unsound), (unsound, sound))
  var sheet = sheet_of(["0–64|900|20|300|4|{upper}", "65+|200|50|10|2|{lower}"])
  sheet.merge(0)
  [merged] = sheet.rows else panic("the rows were merged")
  expect merged.weight.contains(upper) and merged.weight.contains(lower)
  expect read_amount(merged.weight) is none
}

test "a sheet keeps from 1 to 24 rows" {
  var sheet = sheet_of(["0+"])
  sheet.remove_row(0)
  expect sheet.rows.size == 1
  for _ in 0..30 { sheet.insert_row(0) }
  expect sheet.rows.size == 24
}

test "all the others leaves out Region A and the totals, and never takes a blank for a zero" {
  var sheet = four_regions(more: ["England|50000|3200|10000|2270"])
  sheet.mark_total(4, true)
  sheet.choose_second(:others)
  expect sheet.rows == [row_of("0-64|7000|420|43,000|2,780"), row_of("65+|3000|750|7,000|1,520")]
  sheet.choose_first(3)
  (people, admissions, sums) =
    each(("2000", "n/a", "7,000|"), ("", "420", "|1,520"), ("0", "420", "5,000|"))
  sheet.set_cell(1, :first_people, people)
  sheet.set_cell(1, :first_admissions, admissions)
  sheet.choose_first(0)
  expect sheet.rows[1] == row_of("65+|3000|750|{sums}")
}

test "a band is left out only if it's blank in every region" {
  var sheet = extract_of(["a", "b", "c"], ["A|1|1||||", "B|1|1||||", "C|1|1||||x"])
  sheet.choose_second(each(Rival.region(1), Rival.others))
  expect sheet.used_rows() == [0, 2]
}

test "merging needs the counts of a region that isn't shown" {
  before = four_regions(more: ["Far|1|1|1|"])
  var sheet = copy before
  sheet.merge(0)
  expect not sheet.can_merge(0) and sheet == before
}

test "an extract's regions have names that tell them apart" {
  sheet = extract_of(["0+"], [" |1|1", "Bay|1|1", "Bay |1|1", "Hill|1|1"])
  expect List.filled_by(4, i => sheet.region_name(i)) == ["Region 1", "Bay (2)", "Bay (3)", "Hill"]
  expect (sheet.name(:first), sheet.name(:second)) == ("Region 1", "Bay (2)")
}

type Place = Int where 0 <= it < 4

type Step =
  | choose_first(Place)
  | choose_second(Place)
  | choose_others
  | mark(Place, Bool)
  | retype(Side, Place, u8)
  | rename(Side, u8)
  | insert(Place)
  | remove(Place)
  | merge(Place)

// The model has just the people, for each band and then each region. Admissions are a tenth of
// them.
test "each count stays with its own region and band, whatever is done" (steps: List<Step>) {
  var sheet = extract_of(["a", "b"], ["0|10|1|20|2", "1|30|3|40|4", "2|50|5|60|6", "3|70|7|80|8"])
  var bands: List<List<Int?>> = [[10, 30, 50, 70], [20, 40, 60, 80]]
  var names: List<Text> = ["0", "1", "2", "3"], totals = [false; 4]
  for step in steps {
    match step {
      :choose_first(region) => {
        sheet.choose_first(region)
        expect sheet.region_on(:first) == region
      }
      :choose_second(region) => {
        sheet.choose_second(:region(region))
        expect sheet.region_on(:second) == region
      }
      :choose_others => sheet.choose_second(:others)
      :mark(region, is_total) => {
        sheet.mark_total(region, is_total)
        totals[region] = is_total
      }
      :retype(side, row, count) if row < bands.size => {
        sheet.set_cell(row, people_column(side), (Int(count) * 10).with_commas())
        sheet.set_cell(row, admissions_column(side), "{count}")
        if sheet.region_on(side) is some(region) { bands[row][region] = Int(count) * 10 }
      }
      :rename(side, name) => {
        sheet.rename(side, "{name}")
        if sheet.region_on(side) is some(region) { names[region] = "{name}" }
      }
      :insert(row) if row <= bands.size < 24 => {
        sheet.insert_row(row)
        bands.insert(row, [none, none, none, none])
      }
      :remove(row) if row < bands.size and bands.size > 1 => {
        sheet.remove_row(row)
        _ = bands.remove(row)
      }
      :merge(row) if row + 1 < bands.size => {
        sheet.merge(row)
        if not bands[row].has(none) and not bands[row + 1].has(none) {
          lower = bands.remove(row + 1)
          bands[row] = List.filled_by(4, i => sum_of([bands[row][i], lower[i]]))
        }
      }
      else => {}
    }

    first = sheet.pair.first
    expect sheet.regions.map(region => region.name) == names and sheet.first_name == names[first]
    expect sheet.rows.size == bands.size
    for row, band in bands {
      expect sheet.regions.map(region => region.entries[row]) == band.map(entry_for)
      others = List.filled_by(4, i => i).filter(i => i != first and not totals[i]).map(i => band[i])
      second = if sheet.pair.second is :region(region) { band[region] } else { sum_of(others) }
      expect sheet.rows[row].entry(:first) == entry_for(band[first])
      expect sheet.rows[row].entry(:second) == entry_for(second)
    }
  }
}

fn sum_of(counts: [Int?]) -> Int? {
  if counts.is_empty() or counts.has(none) { none } else { counts.sum(count => count else 0) }
}

fn entry_for(people: Int?) -> Entry {
  known = people else return Entry {}
  Entry { people: known.with_commas(), admissions: (known / 10).with_commas() }
}
