import ./helpers { block_of, four_regions, region_of, row_of, sheet_of }
import ./sheet { Reference }

test "a paste changes only the cells under it, and adds the rows that it needs" {
  pasted = place_in_pair(sheet_of(["a|1|2|3|4", "b|5|6|7|8"]), 1, :first_admissions, [
    [" 60", "70"],
    ["9"],
  ])
  expect pasted.rows == [row_of("a|1|2|3|4"), row_of("b|5|60|70|8"), row_of("||9")]
}

expect place_in_pair(sheet_of([""]), 0, :second_admissions, [["1", "2"]]) fails Refusal.too_wide
expect place_in_pair(sheet_of([""]), 0, :label, List.filled_by(24, _ => ["x"])).rows.size == 24

expect place_in_pair(sheet_of(["", ""]), 1, :label, List.filled_by(24, _ => [
  "x",
])) fails Refusal.too_long

type Few = Int where 0 <= it <= 3
type Widths = List<Few> where it.size <= 5

test "each pasted cell lands under its place in the block, and no other changes" (
  top: Few,
  left: Few,
  widths: Widths,
) {
  before =
    sheet_of(["a|b|c|d|e|f", "g|h|i|j|k|l", "m|n|o|p|q|r", "s|t|u|v|w|x"], reference: :custom)
  block =
    List.filled_by(widths.size, down => List.filled_by(widths[down], across => "{down}:{across}"))
  pasted = place_in_pair(before, top, Column.all[left], block)
  expect pasted.rows.size == max(4, top + widths.size)
  expect Sheet { ..pasted, rows: before.rows } == before
  for index, row in pasted.rows {
    for column in Column.all {
      (down, across) = (Int(index) - top, Int(column) - left)
      is_covered = 0 <= across < (widths.get(down) else 0)
      expected: Text = if is_covered {
        "{down}:{across}"
      } else {
        before.rows.get(index)?.cell(column) else ""
      }

      expect row.cell(column) == expected
    }
  }
}

test "a table with a blank, a typo or a short line still leaves no old count" {
  old_rows = sheet_of(["a|1|1|1|1", "b|2|2|2|2", "c|3|3|3|3", "d|4|4|4|4"], reference: :world)
  lines = ["|5||5|5", each("y|6", "", "Source: a census"), "z|n/a|7.000|7|7"]
  expect place_in_pair(old_rows, 0, :label, block_of(lines)) == sheet_of(lines, reference: :world)
}

test "it takes two whole rows with figures, in the first label, to replace the table" {
  before = sheet_of(["a|1|1|1|1", "b|2|2|2|2", "c|3|3|3|3", "d|4|4|4|4"], reference: :custom)
  (top, left, second, size) = each(
    (0, Column.label, "6|6|6|6|6", 2),
    (0, Column.label, "6|6|6|6|6|6", 2),
    (1, Column.label, "6|6|6|6|6", 4),
    (0, Column.first_people, "6|6|6|6|6", 4),
    (0, Column.label, "6|6|6|6", 4),
    (0, Column.label, "6||| |", 4),
    (0, Column.label, "Age|N|Adm|N|Adm", 4),
  )
  expect place_in_pair(before, top, left, block_of(["5|5|5|5|5", second])).rows.size == size
}

// Labels with the same number name the same band, and a blank one names none.
table Label | text: Str      | band: Int? {
  dash      | "0–14"         | 1
  hyphen    | "0-14"         | 1
  under     | "Under 15"     | 1
  wider     | "0–15"         | 2
  plus      | "80+"          | 3
  or_over   | "80 or over"   | 3
  single    | "80"           | 4
  young     | "Young"        | 5
  padded    | " Young\u{a0}" | 5
  elderly   | "Elderly"      | 6
  blank     | ""             | none
}

type Labels = List<Label> where 1 <= it.size <= 5

test "each whole row takes its own band's reference figure, wherever it's pasted" (
  old_labels: Labels,
  new_labels: Labels,
  at: Few,
  reference: Reference,
) {
  rows = List.filled_by(old_labels.size, i => row_of("{old_labels[i].text}|1|1|1|1|{100 + i}"))
  top = at % rows.size
  block = new_labels.map(label => block_of(["{label.text}|2|2|2|2"])[0])
  pasted = place_in_pair(Sheet { rows, reference }, top, :label, block)
  for index, row in pasted.rows {
    label = new_labels.get(Int(index) - top) else {
      expect row == rows[index]
      continue
    }

    is_its_band = old_labels.map(other => label.band is not none and other.band == label.band)
    expected: Text = if is_its_band.count(it => it) == 1 and is_its_band.find(true) is some(i) {
      "{100 + i}"
    } else {
      ""
    }

    expect row.weight == expected
  }
}

test "a pasted reference isn't mixed with the old one, and a narrower paste moves no figure" {
  before = sheet_of(["a|1|1|1|1|10", "b|2|2|2|2|20", "c|3|3|3|3|30"], reference: :custom)
  (first, second, expected) = each(
    ("c|3|3|3|3|0.3", "b|2|2|2|2", "10 0.3 "),
    ("c|3|3|3", "b", "10 20 30"),
    ("a|1|1|1|1", "b|2", "10 10 30"),
  )
  expect place_in_pair(before, 1, :label, block_of([first, second])).own_reference().join(" ")
    == expected
}

test "a table drops an extract's other regions, and keeps any reference that's still there" {
  (before, after) =
    each((Reference.all_regions, Reference.pooled), (Reference.world, Reference.world))
  lines = ["a|1|2|3|4", "b|5|6|7|8", "c|9|9|9|9"]
  expect place_in_sheet(four_regions(reference: before), 0, :label, block_of(lines))
    == sheet_of(lines, reference: after)
}

test "any other paste changes just the regions that are shown, and may add a band to all" {
  var sheet = four_regions(reference: :all_regions)
  sheet.choose_first(2)
  pasted = place_in_sheet(sheet, 1, :label, block_of(["65 and over|1|2|3|4", "Unknown|5|6|7|8"]))
  expect pasted.rows.map(row => row.label) == ["0-64", "65+", "Unknown"]
    and pasted.reference == :all_regions
  expect pasted.regions
    == [
      "North|7000|420|3000|750||", "South|9000|720|3|4|7|8", "East|16000|800|1|2|5|6",
      "West|18000|1260|2000|420||",
    ].map(region_of)
}

test "a paste can't put the other regions' counts under another label" {
  (top, lines) = each((0, "80+|1|1|1|1"), (1, "|1|1|1|1"), (0, "65+;0-64"), (0, "0-64;;x"))
  expect place_in_sheet(
    four_regions(),
    top,
    :label,
    block_of(lines.split(';').list()),
  ) fails Refusal.relabels
}

test "a paste can fill a blank label, unless another region has counts there" {
  var sheet = four_regions()
  sheet.insert_row(2)
  block = block_of(["Unknown|1|1|1|1"])
  expect place_in_sheet(sheet, 2, :label, block).rows[2] == row_of("Unknown|1|1|1|1")
  sheet.set_cell(1, :label, "")
  expect place_in_sheet(sheet, 1, :label, block) fails Refusal.relabels
}

test "a paste can't reach all the others" {
  var sheet = four_regions()
  sheet.choose_second(:others)
  expect place_in_sheet(sheet, 0, :first_people, [["5", "1"]]).rows[0]
    == row_of("0-64|5|1|43,000|2,780")
  left = each(Column.first_admissions, Column.second_people)
  expect place_in_sheet(sheet, 0, left, [["5", "1"]]) fails Refusal.over_sum
}
