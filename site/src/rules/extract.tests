import ./helpers { extract_csv, four_regions, region_of, sheet_of }

fn faults_in(text: Str) -> List<Text> {
  _ = read_extract(text) catch refusal {
    :bad_extract(faults) = refusal else panic("an extract is refused for its faults")
    return faults
  }

  []
}

test "an extract is read whatever its separator, line endings or byte-order mark" {
  text = extract_csv.replace(",", each(",", ";", "\t")).replace("\n", each("\n", "\r\n", "\r"))
  expect read_extract(each("", "\u{feff}") + text) == four_regions(reference: :all_regions)
}

test "two regions make an ordinary sheet, under any of the headings' names" {
  headings =
    each("AREA,age,people,ADMISSIONS,Total", " Region ,Age Group,Population,Admissions,Reference")
  expect read_extract("\n{headings}\nNorth,0+,\"1,000\",2,9\n,,,,\nSouth,0+,3,4,9\n")
    == sheet_of(["0+|1,000|2|3|4"])
}

expect read_extract("Age,People,Admissions,People,Admissions\n0+,1,1,1,1") is none
expect read_extract("Region,Age,People\nNorth,0+,1") is none
expect read_extract("Dear \"Ann") is none

test "a missing line leaves blanks, and a mistyped count stays" {
  text = "Region,Age,People,Admissions\nA,Old,1.5,n/a\nB,Young,3\nC,old,5,6\na,YOUNG,7,8"
  expect read_extract(text)?.regions == some(["A|1.5|n/a|7|8", "B|||3|", "C|5|6||"].map(region_of))
}

test "a line that's repeated, or has no region or band, is named" {
  (extra, faults) = each(
    ("R1,north,65 or over,1,1", "Lines 6 and 10 are both for North, 65+."),
    ("\nR1,North,0-64,420,7000", "Lines 2 and 11 are both for North, 0-64."),
    ("R5, ,65+,1,1\nR5,Far,,1,1", "Line 10 has no region. Line 11 has no age band."),
    ("Source: a census", "Line 10 has no region."),
    ("R5,Far,65+,420,7,000", "Line 10 has more cells than there are headings."),
    ("R5,Far,65+,420,7000,", "Line 10 has more cells than there are headings."),
    ("R5,\"Far,65+,1,1", "Line 10 isn’t CSV. Check its quotation marks."),
  )
  expect faults_in("{extract_csv}\n{extra}").join(" ") == faults
}

test "only the first few faults are named" {
  faults = faults_in(extract_csv + "\nR1,North,65+,1,1".repeat(40))
  expect faults[4..] == ["Lines 6 and 14 are both for North, 65+.", "There are more."]
}

expect faults_in("Region,Age,People,Population,Admissions\nA,0+,1,2,3\nB,0+,1,2,3")
  == ["The columns “People” and “Population” have the same job. Remove or rename one."]

test "an extract has 2 to 60 regions, and up to 24 bands" {
  (regions, bands, faults) = each(
    (0, 1, "It needs at least two regions."),
    (1, 2, "It needs at least two regions."),
    (60, 24, ""),
    (61, 1, "It has more than 60 regions."),
    (2, 25, "It has more than 24 bands."),
  )
  lines = List.filled_by(regions * bands, i => "R{i / bands},{i % bands},9,1")
  expect faults_in("Region,Age,People,Admissions\n{lines.join("\n")}").join(" ") == faults
}

type Few = Int where 0 <= it < 4

const spellings: List<(Text, Text)> = [
  ("0-14", "Under 15"), ("15–64", "15 to 64"), ("65+", "≥65"), ("Unknown", "UNKNOWN "),
]

test "each count lands under its own region and band, in any order of lines and columns" (
  drawn: List<(Few, Few, Bool)>,
  turn: Few,
) {
  var lines: List<List<Text>> = [["Region", "Age", "People", "Admissions"]]
  var regions = List<Few>(), bands = List<Few>(), given = List<(Few, Few)>()
  for (region, band, is_respelled) in drawn {
    if given.has((region, band)) { continue }
    given.push((region, band))
    if not regions.has(region) { regions.push(region) }
    if not bands.has(band) { bands.push(band) }
    label = if is_respelled { spellings[band].1 } else { spellings[band].0 }
    lines.push(["R{region}", label, "9{region}{band}", "1{region}{band}"])
  }

  if regions.size < 3 { return }
  sheet = extract_from(lines.map(cells => cells[turn..] + cells[..turn]))
    else panic("it has the headings")
  expect sheet.rows.map(row => read_ages(row.label))
    == bands.map(band => read_ages(spellings[band].0))
  expect sheet.regions == regions.map(region => {
    entries = bands.map(band => if given.has((region, band)) {
      "9{region}{band}|1{region}{band}"
    } else {
      "|"
    })

    region_of("R{region}|{entries.join("|")}")
  })
}

type LineIndex = Int where 0 <= it < 8
type Notes = List<Bool> where it.size <= 3

test "a stray separator in any cell refuses the extract, and its line is named" (
  line: LineIndex,
  column: Few,
  notes: Notes,
  turn: Size,
) {
  var lines = extract_csv.lines().map(text => text.split(',').list()[1..].map(cell => Text(cell)))
  separator = each(",", ";", "\t")
  lines[line + 1][column] += separator + each("050", "")
  for is_filled in notes {
    for index, edit cells in lines {
      cells.push(if is_filled or index == 0 { "Note" } else { "" })
    }
  }

  start = turn % lines[0].size
  text = lines.map(cells => (cells[start..] + cells[..start]).join(separator)).join("\n")
  expect faults_in(text) == ["Line {line + 2} has more cells than there are headings."]
}

test "a wholly blank line is skipped, however many cells it has" {
  blank = each("", ",", ",,,,", ", ,,,,,,,")
  expect read_extract(extract_csv.replace("\n", "\n{blank}\n"))
    == four_regions(reference: :all_regions)
}

table Typed | text: Str {
  blank     | ""
  count     | "1,200"
  ages      | "5-9"
  respelled | "5 to 9"
  total     | "Total"
  capitals  | "TOTAL"
  formula   | "=1+1"
  marked    | "'-5"
  words     | "\"n/a\"; ask"
}

type TypedRegions = List<(Typed, Bool, [(Typed, Typed); 3])> where 3 <= it.size <= 6

test "every cell and mark reads back from a download, even with blank or repeated names" (
  typed: TypedRegions,
  bands: [(Typed, Typed); 3],
) {
  var sheet = Sheet {
    rows: bands.map(((label, weight)) => Row { label: label.text, weight: weight.text }),
    regions: typed.map(((name, is_total, cells)) => Region {
      name: name.text,
      is_total,
      entries: cells.map(cell => Entry { people: cell.0.text, admissions: cell.1.text }),
    }),
    reference: :all_regions,
  }

  sheet.show_pair()
  var shown = copy sheet
  shown.choose_first(2)
  shown.choose_second(:others)
  expect read_extract(write_extract(shown)) == sheet
}

test "a download has only the columns that it needs, and can be added to by hand" {
  text = write_extract(four_regions())
  expect text.lines()[..2]
    == ["Region,Age band,People,Admissions,Marked as a total", `"North","'0-64","7000","420","no"`]
  expect read_extract("{text}Total,65+,1,1")?.regions.last()?.is_total == true
}

test "lines that disagree about a mark or a reference figure are named" {
  (line, fault) = each(
    ("A,65+,1,1,YES,2", ""),
    ("A,65+,1,1,no,2", "Lines 2 and 4 differ on whether A is a total."),
    ("C,0-64,1,1,no,2", "Lines 3 and 4 differ on your own reference for 0-64."),
    ("C,65+,1,1,x,2", "Line 4 needs yes or no under “Marked as a total”."),
  )
  headings = "Region,Age,People,Admissions,Marked as a total,Your own reference"
  expect faults_in("{headings}\nA,0-64,1,1,yes,\nB,0-64,1,1,,3\n{line}").join(" ") == fault
}
