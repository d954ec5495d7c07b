import ./analysis { Analysis, analyze }
import ./bands { Band, Count, Counts, Study, Weight }
import ./fraction { Fraction }
import ./regions { Entry, Region }
import ./sheet { Column, Reference, Row, Sheet }

// The first region's people and admissions, and then the second's.
pub type Figures = (Count, Count, Count, Count)

pub fn band_of(figures: Figures, label: Str = "Band") -> Band {
  first = Counts { people: figures.0, admissions: figures.1 }
  Band { label, first, second: Counts { people: figures.2, admissions: figures.3 } }
}

pub fn study_of(rows: [Figures], weights: List<Weight>) -> Study {
  Study { bands: rows.map(figures => band_of(figures)), weights }
}

pub fn is_per_thousand(rate: Fraction?, expected: Int) -> Bool {
  rate is some(known) and known.equals(Fraction(expected, 1000))
}

// Each line has a row's cells, with bars between them.
pub fn sheet_of(lines: [Str], reference: Reference = :average) -> Sheet {
  Sheet { first_name: "North", second_name: "South", rows: lines.map(row_of), reference }
}

pub fn row_of(line: Str) -> Row {
  var row = Row {}
  for index, text in line.split('|').list() { row.cell(Column.all[index]) = text }
  row
}

pub fn block_of(lines: [Str]) -> List<List<Text>> {
  lines.map(line => line.split('|').list().map(cell => Text(cell)))
}

pub fn analysis_of(lines: [Str], reference: Reference = :average) -> Analysis {
  :ready(analysis) =
    analyze(sheet_of(lines, reference: reference)) else panic("the sheet is complete")
  analysis
}

// South's rates are 50 and 200, for a raw rate of 80. With those rates, North's would be 140.
pub fn against_south(young: Str, old: Str) -> Analysis {
  analysis_of(["0–64|{young}|800|40", "65+|{old}|200|40"])
}

// Each line has a region's name, and then its people and admissions in each band.
pub fn extract_of(labels: [Str], lines: [Str], reference: Reference = :average) -> Sheet {
  var sheet = Sheet {
    rows: labels.map(label => Row { label }),
    regions: lines.map(region_of),
    reference,
  }

  sheet.show_pair()
  sheet
}

pub fn region_of(line: Str) -> Region {
  cells = line.split('|').list()
  entries = cells[1..].chunks(2).map(two => Entry { people: two[0], admissions: two[1] })
  Region { name: cells[0], entries }
}

// North, South, East and West in two bands, with any other regions after them.
pub fn four_regions(more: [Str] = [], reference: Reference = :average) -> Sheet {
  var lines: List<Str> = [
    "North|7000|420|3000|750", "South|9000|720|1000|300", "East|16000|800|4000|800",
    "West|18000|1260|2000|420",
  ]
  lines.extend(more)
  extract_of(["0-64", "65+"], lines, reference: reference)
}

// The same four regions as a file, with a spare column, and two labels spelled another way.
pub const extract_csv = """
  Area code,Region,Age band,Admissions,Population
  R1,North,0-64,420,7000
  R2,South,0-64,720,9000
  R3,East,0-64,800,16000
  R4,West,0–64,1260,18000
  R1,North,65+,750,3000
  R2,South,65+,300,1000
  R3,East,65+,800,4000
  R4,West,65 and over,420,2000
  """

// The first two of them, as an ordinary sheet.
pub fn small_sheet() -> Sheet {
  sheet_of(["0-64|7000|420|9000|720", "65+|3000|750|1000|300"])
}

// The rows of the example that the page opens on.
pub const reversal_csv = """
  0–14,24000,1440,100000,7200
  15–44,52000,3640,220000,18700
  45–64,56000,6160,120000,16800
  65–79,46000,10580,45000,12600
  80+,22000,9240,15000,7350
  """

pub const north_and_south = "Age,North people,North admissions,South people,South admissions"
