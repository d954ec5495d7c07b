import ./analysis { Analysis, analyze }
import ./bands { Band, Count, Counts, Study, Weight }
import ./fraction { Fraction }
import ./sheet { Column, Reference, Row, Sheet }

// The first region's people and admissions, and then the second's.
pub type Figures = (Count, Count, Count, Count)

pub fn band_of(figures: Figures, label: Str = "Band") -> Band {
  first = Counts { people: figures.0, admissions: figures.1 }
  Band { label, first, second: Counts { people: figures.2, admissions: figures.3 } }
}

pub fn study_of(rows: [Figures], weights: List<Weight>) -> Study {
  Study { bands: rows.map(figures => band_of(figures)), weights }
}

pub fn is_per_thousand(rate: Fraction?, expected: Int) -> Bool {
  rate is some(known) and known.equals(Fraction(expected, 1000))
}

// Each line has a row's cells, with bars between them.
pub fn sheet_of(lines: [Str], reference: Reference = :average) -> Sheet {
  Sheet { first_name: "North", second_name: "South", rows: lines.map(row_of), reference }
}

pub fn row_of(line: Str) -> Row {
  var row = Row {}
  for index, text in line.split('|').list() { row.cell(Column.all[index]) = text }
  row
}

pub fn analysis_of(lines: [Str], reference: Reference = :average) -> Analysis {
  :ready(analysis) =
    analyze(sheet_of(lines, reference: reference)) else panic("the sheet is complete")
  analysis
}
