// Points out rows that were counted as age bands, and may be totals or headings.
import ./ages { read_ages }
import ./analysis { Analysis }
import ./meaning
import ./sheet { Sheet }

// A sheet with no ages in any label just names its bands another way, so it gets no caution.
pub fn stray_caution(analysis: Analysis) -> Text? {
  spec sheet = analysis.sheet
  spec rows = sheet.rows_with_figures()
  claim (result is not none)
    == ((any row in rows { has_ages(sheet, row) }) and any row in rows { not has_ages(sheet, row) })
  claim if result is some(caution) {
    every row in rows { has_ages(sheet, row) or caution.contains(sheet.label(row)) }
  }

  bands = analysis.study.bands
  strays = bands.map(band => band.label).filter(label => read_ages(label) is none)
  prove meaning.are_bands_of(bands, sheet)
  prove every i, row in rows {
    (read_ages(bands[i].label) is not none) == has_ages(sheet, row)
  }

  if strays.is_empty() or strays.size == bands.size { return none }
  names = strays.join("”, “")
  if strays.size == 1 {
    "“{names}” was counted as an age band, though its label doesn’t read as ages. "
      + "If it’s a total or a heading, remove it."
  } else {
    "“{names}” were counted as age bands, though their labels don’t read as ages. "
      + "Remove any that’s a total or a heading."
  }
}

spec fn has_ages(sheet: Sheet, row: Int) -> Bool {
  require 0 <= row < sheet.rows.size

  read_ages(sheet.label(row)) is not none
}
