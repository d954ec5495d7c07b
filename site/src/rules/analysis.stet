// All that the page works out from a sheet.
import ./alternatives { Alternative, are_alternatives_of, try_references }
import ./bands { Side, Study }
import ./comparison { Comparison, compare, is_comparison_of }
import ./double_counts { is_counted_twice }
import ./figures { Places, rate_text }
import ./fraction { Fraction }
import ./meaning { has_study, is_complete, is_study_of }
import ./rates { lacks_rate }
import ./reading { Obstacle, read_study }
import ./sheet { Sheet }

pub type Analysis {
  pub readonly sheet: Sheet,
  pub readonly study: Study,
  pub readonly comparison: Comparison,
  pub readonly alternatives: List<Alternative>,
  pub readonly places: Places,
}
  // All of it comes from this sheet, and from the reference that's chosen there.
  claim is_study_of(@study, @sheet)
  claim is_comparison_of(@comparison, @study)
  claim are_alternatives_of(@alternatives, @sheet)
  claim any other in @alternatives { other.reference == :average }
  claim @places == figures.places_for(@comparison)

pub type Outcome = ready(Analysis) | blocked(Obstacle)

pub fn analyze(sheet: Sheet) -> Outcome {
  claim (result is :ready(_)) == has_study(sheet)
  claim if result is :ready(analysis) { analysis.sheet == sheet }

  // A sheet with a row that's counted twice, or half filled, has no finding.
  claim every row in sheet.rows_with_figures() {
    if is_counted_twice(sheet, row) or not is_complete(sheet.rows[row], sheet.reference) {
      result is :blocked(_)
    }
  }

  study = read_study(sheet) catch obstacle { return :blocked(obstacle) }
  proof meaning.average_always_fits(study, sheet)
  comparison = compare(study)
  places = figures.places_for(comparison)
  :ready(Analysis { sheet, study, comparison, alternatives: try_references(sheet), places })
}

// The region with the higher raw rate, and then the other.
pub fn Analysis.ranked(self) -> (Side, Side) { (@comparison.higher, @comparison.higher.other()) }

pub fn Analysis.name(self, side: Side) -> Text { @sheet.name(side) }

pub fn Analysis.rate(self, rate: read Fraction?) -> Text {
  claim result == rate_text(rate, @places, "")

  figures.per_thousand(rate, @places)
}

pub fn Analysis.change(self, change: read Fraction?) -> Text {
  claim result == rate_text(change, @places, "+")

  figures.signed(change, @places)
}

// What the regions' difference in ages accounts for: the age part under the average of their mixes.
pub fn Analysis.own_ages_part(self) -> Fraction? {
  claim any average in @alternatives {
    average.reference == :average and result == average.comparison.split?.age_part
  }

  average = @alternatives.first_where(other => other.reference == :average)
    else panic("the average fits any sheet that another reference does")
  average.comparison.split?.age_part
}

// Every reference splits the same gap, measured up to the same region.
pub proof fn same_gap_with_each(analysis: Analysis, other: Alternative) {
  require analysis.alternatives.has(other)
  claim other.comparison.higher == analysis.comparison.higher
  claim other.comparison.gap.value() == analysis.comparison.gap.value()

  prove every study: Study {
    if is_study_of(study, analysis.sheet.under(other.reference)) {
      study.bands == analysis.study.bands
    }
  } by {
    meaning.references_share_bands(analysis.study, study, analysis.sheet, other.reference)
  }
}

// The region and the sheet's row for each unknown rate that the reference needs.
pub fn Analysis.missing_rates(self) -> List<(Side, Size)> {
  var missing = List<(Side, Size)>()
  for index, row in @sheet.used_rows() {
    for side in Side.all {
      if lacks_rate(@study, side, index) { missing.push((side, row)) }
    }
  }

  missing
}
