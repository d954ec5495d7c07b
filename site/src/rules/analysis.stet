// All that the page works out from a sheet.
import ./alternatives { Alternative, try_references }
import ./bands { Side, Study }
import ./comparison { Comparison, compare }
import ./figures { Places }
import ./fraction { Fraction }
import ./rates { lacks_rate }
import ./reading { Obstacle, read_study }
import ./sheet { Sheet }

pub data Analysis {
  sheet: Sheet,
  study: Study,
  comparison: Comparison,
  alternatives: List<Alternative>,
  places: Places,
}

pub type Outcome = ready(Analysis) | blocked(Obstacle)

pub fn analyze(sheet: Sheet) -> Outcome {
  study = read_study(sheet) catch obstacle { return :blocked(obstacle) }
  comparison = compare(study)
  places = figures.places_for(comparison)
  :ready(Analysis { sheet, study, comparison, alternatives: try_references(sheet), places })
}

// The region with the higher raw rate, and then the other.
pub fn Analysis.ranked(self) -> (Side, Side) { (@comparison.higher, @comparison.higher.other()) }

pub fn Analysis.name(self, side: Side) -> Text { @sheet.name(side) }

pub fn Analysis.rate(self, rate: read Fraction?) -> Text { figures.per_thousand(rate, @places) }

pub fn Analysis.change(self, change: read Fraction?) -> Text { figures.signed(change, @places) }

// What the regions' difference in ages accounts for: the age part under the average of their mixes.
pub fn Analysis.own_ages_part(self) -> Fraction? {
  average = @alternatives.first_where(other => other.reference == :average)
    else panic("the average fits any sheet that another reference does")
  average.comparison.split?.age_part
}

// The region and the sheet's row for each unknown rate that the reference needs.
pub fn Analysis.missing_rates(self) -> List<(Side, Size)> {
  var missing = List<(Side, Size)>()
  for index, row in @sheet.used_rows() {
    for side in Side.all {
      if lacks_rate(@study, side, index) { missing.push((side, row)) }
    }
  }

  missing
}
