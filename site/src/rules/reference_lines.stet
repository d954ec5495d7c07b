// What the table of references says about each one.
import fields
import ./alternatives { Alternative }
import ./analysis { Analysis }
import ./figures { places_for, rate_text, signed }
import ./sheet { Reference }
import ./verdict { is_headline_for, verdict_with }

pub data Line {
  reference: Reference,
  name: Text,
  age_part: Text,
  rate_part: Text,
  finding: Text,
  is_reversed: Bool,
}

pub Line is fields.Fields

pub fn lines_for(analysis: Analysis) -> List<Line> {
  claim result.size == analysis.alternatives.size
  claim every i, other in analysis.alternatives { is_line_for(result[i], analysis, other) }

  analysis.alternatives.map(alternative => line_for(analysis, alternative))
}

fn line_for(analysis: Analysis, alternative: Alternative) -> Line {
  claim is_line_for(result, analysis, alternative)

  comparison = alternative.comparison
  places = places_for(comparison)
  finding = verdict_with(analysis, alternative)
  qualifier = if comparison.is_reversed and comparison.split is none { " even so" } else { "" }
  Line {
    reference: alternative.reference,
    name: alternative.name,
    age_part: signed(comparison.split?.age_part, places),
    rate_part: signed(comparison.split?.rate_part, places),
    finding: "{finding.headline}{qualifier}",
    is_reversed: comparison.is_reversed,
  }
}

// A line has its own reference's figures and headline, whichever reference is chosen.
spec fn is_line_for(line: Line, analysis: Analysis, other: Alternative) -> Bool {
  (split, places) = (other.comparison.split, places_for(other.comparison))
  has_its_headline = if other.comparison.is_reversed and split is none {
    line.finding == "The order reverses even so"
  } else {
    is_headline_for(line.finding, analysis, other.reference, other.comparison)
  }

  has_its_headline
    and line.reference == other.reference
    and line.name == other.name
    and line.age_part == rate_text(split?.age_part, places, "+")
    and line.rate_part == rate_text(split?.rate_part, places, "+")
    and line.is_reversed == other.comparison.is_reversed
}
