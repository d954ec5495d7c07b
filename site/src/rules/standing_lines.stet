// What the table of regions says about each one, on the page and in a copy.
import fields
import ./analysis { Analysis }
import ./standings { Exclusion, Standing, standings }
import ./wording { reference_name }

// A region with no rates has no count of reversals, since they're unknown.
pub data Line {
  region: Size,
  name: Text,
  raw_rate: Text,
  adjusted_rate: Text,
  raw_rank: Text,
  adjusted_rank: Text,
  why_unranked: Text,
  reversal_count: Int?,
  reversal_names: Text,
}

pub Line is fields.Fields

pub fn lines_for(analysis: Analysis) -> List<Line> {
  names = analysis.sheet.region_names()
  standings(analysis).map(standing => line_for(analysis, standing, names))
}

fn line_for(analysis: Analysis, standing: Standing, names: [Text]) -> Line {
  (raw_rank, adjusted_rank, why_unranked) = match standing.place {
    :ranked(ranks) => ("{ranks.raw}", "{ranks.adjusted}", "")
    :unranked(why) => ("", "", "{exclusion_text(why)}")
  }

  Line {
    region: standing.region,
    name: names[standing.region],
    raw_rate: analysis.rate(standing.rates?.raw),
    adjusted_rate: analysis.rate(standing.rates?.adjusted),
    raw_rank,
    adjusted_rank,
    why_unranked,
    reversal_count: if standing.rates is none { none } else { standing.reversals.size },
    reversal_names: standing.reversals.map(other => names[other]).join("; "),
  }
}

table exclusion_text(why: Exclusion) -> Str {
  :total        => "Marked as a total"
  :incomplete   => "Incomplete: a count is missing or needs mending"
  :unknown_rate => "Adjusted rate unknown: nobody in one of the bands"
}

// Away from the finding, a reference that's made of two regions has to say which.
pub fn weights_name(analysis: Analysis) -> Text {
  name = reference_name(analysis.sheet, analysis.sheet.reference)
  if analysis.sheet.reference is not :average | :pooled { return name }
  "{name} ({analysis.name(:first)} and {analysis.name(:second)})"
}

pub fn spreadsheet_rows(analysis: Analysis) -> List<List<Text>> {
  var rows: List<List<Text>> = [
    [
      "Region",
      "Raw rate per 1,000",
      "Adjusted rate per 1,000",
      "Raw rank",
      "Adjusted rank",
      "Why not ranked",
      "Reversals",
      "Order reverses with",
      "Reference",
    ],
  ]
  reference = weights_name(analysis)
  for line in lines_for(analysis) {
    rows.push([
      line.name,
      line.raw_rate,
      line.adjusted_rate,
      line.raw_rank,
      line.adjusted_rank,
      line.why_unranked,
      if line.reversal_count is some(count) { "{count}" } else { "unknown" },
      line.reversal_names,
      reference,
    ])
  }

  rows
}
