// Where each of an extract's regions stands, under the weights of the finding.
import ./analysis { Analysis }
import ./bands { Band, Counts, Study, Weight }
import ./comparison { Rates }
import ./fraction { Fraction }
import ./levels { levels_of }
import ./rates { lacks_rate, least_adjusted_rate, raw_rate }
import ./regions { Region, max_regions }

// Why a region isn't ranked.
pub type Exclusion = total | incomplete | unknown_rate

pub data Ranks { raw: Int, adjusted: Int }

pub type Place = ranked(Ranks) | unranked(Exclusion)

// `region` and `reversals` are positions in the extract. There are no rates for a region with a
// count that's missing or bad, or with no people at all.
pub data Standing { region: Size, rates: Rates?, place: Place, reversals: List<Size> }

// `least` is the adjusted rate, or the least that it could be if it isn't known.
data Measured { raw: Fraction, least: Fraction, is_known: Bool }

// A region's rates as levels, which are quick to compare.
data Entrant { raw: Int, least: Int, has_rates: Bool, is_known: Bool, exclusion: Exclusion? }

pub fn standings(analysis: Analysis) -> List<Standing> {
  (regions, rows) = (analysis.sheet.regions, analysis.sheet.used_rows())
  counts = regions.map(region => read_region(region, rows))
  measured = counts.map(own => measure(try own, analysis.study.weights))

  // A region with no rates needs a level too, which is never looked at.
  raw = levels_of(measured.map(own => own?.raw else Fraction(0, 1)))
  least = levels_of(measured.map(own => own?.least else Fraction(0, 1)))
  field = List.filled_by(regions.size, i => {
    is_known = measured[i]?.is_known == true
    Entrant {
      raw: raw[i],
      least: least[i],
      has_rates: measured[i] is not none,
      is_known,
      exclusion: exclusion_of(regions[i].is_total, counts[i] is not none, is_known),
    }
  })

  found = List.filled_by(regions.size, i => Standing {
    region: i,
    rates: measured[i].map(own => Rates {
      raw: own.raw,
      adjusted: if own.is_known { own.least } else { none },
    }),
    place: place_of(field[i], field),
    reversals: reversals_of(field[i], field),
  })

  found.sorted_by(line => if line.place is :ranked(ranks) {
    ranks.adjusted
  } else {
    max_regions + 1
  })
}

table exclusion_of(is_total: Bool, is_complete: Bool, is_known: Bool) -> Exclusion? {
  true | _     | _     => Exclusion.total
  _    | false | _     => Exclusion.incomplete
  _    | _     | false => Exclusion.unknown_rate
  _    | _     | _     => none
}

fn place_of(own: Entrant, field: [Entrant]) -> Place {
  if own.exclusion is some(why) { return :unranked(why) }
  :ranked(Ranks {
    raw: 1 + field.count(other => other.exclusion is none and other.raw > own.raw),
    adjusted: 1 + field.count(other => other.exclusion is none and other.least > own.least),
  })
}

fn reversals_of(own: Entrant, field: [Entrant]) -> List<Size> {
  var found = List<Size>()
  for index, other in field {
    if is_overtaken(own, other) or is_overtaken(other, own) { found.push(index) }
  }

  found
}

fn is_overtaken(own: Entrant, other: Entrant) -> Bool {
  own.is_known and other.has_rates and other.raw < own.raw and own.least < other.least
}

fn read_region(region: Region, rows: [Size]) -> List<Counts>? {
  var found = List<Counts>()
  for row in rows {
    entry = region.entries[row]
    found.push(Counts {
      people: try entry.count(:people),
      admissions: try entry.count(:admissions),
    })
  }

  found
}

// The region is put on both sides of a study, so that its rates come from the finding's own code.
fn measure(counts: [Counts], weights: [Weight]) -> Measured? {
  if counts.all(band => band.people == 0) { return none }
  study = Study { bands: counts.map(own => Band { label: "", first: own, second: own }), weights }
  var is_known = true
  for i in 0..counts.size {
    if lacks_rate(study, :first, i) { is_known = false }
  }

  Measured { raw: raw_rate(study, :first), least: least_adjusted_rate(study, :first), is_known }
}
