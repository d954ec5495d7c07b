// Where each of an extract's regions stands, under the weights of the finding.
import ./analysis { Analysis }
import ./bands { Band, Counts, Study, Weight }
import ./comparison { Rates }
import ./fraction { Fraction }
import ./levels { levels_of }
import ./rates { lacks_rate, least_adjusted_rate, raw_rate }
import ./regions { Region }
import ./standing_meaning {
  do_reverse, is_lower_adjusted, is_lower_raw, is_ranked, are_counts_of, has_adjusted_rate,
  is_region_complete, has_raw_rate, is_standing_in, least_of, raw_of, study_agrees,
}

// Why a region isn't ranked.
pub type Exclusion = total | incomplete | unknown_rate

pub data Ranks { raw: Int, adjusted: Int }

pub type Place = ranked(Ranks) | unranked(Exclusion)

// `region` and `reversals` are positions in the extract. There are no rates for a region with a
// count that's missing or bad, or with no people at all.
pub data Standing { region: Size, rates: Rates?, place: Place, reversals: List<Size> }

// Which of a region's two rates are known, or why neither is.
type Knowledge = incomplete | nobody | raw_only | both

// `least` is the adjusted rate, or the least that it could be. With no rates, neither is looked at.
data Measured {
  knowledge: Knowledge,
  raw: Fraction = Fraction(0, 1),
  least: Fraction = Fraction(0, 1),
}

// A region's rates as levels, which are quick to compare.
data Entrant { knowledge: Knowledge, is_total: Bool, raw: Int, least: Int }

pub fn standings(analysis: Analysis) -> List<Standing> {
  // Every region has one line, with its own rates, ranks and reversals.
  claim result.size == analysis.sheet.regions.size
  claim every i in 0..result.size {
    any line in result { line.region == i }
  }

  claim every line in result {
    is_standing_in(
      line,
      analysis.sheet.regions,
      analysis.sheet.rows_with_figures(),
      analysis.study.weights,
    )
  }

  claim every later in 0..result.size {
    every earlier in 0..later { comes_before(result[earlier], result[later]) }
  }

  found =
    in_extract_order(analysis.sheet.regions, analysis.sheet.used_rows(), analysis.study.weights)
  found.sorted_by(line => if line.place is :ranked(ranks) {
    ranks.adjusted
  } else {
    Int.max_value()
  })
}

fn in_extract_order(regions: [Region], rows: [Size], weights: [Weight]) -> List<Standing> {
  proved require rows.size == weights.size
  claim result.size == regions.size
  claim every i, line in result {
    line.region == i and is_standing_in(line, regions, rows, weights)
  }

  measured = regions.map(region => measure(region, rows, weights))
  raw = levels_of(measured.map(own => own.raw))
  least = levels_of(measured.map(own => own.least))
  field = List.filled_by(regions.size, i => Entrant {
    raw: raw[i],
    least: least[i],
    knowledge: measured[i].knowledge,
    is_total: regions[i].is_total,
  })

  // The levels compare as the exact rates do, so they give the same ranks and reversals.
  prove are_entrants_for(field, regions, rows, weights)
  prove every i in 0..regions.size { has_same_standing(i, field, regions, rows, weights) }

  List.filled_by(regions.size, i => Standing {
    region: i,
    rates: measured[i].rates(),
    place: place_of(field[i], field),
    reversals: reversals_of(field[i], field),
  })
}

fn Measured.rates(self) -> Rates? {
  match @knowledge {
    :incomplete | :nobody => none
    :raw_only => Rates { raw: @raw, adjusted: none }
    :both => Rates { raw: @raw, adjusted: @least }
  }
}

fn Entrant.is_ranked(self) -> Bool { @knowledge == :both and not @is_total }

fn place_of(own: Entrant, field: [Entrant]) -> Place {
  if own.is_total { return :unranked(:total) }
  if own.knowledge == :incomplete { return :unranked(:incomplete) }
  if own.knowledge != :both { return :unranked(:unknown_rate) }
  :ranked(Ranks {
    raw: 1 + field.count(other => other.is_ranked() and other.raw > own.raw),
    adjusted: 1 + field.count(other => other.is_ranked() and other.least > own.least),
  })
}

fn reversals_of(own: Entrant, field: [Entrant]) -> List<Size> {
  claim result == range_list(0, field.size)
    .filter(i => is_overtaken(own, field[i]) or is_overtaken(field[i], own))

  var found = List<Size>()
  for index, other in field {
    if is_overtaken(own, other) or is_overtaken(other, own) { found.push(index) }
  }

  found
}

fn is_overtaken(own: Entrant, other: Entrant) -> Bool {
  own.knowledge == :both
    and other.knowledge is :raw_only | :both
    and other.raw < own.raw
    and own.least < other.least
}

// The region is put on both sides of a study, so that its rates come from the finding's own code.
fn measure(region: Region, rows: [Size], weights: [Weight]) -> Measured {
  proved require rows.size == weights.size
  claim (result.knowledge != :incomplete) == is_region_complete(region, rows)
  claim (result.knowledge is :raw_only | :both) == has_raw_rate(region, rows)
  claim (result.knowledge == :both) == has_adjusted_rate(region, rows, weights)
  claim if has_raw_rate(region, rows) {
    result.raw.value() == raw_of(region, rows)
      and result.least.value() == least_of(region, rows, weights, rows.size)
  }

  bands = read_bands(region, rows) else return Measured { knowledge: :incomplete }
  if bands.all(band => band.first.people == 0) { return Measured { knowledge: :nobody } }
  study = Study { bands, weights }
  proof study_agrees(study, :first, region, rows)
  var knowledge = Knowledge.both
  for i in 0..bands.size {
    invariant (knowledge == :both) == every done in 0..i { not lacks_rate(study, :first, done) }
    invariant knowledge is :raw_only | :both

    if lacks_rate(study, :first, i) { knowledge = :raw_only }
  }

  Measured { knowledge, raw: raw_rate(study, :first), least: least_adjusted_rate(study, :first) }
}

fn read_bands(region: Region, rows: [Size]) -> List<Band>? {
  claim (result is not none) == is_region_complete(region, rows)
  claim if result is some(bands) { are_counts_of(bands, :first, region, rows) }

  var bands = List<Band>()
  for row in rows {
    entry = region.entries[row]
    people = entry.count(:people) catch _ { return none }
    admissions = entry.count(:admissions) catch _ { return none }
    counts = Counts { people, admissions }
    bands.push(Band { label: "", first: counts, second: counts })
  }

  bands
}

// The definitions below are for claims.

spec fn comes_before(a: Standing, b: Standing) -> Bool {
  match (a.place, b.place) {
    (:ranked(x), :ranked(y)) =>
      x.adjusted < y.adjusted or (x.adjusted == y.adjusted and a.region < b.region)
    (:ranked(_), :unranked(_)) => true
    (:unranked(_), :ranked(_)) => false
    (:unranked(_), :unranked(_)) => a.region < b.region
  }
}

spec fn are_entrants_for(
  field: [Entrant],
  regions: [Region],
  rows: [Int],
  weights: [Weight],
) -> Bool {
  field.size == regions.size
    and (every i, own in field {
      (own.knowledge is :raw_only | :both) == has_raw_rate(regions[i], rows)
        and (own.knowledge == :both) == has_adjusted_rate(regions[i], rows, weights)
        and own.is_total == regions[i].is_total
    })
    and every i, own in field {
      every j, other in field {
        if own.knowledge is :raw_only | :both and other.knowledge is :raw_only | :both {
          (own.raw < other.raw) == is_lower_raw(regions[i], regions[j], rows)
            and (own.least < other.least)
              == is_lower_adjusted(regions[i], regions[j], rows, weights)
        }
      }
    }
}

spec fn has_same_standing(
  index: Int,
  field: [Entrant],
  regions: [Region],
  rows: [Int],
  weights: [Weight],
) -> Bool {
  require 0 <= index < field.size and field.size == regions.size

  (own, region) = (field[index], regions[index])
  range_list(0, field.size).filter(i => is_overtaken(own, field[i]) or is_overtaken(field[i], own))
      == range_list(0, regions.size).filter(i => do_reverse(region, regions[i], rows, weights))
    and (if own.is_ranked() {
      field.count(other => other.is_ranked() and other.raw > own.raw) == regions.count(
        other => is_ranked(other, rows, weights) and is_lower_raw(region, other, rows)
      )
        and field.count(other => other.is_ranked() and other.least > own.least) == regions.count(
          other => is_ranked(other, rows, weights)
            and is_lower_adjusted(region, other, rows, weights)
        )
    })
}
