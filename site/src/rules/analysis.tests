// These tests draw whole tables, and judge what's made of them by how they were built.
import sim
import ./helpers { sheet_of }
import ./sheet { Reference }
import ./wording { advice, notice_heading }

type Drawn = (u8, u8, u8, u8)
type DrawnBands = List<Drawn> where 2 <= it.size <= 12

// A row for the five-year bands from `first` to `last`. The oldest band has no end.
fn line_for(bands: [Drawn], first: Size, last: Size, do_ranges_meet: Bool = false) -> Text {
  end = last * 5 + if do_ranges_meet { 5 } else { 4 }
  label = if last == bands.size - 1 { "{first * 5}+" } else { "{first * 5}–{end}" }
  "{label}|{summed(bands[first..last + 1])}"
}

// Each band has people in both regions.
fn summed(bands: [Drawn]) -> Text {
  "{bands.sum(band => Int(band.0) + 1)}|{bands.sum(band => Int(band.1))}|"
    + "{bands.sum(band => Int(band.2) + 1)}|{bands.sum(band => Int(band.3))}"
}

type Repeat = named_total | unnamed_total | wider_band | single_age

// A row whose people are all in the bands already.
fn repeating_line(bands: [Drawn], repeat: Repeat, do_ranges_meet: Bool) -> Text {
  first = Sim.below(bands.size)
  last = first + Sim.below(bands.size - first)
  match repeat {
    :named_total => {
      label = ["TOTALS", "Subtotal", "Total:", "65+ toTal", "All ages"][Sim.below(5)]
      "{label}|{summed(bands[first..last + 1])}"
    }
    :unnamed_total => "{["", "All", "Persons", "Gesamt"][Sim.below(4)]}|{summed(bands)}"
    :wider_band => line_for(bands, first, last, do_ranges_meet: do_ranges_meet)
    :single_age => "{Sim.below(bands.size * 5)}|1|0|1|0"
  }
}

test "a row that repeats people is named, wherever it is and whatever the reference" (
  bands: DrawnBands,
  repeat: Repeat,
  reference: Reference,
  do_ranges_meet: Bool,
) {
  var lines =
    List.filled_by(bands.size, i => "{line_for(bands, i, i, do_ranges_meet: do_ranges_meet)}|1")
  extra = repeating_line(bands, repeat, do_ranges_meet)
  row = Sim.below(lines.size + 1)

  // With no figures the row is left out. Ranges that meet only fail to fit a standard.
  lines.insert(row, extra.cut('|').0)
  without = analyze(sheet_of(lines.map(line => line[..]), reference: reference))
  if do_ranges_meet and reference is :european | :world | :united_states {
    expect without is :blocked(:misfit(:splits_group(_)))
  } else if reference == :all_regions {
    // An ordinary sheet doesn't offer this one.
    expect without is :blocked(:empty_reference)
  } else {
    expect without is :ready(_)
  }

  lines[row] = "{extra}|1"
  doubled = sheet_of(lines.map(line => line[..]), reference: reference)
  :blocked(obstacle) = analyze(doubled) else panic("a row is counted twice")
  said = advice(doubled, obstacle)
  expect notice_heading(doubled, obstacle) == "Some people are counted twice"
  expect not said.is_empty()
  expect said.all(line => line.contains(doubled.label(row)) and line.contains("counted twice"))
}
