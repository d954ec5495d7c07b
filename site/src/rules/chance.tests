import ./helpers { analysis_of }

// Each band has half the weight, so the margin is 1.96 × 0.5 × √400 ÷ 1,000.
expect chance_note(analysis_of(["|1000|50|1000|40", "|1000|160|1000|150"]))
  == "Chance could move the rate part by about ±19.60 (95%), so it may be only noise."

expect chance_note(analysis_of(["|1000|59|1000|0", "|1000|190|1000|150"]))
  == "Chance could move the rate part by about ±19.60 (95%), so it’s unlikely to be only noise."

expect chance_note(analysis_of(["|1000|50|1000|40", "|0|0|1000|150"])) is none

test "a rate part just beyond the margin isn't called noise, in either direction" {
  // North's raw rate is the higher, and its rate part is 20 or 19 above zero, or as far below.
  (young, ending) = each(
    ("90|1000|50", "it’s unlikely to be only noise."),
    ("89|1000|51", "it may be only noise."),
    ("51|1000|89", "it may be only noise."),
    ("50|1000|90", "it’s unlikely to be only noise."),
  )
  lines = ["|1000|{young}|1", "|1000|130|1000|130|1", "|1000|500|0|0|0"]
  expect chance_note(analysis_of([lines[0], lines[1], lines[2]], reference: :custom))
    == "Chance could move the rate part by about ±19.60 (95%), so {ending}"
}

expect chance_note(analysis_of(["|1000|50|1000|50", "|1000|150|1000|150"]))
  == "Chance could move the rate part by about ±19.60 (95%)."

// The margin is 1.96 × √(12,000 ÷ 60,000² + 800 ÷ 80,000²) per 1,000.
expect chance_note(analysis_of(["|60,000,000|12,000|80,000,000|800"]))
  == "Chance could move the rate part by about ±0.0036 (95%), so it’s unlikely to be only noise."

test "a margin of any size is shown to within a twentieth of itself" {
  for digits in 0..12 {
    for admissions in [1, 3, 14, 250, 70_000, 999_999_999_999] {
      people = 10.pow(digits)
      note = chance_note(analysis_of(["|{people}|{admissions}|{people}|{admissions}"])) else ""
      shown = (note.cut_text("±").1 else "").cut(' ').0.replace(",", "").to_float() else 0.0
      margin = 1960.0 * F64(2 * admissions).sqrt() / F64(people)
      expect (shown - margin).abs() <= margin / 20.0
    }
  }
}

// At South's rate North would expect 3 admissions, and see 1 or none in a fifth of all years.
expect chance_note(analysis_of(["|100|1|1,000,000|30,000"]))?.ends_with("may be only noise.")
  == true

type Expected = Int where 1 <= it <= 25

test "where the true rates are equal, at most one year in twenty is said to be more than noise" (
  expected: Expected,
  is_north_small: Bool,
) {
  // The small region has 100 old people. The rest are so many that their luck doesn't matter.
  large = "1,000,000,000|{expected * 10_000_000}"
  var likelihood = (-F64(expected)).exp(), false_alarms = 0.0
  for seen in 0..expected * 2 + 10 {
    old_band = if is_north_small { "|100|{seen}|{large}" } else { "|{large}|100|{seen}" }
    note = chance_note(analysis_of(["|{large}|{large}", old_band])) else panic("there's a split")
    if not note.ends_with("(95%).") and not note.ends_with("may be only noise.") {
      false_alarms += likelihood
    }

    likelihood *= F64(expected) / F64(seen + 1)
  }

  expect false_alarms <= 0.05
}
