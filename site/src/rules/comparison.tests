import ./contributions { band_contribution }
import ./helpers { Figures, is_per_thousand, study_of }

test "a gap of 42 splits into 62 for age and -20 for rates, whichever region is listed first" {
  is_swapped = each(false, true)
  rows: List<Figures> = [(400, 20, 800, 48), (600, 120, 200, 50)]
  listed = if is_swapped { rows.map(row => (row.2, row.3, row.0, row.1)) } else { rows }
  found = compare(study_of(listed, [3, 1]))
  expect found.higher == if is_swapped { Side.second } else { Side.first }
  expect is_per_thousand(found.gap, 42)
  expect is_per_thousand(found.split?.age_part, 62)
  expect is_per_thousand(found.split?.rate_part, -20)
  expect found.is_reversed
}

test "a tie before or after adjustment isn't a reversal" {
  expect not compare(study_of([(400, 20, 800, 40), (600, 120, 200, 40)], [1, 1])).is_reversed
  expect not compare(study_of([(400, 20, 800, 80), (600, 120, 200, 60)], [1, 1])).is_reversed
}

test "a reversal by one admission among billions is found" {
  young: Figures = (400_000_000_000, 20_000_000_000, 800_000_000_000, 40_000_000_001)
  old: Figures = (600_000_000_000, 120_000_000_000, 200_000_000_000, 40_000_000_000)
  expect compare(study_of([young, old], [1, 1])).is_reversed
}

test "an unknown rate isn't taken for zero, which would look like a reversal here" {
  found = compare(study_of([(1000, 100, 900, 45), (0, 0, 100, 30)], [1, 1]))
  expect is_per_thousand(found.gap, 25)
  expect found.split is none and not found.is_reversed
}

test "a reversal that no value of the unknown rate could undo is found" {
  found = compare(study_of([(100, 5, 1000, 100), (900, 180, 0, 0)], [9, 1]))
  expect found.split is none and found.is_reversed
}

test "both parts match the textbook's sums over the bands" (
  first: (u16, u16, u16, u16, u8),
  rest: List<(u16, u16, u16, u16, u8)>,
) {
  drawn = [first] + rest[..min(rest.size, 8)]
  rows: List<Figures> = drawn.map(row => (Int(row.0) + 1, Int(row.1), Int(row.2) + 1, Int(row.3)))
  weights = drawn.map(row => Int(row.4) + 1)
  var age_part = 0.0, rate_part = 0.0
  for i, row in rows {
    weight = F64(weights[i]) / F64(weights.sum())
    (share_a, rate_a) = (F64(row.0) / F64(rows.sum(it => it.0)), F64(row.1) / F64(row.0))
    (share_b, rate_b) = (F64(row.2) / F64(rows.sum(it => it.2)), F64(row.3) / F64(row.2))
    age_part += (share_a - weight) * rate_a - (share_b - weight) * rate_b
    rate_part += weight * (rate_a - rate_b)
  }

  found = compare(study_of(rows, weights.map(weight => i128(weight))))
  split = found.split else panic("every band has people")
  direction = if found.higher == :first { 1.0 } else { -1.0 }
  expect (split.age_part.to_float() - direction * age_part).abs() < 0.000000001
  expect (split.rate_part.to_float() - direction * rate_part).abs() < 0.000000001
}

test "the bands' contributions add up to the rate part" {
  study = study_of([(400, 40, 800, 48), (600, 120, 200, 48), (0, 0, 5, 1)], [3, 1, 0])
  for index, expected in [30, -10, 0] {
    expect is_per_thousand(band_contribution(study, :first, index), expected)
  }

  expect is_per_thousand(compare(study).split?.rate_part, 20)
  expect band_contribution(Study { ..study, weights: [3, 1, 1] }, :first, 2) is none
}
