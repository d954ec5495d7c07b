import ./helpers { is_per_thousand, study_of }

expect band_rate(Counts { people: 0, admissions: 0 }) is none
expect is_per_thousand(band_rate(Counts { people: 50, admissions: 0 }), 0)
expect is_per_thousand(band_rate(Counts { people: 50, admissions: 60 }), 1200)

test "a raw rate follows the region's age mix, and an adjusted rate the reference's" {
  study = study_of([(400, 20, 800, 48), (600, 120, 200, 50)], [3, 1])
  expect is_per_thousand(raw_rate(study, :first), 140)
  expect is_per_thousand(raw_rate(study, :second), 98)
  expect adjusted_rate(study, :first)?.equals(Fraction(875, 10_000)) == true
  expect adjusted_rate(study, :second)?.equals(Fraction(1075, 10_000)) == true
  expect own_share(study, :second, 1).equals(Fraction(1, 5))
}

test "an empty band makes the adjusted rate unknown, but only if the reference has people there" {
  expect adjusted_rate(study_of([(400, 20, 800, 48), (0, 0, 200, 50)], [3, 1]), :first) is none
  study = study_of([(400, 20, 800, 48), (0, 0, 200, 50)], [3, 0])
  expect is_per_thousand(adjusted_rate(study, :first), 50)
}
