expect european.sum(group => group.1) == 100_000
expect world.sum(group => group.1) == 1_000_000
expect united_states.sum(group => group.1) == 1_000_000

expect regroup(european, ["0–14", "15–64", "65+"]) == [16_000, 64_500, 19_500]
expect regroup(world, ["65+", "Under 15", "15 to 64"]) == [82_322, 261_409, 656_269]
expect regroup(united_states, ["0", "1–84", "85+"]) == [13_818, 970_674, 15_508]

expect regroup(european, ["Young", "65+"]) fails Misfit.unreadable("Young")
expect regroup(european, ["0–17", "18+"]) fails Misfit.splits_group("0–17")
expect regroup(united_states, ["0–89", "90+"]) fails Misfit.splits_group("0–89")
expect regroup(european, ["0–14", "20+"]) fails Misfit.missing(15)
expect regroup(european, ["0–64", "65–84"]) fails Misfit.missing(85)
expect regroup(european, ["0–64", "60+"]) fails Misfit.repeated(60)

// A label for each five years from birth, and then one for `oldest` and over.
fn five_year_labels(oldest: Int) -> List<Text> {
  List.filled_by(oldest / 5, index => "{index * 5}–{index * 5 + 4}") + ["{oldest}+"]
}

fn with_infants_apart(oldest: Int) -> List<Text> {
  infants: List<Text> = ["0", "1–4"]
  infants + five_year_labels(oldest)[1..]
}

fn per_million(sizes: [Int]) -> List<Weight> {
  sizes.map(size => Weight((size * 2_000_000 + sizes.sum()) / (sizes.sum() * 2)))
}

// The next three tests pin every group. Each has its standard in another form than the code's, so
// that a slip in one is unlikely to be in both. They too were written without the sources at hand.

test "each group of the European standard has its size" {
  hundreds = [10, 40, 55, 55, 55, 60, 60, 65, 70, 70, 70, 70, 65, 60, 55, 50, 40, 25, 15, 8, 2]
  expect regroup(european, with_infants_apart(95)) == hundreds.map(size => Weight(size * 100))
}

test "each group of the WHO standard is its percentage, scaled to a million" {
  thousandths_of_a_percent = [
    8860, 8690, 8600, 8470, 8220, 7930, 7610, 7150, 6590, 6040, 5370,
    4550, 3720, 2960, 2210, 1520, 910, 440, 150, 40, 5,
  ]
  var expected = per_million(thousandths_of_a_percent)

  // The rounded groups come to one short of a million, and 90–94 makes that up.
  expected[18] += 1
  expect regroup(world, five_year_labels(100)) == expected
}

test "each group of the US standard is its projected thousands, scaled to a million" {
  thousands = [
    3795, 15_192, 19_920, 20_057, 19_820, 18_257, 17_722, 19_511, 22_180, 22_479,
    19_806, 17_224, 13_307, 10_654, 9410, 8726, 7415, 4900, 4259,
  ]
  var expected = per_million(thousands)

  // The rounded groups come to two over a million, and 25–29 and 75–79 each give up one.
  for index in [6, 16] { expected[index] -= 1 }
  expect regroup(united_states, with_infants_apart(85)) == expected
}
