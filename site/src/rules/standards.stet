// Published standard populations, and how they're regrouped into an analyst's own bands.
import ./ages { AgeRange, read_ages }
import ./bands { Weight }

part lemmas/standards

// Each is a list of age groups, as the first age in the group and its number of people.
pub type Standard = List<(Int, Int)>

// Eurostat's European Standard Population of 2013, per 100,000.
pub const european: Standard = [
  (0, 1000), (1, 4000), (5, 5500), (10, 5500), (15, 5500), (20, 6000), (25, 6000),
  (30, 6500), (35, 7000), (40, 7000), (45, 7000), (50, 7000), (55, 6500), (60, 6000),
  (65, 5500), (70, 5000), (75, 4000), (80, 2500), (85, 1500), (90, 800), (95, 200),
]

// The WHO World Standard for 2000–2025, per million.
pub const world: Standard = [
  (0, 88569), (5, 86870), (10, 85970), (15, 84670), (20, 82171), (25, 79272), (30, 76073),
  (35, 71475), (40, 65877), (45, 60379), (50, 53681), (55, 45484), (60, 37187), (65, 29590),
  (70, 22092), (75, 15195), (80, 9097), (85, 4398), (90, 1500), (95, 400), (100, 50),
]

// The 2000 US Standard Population, per million.
pub const united_states: Standard = [
  (0, 13818), (1, 55317), (5, 72533), (10, 73032), (15, 72169), (20, 66478), (25, 64529),
  (30, 71044), (35, 80762), (40, 81851), (45, 72118), (50, 62716), (55, 48454), (60, 38793),
  (65, 34264), (70, 31773), (75, 26999), (80, 17842), (85, 15508),
]

pub type Misfit =
  | unreadable(label: Text)
  | splits_group(label: Text)
  | missing(age: Int)
  | repeated(age: Int)

// The standard's size in each band. Each of its groups has to lie wholly in just one of the bands.
pub fn regroup(standard: Standard, labels: [Text]) -> List<Weight> {
  claim succeeds == fits(standard, labels)
  claim if succeeds {
    result.size == labels.size and every i, label in labels {
      read_ages(label) is some(range) and result[i] == people_in(standard, range)
    }
  }

  // Nobody in the standard is lost, or counted twice.
  claim if succeeds { result.sum() == standard.sum(group => group.1) }

  var ranges = List<AgeRange>()
  for index, label in labels {
    invariant ranges.size == index and every i in 0..index { read_ages(labels[i]) == ranges[i] }
    invariant every group in standard {
      ranges.count(range => range.has(group.0))
        == labels[..index].count(done => names_age(done, group.0))
    }

    range = read_ages(label) else fail Misfit.unreadable(label)
    if not follows_groups(standard, range) { fail Misfit.splits_group(label) }
    ranges.push(range)
  }

  for (age, _) in standard {
    holders = ranges.count(range => range.has(age))
    if holders == 0 { fail Misfit.missing(age) }
    if holders > 1 { fail Misfit.repeated(age) }
  }

  proof everyone_is_placed(standard, ranges)
  ranges.map(range => size_in(standard, range))
}

fn size_in(standard: Standard, range: AgeRange) -> Weight {
  claim result == people_in(standard, range)

  Weight(standard.sum(((age, people)) => if range.has(age) { people } else { 0 }))
}

fn follows_groups(standard: Standard, range: AgeRange) -> Bool {
  starts = standard.map(group => group.0)
  last = range.last else return starts.has(range.first)
  starts.has(range.first) and starts.has(last + 1)
}

// The definitions below are for claims.

pub spec fn people_in(standard: Standard, range: AgeRange) -> Int {
  standard.sum(group => part_in(group, range))
}

spec fn part_in(group: (Int, Int), range: AgeRange) -> Int {
  if range.includes(group.0) { group.1 } else { 0 }
}

// The labels begin and end where the standard's groups do, and each group is in just one of them.
pub spec fn fits(standard: Standard, labels: [Text]) -> Bool {
  (every label in labels {
    read_ages(label) is some(range)
      and begins_group(standard, range.first)
      and (if range.last is some(last) { begins_group(standard, last + 1) })
  }) and every group in standard { labels.count(label => names_age(label, group.0)) == 1 }
}

spec fn names_age(label: Str, age: Int) -> Bool {
  read_ages(label) is some(range) and range.includes(age)
}

spec fn begins_group(standard: Standard, age: Int) -> Bool {
  any group in standard { group.0 == age }
}
