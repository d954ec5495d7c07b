// The figures that an analyst enters, once they've been read as numbers.

pub type Side = first | second

pub table Side.other(self) -> Side {
  :first  => :second
  :second => :first
}

// Twelve digits hold a century of person-years for the whole world.
pub const max_count = 999_999_999_999

pub type Count = Int where 0 <= it <= max_count

// One person can be admitted many times, so there may be more admissions than people.
pub data Counts { people: Count, admissions: Count } where people > 0 or admissions == 0

pub data Band { label: Text, first: Counts, second: Counts }

// The size of one age band in the reference population. Only the proportions matter.
pub type Weight = i128 where it >= 0

pub fn Band.counts(self, side: Side) -> Counts {
  match side {
    :first => @first
    :second => @second
  }
}

pub fn total_people(bands: [Band], side: Side) -> Int {
  bands.sum(band => band.counts(side).people)
}

pub fn total_admissions(bands: [Band], side: Side) -> Int {
  bands.sum(band => band.counts(side).admissions)
}

// All that's needed to compare two regions. `weights` has the reference's size in each band.
pub data Study { bands: List<Band>, weights: List<Weight> }
  where weights.size == bands.size
    and weights.any(weight => weight > 0)
    and total_people(bands, :first) > 0
    and total_people(bands, :second) > 0
