// Finds figures in an analyst's own reference that can each be read, but not side by side.
import ./numbers { Notation, notation_of }

pub type Clash = percent_sign(signed: Text, bare: Text) | point(dotted: Text, whole: Text)

// Only the proportions matter, so "12.500" beside "7.500" is the same mix however it's read. Beside
// "950" it isn't, unless a figure such as "7.5" shows that the point is a decimal one.
pub fn find_clash(figures: [Text]) -> Clash? {
  claim (result is none) == have_one_reading(figures)

  (dotted, whole) = (first_written(figures, :dotted), first_written(figures, :whole))
  decimal = first_written(figures, :decimal)
  if first_written(figures, :percentage) is some(signed) {
    return Clash.percent_sign(signed, try (decimal else dotted else whole))
  }

  if decimal is none { Clash.point(try dotted, try whole) } else { none }
}

fn first_written(figures: [Text], notation: Notation) -> Text? {
  figures.first_where(figure => notation_of(figure) == notation)
}

// The definitions below are for claims.

pub spec fn have_one_reading(figures: [Text]) -> Bool {
  opaque

  (if include(figures, :percentage) {
    every other: Notation { other == :percentage or not include(figures, other) }
  }) and (if include(figures, :dotted) and include(figures, :whole) { include(figures, :decimal) })
}

spec fn include(figures: [Text], notation: Notation) -> Bool {
  any figure in figures { notation_of(figure) == notation }
}
