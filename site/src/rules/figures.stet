// Writes exact fractions for people to read. This is the only place where they're rounded.
import ./comparison { Comparison }
import ./fraction { Fraction }

// How many decimal places a rate per thousand is shown to.
pub type Places = Int where 1 <= it <= max_places

const max_places = 6

pub fn per_thousand(rate: read Fraction?, places: Places) -> Text {
  known = rate else return "unknown"
  sign = if known.sign() < 0 { "−" } else { "" }
  "{sign}{magnitude(known.mul(Fraction(1000, 1)), places)}"
}

pub fn signed(change: read Fraction?, places: Places) -> Text {
  sign = if change?.sign() == 1 { "+" } else { "" }
  "{sign}{per_thousand(change, places)}"
}

pub fn percent(share: Fraction) -> Text { "{magnitude(share.mul(Fraction(100, 1)), 1)}%" }

// Only a true zero is written as zero. Anything else that would round to it is "<0.1".
fn magnitude(value: Fraction, places: Places) -> Text {
  units = value.abs().rounded(places)
  if units.is_zero() and value.sign() != 0 { return "<0.{"1".pad_start(places, fill: '0')}" }
  digits = units.decimal().pad_start(places + 1, fill: '0')
  point = digits.size - places
  "{digits[..point].with_commas()}.{digits[point..]}"
}

// The fewest places that show which region is higher, both before and after adjustment.
pub fn places_for(comparison: Comparison) -> Places {
  (first, second) = (comparison.first, comparison.second)
  for places in 1..max_places {
    if shows_order(first.raw, second.raw, places)
        and shows_order(first.adjusted, second.adjusted, places) {
      return places
    }
  }

  max_places
}

fn shows_order(first: read Fraction?, second: read Fraction?, places: Places) -> Bool {
  (some(a), some(b)) = (first, second) else return true
  a.equals(b)
    or (a.rounded(places + 3) != b.rounded(places + 3)
      and not a.sub(b).rounded(places + 3).is_zero())
}

// Whether rates that add up exactly still appear to, once each has been rounded.
pub fn adds_up_as_shown(parts: [Fraction], total: Fraction, places: Places) -> Bool {
  var left = total.rounded(places + 3)
  for part in parts { left = left.sub(part.rounded(places + 3)) }
  left.is_zero()
}
