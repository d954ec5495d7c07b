// Writes exact fractions for people to read. This is the only place where they're rounded.
import big { Integer }
import ./comparison { Comparison }
import ./fraction { Fraction, Ratio, are_equal, is_less, minus, nearest, ratio, size_of, times }

part lemmas/figures

// How many decimal places a rate per thousand is shown to.
pub type Places = Int where 1 <= it <= max_places

const max_places = 6

pub fn per_thousand(rate: read Fraction?, places: Places) -> Text {
  claim result == rate_text(rate, places, "")

  known = rate else return "unknown"
  sign = if known.sign() < 0 { "−" } else { "" }
  "{sign}{magnitude(known.mul(Fraction(1000, 1)), places)}"
}

pub fn signed(change: read Fraction?, places: Places) -> Text {
  claim result == rate_text(change, places, "+")

  sign = if change?.sign() == 1 { "+" } else { "" }
  "{sign}{per_thousand(change, places)}"
}

pub fn percent(share: Fraction) -> Text {
  claim result == unsigned(times(share.value(), ratio(100, 1)), 1) + "%"

  "{magnitude(share.mul(Fraction(100, 1)), 1)}%"
}

// Only a true zero is written as zero. Anything else that would round to it is "<0.1".
fn magnitude(value: Fraction, places: Places) -> Text {
  claim result == unsigned(value.value(), places)

  units = value.abs().rounded(places)
  if units.is_zero() and value.sign() != 0 { return "<0.{"1".pad_start(places, fill: '0')}" }
  parts =
    units.div_rem_floor(Integer.from_int(10.pow(places))) else panic("no power of ten is zero")
  (whole, decimals) = (parts.quotient.decimal(), parts.remainder.decimal())
  "{whole.with_commas()}.{decimals.pad_start(places, fill: '0')}"
}

// The fewest places that show which region is higher, both before and after adjustment.
pub fn places_for(comparison: Comparison) -> Places {
  claim are_enough(result, comparison) or result == 6
  claim every fewer in 1..result { not are_enough(fewer, comparison) }

  (first, second) = (comparison.first, comparison.second)
  for places in 1..max_places {
    if shows_order(first.raw, second.raw, places)
        and shows_order(first.adjusted, second.adjusted, places) {
      return places
    }
  }

  max_places
}

fn shows_order(first: read Fraction?, second: read Fraction?, places: Places) -> Bool {
  claim result == look_apart(first, second, places)

  (some(a), some(b)) = (first, second) else return true
  a.equals(b)
    or (a.rounded(places + 3).compare(b.rounded(places + 3)) != 0
      and not a.sub(b).rounded(places + 3).is_zero())
}

// Whether rates that add up exactly still appear to, once each has been rounded.
pub fn adds_up_as_shown(parts: [Fraction], total: Fraction, places: Places) -> Bool {
  claim result == (shown_sum(parts, places) == shown_units(total.value(), places))

  var left = total.rounded(places + 3)
  for index, part in parts {
    invariant left.value() == shown_units(total.value(), places) - shown_sum(parts[..index], places)

    left = left.sub(part.rounded(places + 3))
  }

  left.is_zero()
}

// The definitions below are for claims.

pub spec fn rate_text(rate: Fraction?, places: Places, plus: Str) -> [u8] {
  known = rate else return "unknown"
  sign = if known.value().top < 0 { "−" } else if known.value().top > 0 { plus } else { "" }
  sign + unsigned(thousandfold(known.value()), places)
}

spec fn thousandfold(rate: Ratio) -> Ratio { times(rate, ratio(1000, 1)) }

spec fn unsigned(value: Ratio, places: Places) -> [u8] {
  require value.bottom > 0

  units = nearest(size_of(value), places)
  if units == 0 and value.top != 0 {
    "<" + with_point(1, places)
  } else {
    with_point(units, places)
  }
}

spec fn with_point(units: Int, places: Places) -> [u8] {
  (whole, decimals) = (units / 10.power(places), units % 10.power(places))
  decimal_with_commas(whole) + "." + signed_decimal(decimals).pad_start(places, '0')
}

// The figure that's shown for a rate, in units of its last place.
spec fn shown_units(rate: Ratio, places: Places) -> Int {
  require rate.bottom > 0
  claim result == nearest(rate, places + 3) by { cases places }

  nearest(thousandfold(rate), places)
}

spec fn shown_sum(parts: [Fraction], places: Places) -> Int {
  parts.sum(part => shown_units(part.value(), places))
}

// Unequal rates look unequal, and the gap between them doesn't round to zero.
spec fn look_apart(first: Fraction?, second: Fraction?, places: Places) -> Bool {
  if first is some(a) and second is some(b) and not are_equal(a.value(), b.value()) {
    shown_units(a.value(), places) != shown_units(b.value(), places)
      and shown_units(minus(a.value(), b.value()), places) != 0
  }
}

spec fn are_enough(places: Places, comparison: Comparison) -> Bool {
  look_apart(comparison.first.raw, comparison.second.raw, places)
    and look_apart(comparison.first.adjusted, comparison.second.adjusted, places)
}

// Rounding never gives a figure the wrong sign, or turns an unknown or a small one into zero.
pub proof fn figures_never_mislead(figure: Fraction?, places: Places) {
  claim is_faithful(per_thousand(figure, places), figure)
  claim is_faithful(signed(figure, places), figure)
  claim signed(figure, places).starts_with("+") == (figure is some(known) and known.value().top > 0)

  if figure is some(known) { unsigned_is_faithful(thousandfold(known.value()), places) }
}

spec fn is_faithful(text: [u8], figure: Fraction?) -> Bool {
  known = figure else return text == "unknown"
  text != "unknown"
    and text.starts_with("−") == (known.value().top < 0)
    and has_nonzero_digit(text) == (known.value().top != 0)
}

spec fn has_nonzero_digit(text: [u8]) -> Bool {
  any byte in text { '1' <= byte <= '9' }
}

// Rounding never shows the lower of two rates as the higher.
pub proof fn rounding_keeps_order(low: Fraction, high: Fraction, places: Places) {
  require not is_less(high.value(), low.value())
  claim shown_units(low.value(), places) <= shown_units(high.value(), places)

  nearest_keeps_order(low.value(), high.value(), places + 3)
}
