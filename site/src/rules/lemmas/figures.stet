part of figures

proof fn nearest_keeps_order(low: Ratio, high: Ratio, places: Int) {
  require low.bottom > 0 and high.bottom > 0 and places >= 0 and not is_less(high, low)
  claim nearest(low, places) <= nearest(high, places)

  scale = 10.power(places)
  prove scale > 0
  if low.top >= 0 {
    halves_up_keep_order(low, high, scale)
  } else if high.top < 0 {
    halves_up_keep_order(size_of(high), size_of(low), scale)
  }
}

proof fn halves_up_keep_order(low: Ratio, high: Ratio, scale: Int) {
  require low.bottom > 0
    and high.bottom > 0
    and scale > 0
    and low.top >= 0
    and not is_less(high, low)

  spec a = ratio(2 * low.top * scale + low.bottom, 2 * low.bottom)
  spec b = ratio(2 * high.top * scale + high.bottom, 2 * high.bottom)
  claim high.top >= 0 and a.top / a.bottom <= b.top / b.bottom

  quotients_keep_order(a, b)
}

proof fn quotients_keep_order(a: Ratio, b: Ratio) {
  require a.bottom > 0 and b.bottom > 0 and a.top >= 0 and not is_less(b, a)
  claim a.top / a.bottom <= b.top / b.bottom

  prove a.top / a.bottom * b.bottom <= b.top
}

proof fn unsigned_is_faithful(value: Ratio, places: Places) {
  require value.bottom > 0

  spec text = unsigned(value, places)
  claim text.size > 0 and (text[0] == '<' or '0' <= text[0] <= '9')
  claim has_nonzero_digit(text) == (value.top != 0)

  point_is_faithful(1, places)
  point_is_faithful(nearest(size_of(value), places), places)
}

proof fn point_is_faithful(units: Int, places: Places) {
  require units >= 0

  spec text = with_point(units, places)
  claim text.size > 0 and '0' <= text[0] <= '9'
  claim has_nonzero_digit(text) == (units != 0)

  (whole, decimals) = (units / 10.power(places), units % 10.power(places))
  digits_are_faithful(whole)
  digits_are_faithful(decimals)
  decimal_without_commas(whole)
  prove has_nonzero_digit(decimal_with_commas(whole)) == (whole != 0)
  prove has_nonzero_digit(signed_decimal(decimals).pad_start(places, '0')) == (decimals != 0)
}

proof fn digits_are_faithful(number: Int) {
  require number >= 0
  claim has_nonzero_digit(signed_decimal(number)) == (number != 0)

  if number >= 10 { digits_are_faithful(number / 10) }
}
