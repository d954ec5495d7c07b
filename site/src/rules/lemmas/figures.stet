part of figures

proof fn nearest_keeps_order(low: Ratio, high: Ratio, places: Int) {
  require low.bottom > 0 and high.bottom > 0 and places >= 0 and not is_less(high, low)
  claim nearest(low, places) <= nearest(high, places)
}

proof fn unsigned_is_faithful(value: Ratio, places: Places) {
  require value.bottom > 0

  spec text = unsigned(value, places)
  claim text.size > 0 and (text[0] == '<' or '0' <= text[0] <= '9')
  claim has_nonzero_digit(text) == (value.top != 0)

  point_is_faithful(nearest(size_of(value), places), places)
}

proof fn point_is_faithful(units: Int, places: Places) {
  require units >= 0

  spec text = with_point(units, places)
  claim text.size > 0 and '0' <= text[0] <= '9'
  claim has_nonzero_digit(text) == (units != 0)
}
