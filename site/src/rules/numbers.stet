// Reads numbers as people type them, and refuses any that could be read in two ways.
import unicode
import ./bands { Count, max_count }

// An analyst's own reference may be in people, percentages or proportions.
pub type Amount = Decimal(6)

const separators: List<Text> = [" ", "\u{a0}", "\u{202f}", "'"]

// Reads "12500", "12,500" or "12 500". It refuses "12.500" and "12,5", which may be decimals.
pub fn read_count(text: Str) -> Count? {
  // A blank isn't a zero.
  claim if text.is_blank() { result is none }

  if text.is_blank() { return none }
  var plain: Text = unicode.trim(text)
  for separator in separators { plain = plain.replace(separator, ",") }
  groups = plain.split(',').list()
  if groups.size > 1 and not are_thousands(groups) { return none }
  Count.of(try groups.join("").parse_digits(10))
}

fn are_thousands(groups: [Str]) -> Bool {
  1 <= groups[0].size <= 3
    and not groups[0].starts_with("0")
    and groups[1..].all(group => group.size == 3)
}

// Reads a count that may have decimals and a percent sign, such as "8.86%" or ".25".
pub fn read_amount(text: Str) -> Amount? {
  (whole, decimals) = unicode.trim(text).trim_suffix("%").trim().cut('.')
  digits = decimals else "0"
  if digits.parse_digits(10) is none { return none }
  count = if whole.is_empty() and decimals is not none { 0 } else { try read_count(whole) }
  Amount.read("{count}.{digits}")
}

// How an amount is written. In a dotted one, such as "12.500", the point could mark thousands.
pub type Notation = percentage | whole | dotted | decimal

// A zero has no notation, since it's the same in all of them.
pub fn notation_of(text: Str) -> Notation? {
  if (try read_amount(text)).units == 0 { return none }
  if text.has('%') { return Notation.percentage }
  (whole, some(decimals)) = unicode.trim(text).cut('.') else return Notation.whole
  if are_thousands([whole, decimals]) { Notation.dotted } else { Notation.decimal }
}

pub fn add_counts(a: Str, b: Str) -> Text? {
  sum = (try read_count(a)) + (try read_count(b))
  if sum <= max_count { sum.with_commas() } else { none }
}

// The sum keeps its parts' percent sign, or their three digits after the point.
pub fn add_amounts(a: Str, b: Str) -> Text? {
  sum: Text = ((try read_amount(a)) + (try read_amount(b))).text()
  match notation_of(a) else notation_of(b) {
    some(:percentage) => "{sum.without_trailing_zeros()}%"
    some(:dotted) => sum.strip_suffix("000") else sum
    else => sum.without_trailing_zeros()
  }
}
