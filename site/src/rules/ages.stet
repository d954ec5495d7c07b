// Reads the ages that a band's label names, so that a standard population can be fitted to it.
import unicode

// Whole years, with both ends included. The oldest band has no `last`.
pub data AgeRange { first: Int, last: Int? } where first <= (last else first)

// Reads labels such as "15–44", "15 to 44 years", "Under 15", "0", "85+" and "85 or over".
pub fn read_ages(label: Str) -> AgeRange? {
  text = normalize(label)
  if text.strip_suffix("+") is some(first) { return onward(try read_age(first)) }
  if text.strip_prefix(">") is some(limit) { return onward((try read_age(limit)) + 1) }
  if text.cut('-') is (start, some(end)) {
    first = if start == "up" { 0 } else { try read_age(start.trim_prefix("≥")) }
    return between(first, try read_last_age(end))
  }

  if text.strip_prefix("≥") is some(first) { return onward(try read_age(first)) }
  last = try read_last_age(text)
  between(if says_under(label) { 0 } else { last }, last)
}

// Such a label is exact about its last age, where "0–15" may or may not take in 15.
pub fn says_under(label: Str) -> Bool { normalize(label).has('<') }

// These are replaced in order, so a phrase comes before any shorter one that's inside it.
const spellings: List<(Text, Text)> = [
  ("\u{a0}", " "), ("\u{202f}", " "), ("&", "and"), ("or ", "and "),
  ("and over", "+"), ("and older", "+"), ("and above", "+"), ("and more", "+"), ("and up", "+"),
  ("plus", "+"), ("from", "≥"), (">=", "≥"), ("over", ">"), ("older", ">"), ("above", ">"),
  ("under", "<"), ("younger", "<"), ("below", "<"), ("less", "<"), ("≤", "<="),
  ("to", "-"), ("–", "-"), ("—", "-"), ("\u{2010}", "-"), ("\u{2011}", "-"), ("\u{2212}", "-"),
  ("of age", ""), ("aged", ""), ("ages", ""), ("age", ""), ("years", ""), ("year", ""),
  ("yrs", ""), ("yr", ""), ("old", ""), ("than", ""), (" ", ""),
]

fn normalize(label: Str) -> Text {
  var text = unicode.trim(label).lower_ascii()
  for (spelling, plain) in spellings { text = text.replace(spelling, plain) }
  text
}

fn read_age(text: Str) -> Int? { Int(try u8.of(try text.parse_digits(10))) }

// "44", "<45", "<=44" and "44 and under" all end at 44.
fn read_last_age(text: Str) -> Int? {
  if text.strip_prefix("<=") is some(last) { return read_age(last) }
  if text.strip_prefix("<") is some(limit) { return (try read_age(limit)) - 1 }
  read_age(text.trim_suffix("and<"))
}

fn onward(first: Int) -> AgeRange { AgeRange { first, last: none } }

fn between(first: Int, last: Int) -> AgeRange? {
  if first <= last { AgeRange { first, last } } else { none }
}

pub fn AgeRange.has(self, age: Int) -> Bool { @first <= age <= (@last else age) }

pub spec fn AgeRange.includes(self, age: Int) -> Bool {
  age >= @first and (if @last is some(last) { age <= last })
}

// The label for two bands that are merged into one.
pub fn merged_label(upper: Str, lower: Str) -> Text {
  joined_ages(upper, lower)
    else joined_ages(lower, upper)
    else [upper, lower].filter(label => not label.is_blank()).join(" & ")
}

fn joined_ages(younger: Str, older: Str) -> Text? {
  (young, later) = (try read_ages(younger), try read_ages(older))

  // The band before 15–45 may be written as 0–14 or as 0–15.
  if young.last != later.first - 1 and young.last != later.first { return none }
  if later.last is some(last) { "{young.first}–{last}" } else { "{young.first}+" }
}
