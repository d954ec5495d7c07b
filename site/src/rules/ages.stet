// Reads the ages that a band's label names, so that a standard population can be fitted to it.
import unicode

// Whole years, with both ends included. The oldest band has no `last`.
pub data AgeRange { first: Int, last: Int? } where first <= (last else first)

// Reads labels such as "15–44", "15 to 44 years", "Under 15", "0" and "85+".
pub fn read_ages(label: Str) -> AgeRange? {
  text = normalize(label)
  if text.strip_prefix("<") is some(limit) { return between(0, (try read_age(limit)) - 1) }
  if text.strip_suffix("+") is some(first) {
    return AgeRange { first: try read_age(first), last: none }
  }

  (first, last) = text.cut('-')
  between(try read_age(first), try read_age(last else first))
}

pub fn says_under(label: Str) -> Bool { normalize(label).starts_with("<") }

const spellings: List<(Text, Text)> = [
  ("aged", ""), ("ages", ""), ("age", ""), ("years", ""), ("year", ""),
  ("and over", "+"), ("and older", "+"), ("or older", "+"),
  ("under", "<"), ("to", "-"), ("–", "-"), ("—", "-"), (" ", ""),
]

fn normalize(label: Str) -> Text {
  var text = unicode.trim(label).lower_ascii()
  for (spelling, plain) in spellings { text = text.replace(spelling, plain) }
  text
}

fn read_age(text: Str) -> Int? { Int(try u8.of(try text.parse_digits(10))) }

fn between(first: Int, last: Int) -> AgeRange? {
  if first <= last { AgeRange { first, last } } else { none }
}

pub fn AgeRange.has(self, age: Int) -> Bool { @first <= age <= (@last else age) }

pub spec fn AgeRange.includes(self, age: Int) -> Bool {
  age >= @first and (if @last is some(last) { age <= last })
}

// The label for two bands that are merged into one.
pub fn merged_label(upper: Str, lower: Str) -> Text {
  joined_ages(upper, lower)
    else joined_ages(lower, upper)
    else [upper, lower].filter(label => not label.is_blank()).join(" & ")
}

fn joined_ages(younger: Str, older: Str) -> Text? {
  (young, later) = (try read_ages(younger), try read_ages(older))
  if young.last != later.first - 1 { return none }
  if later.last is some(last) { "{young.first}–{last}" } else { "{young.first}+" }
}
