// Exact fractions. Every rate is kept as one, and is only rounded when it's shown.
import big { Integer }

// The value of a fraction in a claim, where whole numbers have no limit.
pub spec data Ratio { top: Int, bottom: Int }

pub spec fn ratio(top: Int, bottom: Int) -> Ratio { Ratio { top, bottom } }

pub spec fn plus(a: Ratio, b: Ratio) -> Ratio {
  ratio(a.top * b.bottom + b.top * a.bottom, a.bottom * b.bottom)
}

pub spec fn minus(a: Ratio, b: Ratio) -> Ratio {
  ratio(a.top * b.bottom - b.top * a.bottom, a.bottom * b.bottom)
}

pub spec fn times(a: Ratio, b: Ratio) -> Ratio { ratio(a.top * b.top, a.bottom * b.bottom) }

pub spec fn are_equal(a: Ratio, b: Ratio) -> Bool { a.top * b.bottom == b.top * a.bottom }

pub spec fn is_less(a: Ratio, b: Ratio) -> Bool { a.top * b.bottom < b.top * a.bottom }

pub spec fn size_of(a: Ratio) -> Ratio { ratio(max(a.top, -a.top), a.bottom) }

// A value in units of its last decimal place, with a half rounded away from zero.
pub spec fn nearest(a: Ratio, places: Int) -> Int {
  require a.bottom > 0 and places >= 0

  // It's never out by more than half a unit.
  claim -a.bottom <= 2 * (result * a.bottom - a.top * 10.power(places)) <= a.bottom

  units = (2 * size_of(a).top * 10.power(places) + a.bottom) / (2 * a.bottom)
  if a.top < 0 { -units } else { units }
}

// A fraction isn't reduced to its lowest terms, so compare two with `equals` and not with `==`.
pub type Fraction { top: Integer, bottom: Integer }
  claim @bottom.value() > 0

pub spec fn Fraction.value(self) -> Ratio { ratio(@top.value(), @bottom.value()) }

pub fn Fraction.new(top: i128, bottom: i128) -> Fraction {
  require bottom > 0
  claim result.value() == ratio(top, bottom)

  Fraction { top: Integer.from_i128(top), bottom: Integer.from_i128(bottom) }
}

pub fn Fraction.add(self, other: Fraction) -> Fraction {
  claim result.value() == plus(@value(), other.value())

  top = @top.mul(other.bottom).add(other.top.mul(@bottom))
  Fraction { top, bottom: @bottom.mul(other.bottom) }
}

pub fn Fraction.sub(self, other: Fraction) -> Fraction {
  claim result.value() == minus(@value(), other.value())

  top = @top.mul(other.bottom).sub(other.top.mul(@bottom))
  Fraction { top, bottom: @bottom.mul(other.bottom) }
}

pub fn Fraction.mul(self, other: Fraction) -> Fraction {
  claim result.value() == times(@value(), other.value())

  Fraction { top: @top.mul(other.top), bottom: @bottom.mul(other.bottom) }
}

// Returns -1, 0 or 1.
pub fn Fraction.sign(self) -> Int {
  claim result == if @value().top < 0 { -1 } else if @value().top == 0 { 0 } else { 1 }

  @top.compare(Integer.from_int(0))
}

pub fn Fraction.is_below(self, other: Fraction) -> Bool {
  claim result == is_less(@value(), other.value())

  @sub(other).sign() < 0
}

pub fn Fraction.equals(self, other: Fraction) -> Bool {
  claim result == are_equal(@value(), other.value())

  @sub(other).sign() == 0
}

// The nearest float, which is good enough to draw with.
pub fn Fraction.to_float(self) -> F64 {
  @top.divide_to_float(@bottom) else panic("no rate is too large for a float")
}

pub fn Fraction.abs(self) -> Fraction {
  claim result.value() == size_of(@value())

  Fraction { top: @top.abs(), bottom: @bottom }
}

// The fraction in units of its last decimal place, with a half rounded away from zero.
pub fn Fraction.rounded(self, places: Size) -> Integer {
  claim result.value() == nearest(@value(), places)

  scaled = @top.mul_int(10.pow(places))
  scaled.div_rounded(@bottom, :half_up) else panic("the bottom of a fraction is positive")
}
