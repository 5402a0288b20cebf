// Exact fractions whose parts fit in 63 bits. A result that doesn't fit is an Overflow, and is
// never rounded or wrapped.
part proofs/fraction

import big { Integer }
import ./exact { Exact, product, same, sum }
import ./integers

// The lowest Int is left out, so that the range is the same on both sides of zero.
type Numerator = Int where it > Int.min_value()
type Denominator = Int where it > 0

// A fraction in lowest terms.
pub type Fraction { pub readonly numerator: Numerator, pub readonly denominator: Denominator }

pub data Overflow {}

pub table ParseError | message: Str {
  malformed          | "Type a fraction such as -3/8, a whole number or a decimal."
  zero_denominator   | "A denominator can't be 0."
  overflow           | "Overflow: that number has too many digits to be held exactly."
}

pub const zero = Fraction { numerator: 0, denominator: 1 }
pub const one = Fraction { numerator: 1, denominator: 1 }

pub fn one_over(denominator: Denominator) -> Fraction { Fraction { numerator: 1, denominator } }

pub spec fn Fraction.value(self) -> Exact { Exact { top: @numerator, bottom: @denominator } }

// A number fits if it can be written with both parts below 2^63, as it then is in lowest terms.
pub spec fn fits(x: Exact) -> Bool {
  any short: Exact { same(short, x) and is_short(short) }
}

spec fn is_short(x: Exact) -> Bool { -(1 << 63) < x.top < 1 << 63 and x.bottom < 1 << 63 }

pub fn Fraction.add(self, other: Fraction) -> Fraction {
  claim if succeeds { same(result.value(), sum(@value(), other.value())) }
  claim succeeds == fits(sum(@value(), other.value()))

  reduced(
    i128(@numerator) * other.denominator + i128(other.numerator) * @denominator,
    i128(@denominator) * other.denominator,
  )
}

pub fn Fraction.multiply(self, other: Fraction) -> Fraction {
  claim if succeeds { same(result.value(), product(@value(), other.value())) }
  claim succeeds == fits(product(@value(), other.value()))

  reduced(i128(@numerator) * other.numerator, i128(@denominator) * other.denominator)
}

pub fn Fraction.equals(self, other: Fraction) -> Bool {
  claim result == same(@value(), other.value())

  i128(@numerator) * other.denominator == i128(other.numerator) * @denominator
}

pub fn Fraction.to_float(self) -> F64 { F64(@numerator) / F64(@denominator) }

fn gcd(a: i128, b: i128) -> i128 {
  require a >= 0, b > 0
  claim result > 0 and a % result == 0 and b % result == 0
  claim result == euclid(a, b)

  if a % b == 0 { b } else { gcd(b, a % b) }
}

// Fails only if the fraction is still too large in lowest terms.
pub fn reduced(numerator: i128, denominator: i128) -> Fraction {
  require numerator > i128.min_value(), denominator > 0
  spec exact = Exact { top: numerator, bottom: denominator }
  claim if succeeds { same(result.value(), exact) }
  claim succeeds == fits(exact)

  // It's in lowest terms.
  claim if succeeds {
    every other: Exact {
      if same(other, exact) { result.denominator <= other.bottom }
    }
  }

  divisor = gcd(numerator.abs(), denominator)
  (top, bottom) = (numerator / divisor, denominator / divisor)
  spec lowest = Exact { top, bottom }
  prove same(lowest, exact)
  prove every other: Exact {
    if same(other, exact) {
      bottom <= other.bottom and (is_short(lowest) or not is_short(other))
    }
  } by {
    is_shortest(exact, lowest, other)
  }

  if top.abs() > Int.max_value() or bottom > Int.max_value() { fail Overflow {} }
  Fraction { numerator: Int(top), denominator: Int(bottom) }
}

// Reads text such as "2", "-3/8" or "0.125". A decimal is exact, so 0.333 isn't 1/3.
pub fn parse(text: Str) -> Fraction {
  signed = text.trim()
  unsigned = signed.strip_prefix("-") else signed.trim_prefix("+")
  (top, bottom) = if unsigned.cut('/') is (above, some(below)) {
    (parse_digits(above.trim()), parse_digits(below.trim()))
  } else {
    parse_decimal(unsigned)
  }

  if bottom.is_zero() { fail ParseError.zero_denominator }

  // What's written may be far longer than its value needs.
  divisor = integers.gcd(top, bottom)
  short_top = integers.divide(top, divisor).to_i128() else fail ParseError.overflow
  short_bottom = integers.divide(bottom, divisor).to_i128() else fail ParseError.overflow
  reduced(if signed.starts_with("-") { -short_top } else { short_top }, short_bottom) catch _ {
    fail ParseError.overflow
  }
}

// Returns the decimal's digits and the power of ten that divides them.
fn parse_decimal(text: Str) -> (Integer, Integer) {
  (whole, after_point) = text.cut('.')
  places = after_point else ""
  (parse_digits("{whole}{places}"), Integer.from_int(10).pow(places.size))
}

// The library stops at 5,000 digits, so that a stray paste can't hold up the editor.
fn parse_digits(text: Str) -> Integer {
  if text.is_empty() or not text.bytes.all(byte => byte.is_digit()) { fail ParseError.malformed }
  Integer.parse_decimal(text) else fail ParseError.overflow
}

pub Fraction is Shown {
  fn text(self) -> Text {
    if @denominator == 1 { "{@numerator}" } else { "{@numerator}/{@denominator}" }
  }
}
