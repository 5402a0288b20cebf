// Writes a fraction as a decimal of six significant digits. It uses no floating point, which would
// round twice and couldn't tell whether a decimal is exact.
import ./exact { Exact, at_most, over_ten_to, same, size_of, whole }
import ./fraction { Fraction }

// The size of a number, as digits × 10^exponent.
type Rounded { digits: Int, exponent: Int, is_exact: Bool }

spec fn has_six_whole_digits(x: Exact) -> Bool {
  at_most(whole(100_000), x) and not at_most(whole(1_000_000), x)
}

// No whole number is nearer to x, and a tie goes up.
spec fn rounds_to(x: Exact, nearest: Int) -> Bool {
  at_most(Exact { top: 2 * nearest - 1, bottom: 2 }, x)
    and not at_most(Exact { top: 2 * nearest + 1, bottom: 2 }, x)
}

// There are six digits, unless the value is 0, or rounding carries them up to 1,000,000.
fn rounded_size(value: Fraction) -> Rounded {
  spec size = size_of(value.value())
  claim value.numerator == 0 or has_six_whole_digits(over_ten_to(size, result.exponent))
  claim rounds_to(over_ten_to(size, result.exponent), result.digits)
  claim result.is_exact == same(over_ten_to(size, result.exponent), whole(result.digits))

  if value.numerator == 0 { return Rounded { digits: 0, exponent: 0, is_exact: true } }
  var top = i128(value.numerator.abs()), bottom = i128(value.denominator), exponent = 0
  while top < 100_000 * bottom {
    invariant exponent <= 0 and Exact { top, bottom } == over_ten_to(size, exponent)

    top *= 10
    exponent -= 1
  }

  while top >= 1_000_000 * bottom {
    invariant Exact { top, bottom } == over_ten_to(size, exponent)
    invariant top >= 100_000 * bottom and (exponent >= 0 or top < 1_000_000 * bottom)

    bottom *= 10
    exponent += 1
  }

  Rounded { digits: Int((2 * top + bottom) / (2 * bottom)), exponent, is_exact: top % bottom == 0 }
}

// Returns text such as "0.5", "~-0.333333" or "2.5e+06", where ~ says that rounding changed it.
pub fn text(value: Fraction) -> Text {
  claim result.starts_with("~") or rounded_size(value).is_exact

  size = rounded_size(value)
  sign = if value.numerator < 0 { "-" } else { "" }
  "{if size.is_exact { "" } else { "~" }}{sign}{size_text(size)}"
}

// Returns true if the two round to the same number, whether or not that changes either.
pub fn round_alike(value: Fraction, other: Fraction) -> Bool {
  text(value).trim_prefix("~") == text(other).trim_prefix("~")
}

fn size_text(size: Rounded) -> Text {
  after_first = "{size.digits}".size - 1
  power = size.exponent + after_first
  if -4 <= power < 6 { return with_point(size.digits, -size.exponent) }
  sign = if power < 0 { "-" } else { "+" }
  "{with_point(size.digits, after_first)}e{sign}{power.abs().zero_pad(2)}"
}

// Writes digits / 10^places, without the zeros at the end of the part after the point.
fn with_point(digits: Int, places: Size) -> Text {
  padded = digits.zero_pad(places + 1)
  if places == 0 { return padded }
  point = padded.size - places
  "{padded[..point]}.{padded[point..]}".without_trailing_zeros()
}
