// Divides squares out of a polynomial. Where it only touches 0, as a Chebyshev method's does, no
// amount of halving shows that it doesn't cross. But a touch is a square factor, which has no sign.
import big { Integer }
import ./exact { Exact }
import ./integers { divide, gcd }
import ./polynomial { Polynomial }

// The factors are only guessed, and each is checked by multiplying back.
pub fn without_squares(polynomial: Polynomial) -> Polynomial {
  require polynomial.coefficients.size >= 1
  claim result.coefficients.size >= 1
  claim every x: Exact {
    if result.scaled_value(x) <= 0 { polynomial.scaled_value(x) <= 0 }
  }

  factor = repeated_factor(polynomial)
  if factor.coefficients.size <= 1 { return polynomial }
  square = factor.times(factor)
  rest = quotient(polynomial, square)
  if rest.coefficients.is_empty() or square.times(rest) != polynomial { return polynomial }
  without_squares(rest)
}

// Returns a polynomial that has each of this one's repeated roots once.
fn repeated_factor(polynomial: Polynomial) -> Polynomial {
  if polynomial.coefficients.size <= 2 { return Polynomial { coefficients: [Integer.from_int(1)] } }
  repeats = common_factor(polynomial, polynomial.derivative())
  if repeats.coefficients.size <= 1 { return repeats }
  common_factor(repeats, quotient(polynomial, repeats))
}

// At a large enough power of two, a polynomial's coefficients are the digits of its value. So the
// gcd of two such values has their common factor as its digits, times some small number.
fn common_factor(x: Polynomial, y: Polynomial) -> Polynomial {
  bits = max(digit_bits(x), digit_bits(y))
  digits = unpacked(gcd(packed(x, bits), packed(y, bits)), bits)
  var content = Integer.from_int(0)
  for digit in digits.coefficients { content = gcd(content, digit) }
  Polynomial { coefficients: digits.coefficients.map(digit => divide(digit, content)) }
}

fn quotient(multiple: Polynomial, divisor: Polynomial) -> Polynomial {
  bits = max(digit_bits(multiple), digit_bits(divisor))
  division =
    packed(multiple, bits).div_rem_floor(packed(divisor, bits)) else panic("a factor is never 0")
  unpacked(division.quotient, bits)
}

// This leaves room for a factor whose coefficients are larger than the polynomial's own.
fn digit_bits(polynomial: Polynomial) -> Size {
  longest = polynomial.coefficients.map(each => each.magnitude.bit_length()).max() else 0
  2 * longest + polynomial.coefficients.size + 64
}

fn packed(polynomial: Polynomial, bits: Size) -> Integer {
  var total = Integer.from_int(0)
  for coefficient in reverse polynomial.coefficients { total = total.shl(bits).add(coefficient) }
  total
}

// Each digit is the one that's nearest to 0, so it may be negative.
fn unpacked(number: Integer, bits: Size) -> Polynomial {
  half = Integer.from_int(1).shl(bits - 1)
  var coefficients = List<Integer>(), rest = copy number
  while not rest.is_zero() {
    higher = rest.add(half).shr(bits)
    coefficients.push(rest.sub(higher.shl(bits)))
    rest = higher
  }

  Polynomial { coefficients }
}
