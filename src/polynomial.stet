// Polynomials with whole coefficients of any size, whose signs are worked out exactly.
//
// An F64 here stands for the decimal that it prints as. So 0.2 is exactly 1/5, and a number that's
// shown to the user is the very one that was checked.
part proofs/polynomial

import big { Integer }
import ./exact { Exact, same, whole }

// The constant comes first.
pub data Polynomial { coefficients: List<Integer> }

// Returns the value at x, times x.bottom to the power of the degree. That's a whole number with the
// same sign.
pub spec fn Polynomial.scaled_value(self, x: Exact) -> Int {
  first_terms(@coefficients, x, @coefficients.size)
}

pub spec fn first_terms(coefficients: [Integer], x: Exact, count: Int) -> Int {
  require 0 <= count <= coefficients.size

  if count == 0 { return 0 }
  last = count - 1
  first_terms(coefficients, x, last) * x.bottom + coefficients[last].value() * x.top.power(last)
}

// Returns the number that x prints as.
pub spec fn printed(x: F64) -> Exact {
  (digits, exponent) = x.decimal_digits() else return whole(0)
  Exact { top: digits * big.power(10, max(exponent, 0)), bottom: big.power(10, max(-exponent, 0)) }
}

pub fn as_fraction(x: F64) -> (Integer, Integer) {
  claim result.0.value() == printed(x).top and result.1.value() == printed(x).bottom

  (digits, exponent) = x.decimal_digits() else panic("x is finite")
  ten = Integer.from_int(10)
  (ten.pow(max(exponent, 0)).mul_int(digits), ten.pow(max(-exponent, 0)))
}

pub fn Polynomial.times(self, other: Polynomial) -> Polynomial {
  require @coefficients.size >= 1, other.coefficients.size >= 1
  claim result.coefficients.size == @coefficients.size + other.coefficients.size - 1
  claim every x: Exact {
    result.scaled_value(x) == @scaled_value(x) * other.scaled_value(x)
  }

  size = @coefficients.size + other.coefficients.size - 1
  var product = Polynomial { coefficients: List.filled(size, Integer.from_int(0)) }
  prove every x: Exact { product.scaled_value(x) == 0 } by {
    all_zeros(product.coefficients, x, size)
  }

  for power, factor in @coefficients {
    invariant every x: Exact {
      product.scaled_value(x)
        == first_terms(@coefficients, x, power) * x.bottom.power(@coefficients.size - power)
          * other.scaled_value(x)
    }

    product.add_multiple(other, factor, power)
  }

  product
}

// Adds the other polynomial times `factor` times x^shift.
fn Polynomial.add_multiple(edit self, other: Polynomial, factor: Integer, shift: Size) {
  require shift + other.coefficients.size <= @coefficients.size
  claim @coefficients.size == old @coefficients.size
  claim every x: Exact {
    @scaled_value(x)
      == (old self).scaled_value(x)
        + factor.value() * x.top.power(shift) * other.scaled_value(x)
          * x.bottom.power(@coefficients.size - shift - other.coefficients.size)
  } by {
    multiple_is_added(
      old @coefficients,
      @coefficients,
      other.coefficients,
      factor.value(),
      shift,
      x,
      @coefficients.size,
    )
  }

  for power, coefficient in other.coefficients {
    @coefficients[shift + power] = @coefficients[shift + power].add(coefficient.mul(factor))
  }
}

// Puts the ratio of two lines in place of x, and multiplies through by a power of the lower one.
pub fn Polynomial.at_ratio(self, top: Polynomial, bottom: Polynomial) -> Polynomial {
  require @coefficients.size >= 1, top.coefficients.size == 2, bottom.coefficients.size == 2
  claim result.coefficients.size == @coefficients.size
  claim every x: Exact {
    result.scaled_value(x)
      == @scaled_value(Exact { top: top.scaled_value(x), bottom: bottom.scaled_value(x) })
  }

  var total = Polynomial { coefficients: [@coefficients[0]] }
  var top_power = Polynomial { coefficients: [Integer.from_int(1)] }
  for power in 1..@coefficients.size {
    invariant total.coefficients.size == power and top_power.coefficients.size == power
    invariant every x: Exact {
      top_power.scaled_value(x) == top.scaled_value(x).power(power - 1)
    }

    invariant every x: Exact {
      total.scaled_value(x) == first_terms(
        @coefficients,
        Exact { top: top.scaled_value(x), bottom: bottom.scaled_value(x) },
        power,
      )
    }

    top_power = top.times(top_power)
    total = bottom.times(total)
    total.add_multiple(top_power, @coefficients[power], 0)
  }

  total
}

pub fn Polynomial.is_positive_at(self, x: F64) -> Bool {
  (top, bottom) = as_fraction(x)

  // This is Horner's rule at top / bottom, multiplied through by a power of bottom.
  var total = Integer.from_int(0), scale = Integer.from_int(1)
  for coefficient in reverse @coefficients {
    total = total.mul(top).add(coefficient.mul(scale))
    scale = scale.mul(bottom)
  }

  total.sign() > 0
}

pub fn Polynomial.derivative(self) -> Polynomial {
  coefficients = List.filled_by(@coefficients.size - 1, k => @coefficients[k + 1].mul_int(k + 1))
  Polynomial { coefficients }
}

// Returns the places from 0 up where the polynomial starts or stops being positive, in order. Each
// is the nearest F64 on the side where it isn't positive.
pub fn Polynomial.sign_changes(self) -> List<F64> {
  if @coefficients.size <= 1 { return [] }

  // Between two turning points, the sign can change only once.
  var changes = List<F64>(), start = 0.0
  for end in @derivative().sign_changes() + [F64.max_value()] {
    if @is_positive_at(start) != @is_positive_at(end) { changes.push(@bisect(start, end)) }
    start = end
  }

  changes
}

// Halving the range of bit patterns takes at most 63 steps, wherever the change is.
fn Polynomial.bisect(self, start: F64, end: F64) -> F64 {
  starts_positive = @is_positive_at(start)
  var low = start.bits(), high = end.bits()
  while high - low > 1 {
    middle = low + (high - low) / 2
    if @is_positive_at(F64.from_bits(middle)) == starts_positive {
      low = middle
    } else {
      high = middle
    }
  }

  F64.from_bits(if starts_positive { high } else { low })
}
