// Polynomials with whole coefficients of any size, whose signs are worked out exactly.
//
// An F64 here stands for the decimal that it prints as. So 0.2 is exactly 1/5, and a number that's
// shown to the user is the very one that was checked.
import big { Integer }

// The constant comes first.
pub data Polynomial { coefficients: List<Integer> }

pub fn Polynomial.is_positive_at(self, x: F64) -> Bool {
  (digits, exponent) = x.decimal_digits() else panic("x is finite")
  ten = Integer.from_int(10)
  (top, bottom) = (ten.pow(max(exponent, 0)).mul_int(digits), ten.pow(max(-exponent, 0)))

  // This is Horner's rule at top / bottom, multiplied through by a power of bottom.
  var total = Integer.from_int(0), scale = Integer.from_int(1)
  for coefficient in reverse @coefficients {
    total = total.mul(top).add(coefficient.mul(scale))
    scale = scale.mul(bottom)
  }

  total.sign() > 0
}

fn Polynomial.derivative(self) -> Polynomial {
  coefficients = List.filled_by(@coefficients.size - 1, k => @coefficients[k + 1].mul_int(k + 1))
  Polynomial { coefficients }
}

// Returns the places from 0 up where the polynomial starts or stops being positive, in order. Each
// is the nearest F64 on the side where it isn't positive.
pub fn Polynomial.sign_changes(self) -> List<F64> {
  if @coefficients.size <= 1 { return [] }

  // Between two turning points, the sign can change only once.
  var changes = List<F64>(), start = 0.0
  for end in @derivative().sign_changes() + [F64.max_value()] {
    if @is_positive_at(start) != @is_positive_at(end) { changes.push(@bisect(start, end)) }
    start = end
  }

  changes
}

// Halving the range of bit patterns takes at most 63 steps, wherever the change is.
fn Polynomial.bisect(self, start: F64, end: F64) -> F64 {
  starts_positive = @is_positive_at(start)
  var low = start.bits(), high = end.bits()
  while high - low > 1 {
    middle = low + (high - low) / 2
    if @is_positive_at(F64.from_bits(middle)) == starts_positive {
      low = middle
    } else {
      high = middle
    }
  }

  F64.from_bits(if starts_positive { high } else { low })
}
