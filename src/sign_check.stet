// Checks that a polynomial is never positive in a range: not just at each F64, but at every
// fraction.
//
// As t goes from 0 to infinity, (low + high t) / (1 + t) goes over the range. If no coefficient is
// positive once that's put in place of x, then no value is. If one is, each half is tried in turn.
part proofs/sign_check

import big { Integer }
import ./exact { Exact, at_most, same }
import ./polynomial { Polynomial, as_fraction, first_terms, printed, same_sign }
import ./square_factors { without_squares }

// The search gives up on a range that's narrower than its upper end by this many bits. That's far
// finer than an F64, so that a near miss isn't taken for a sign change.
const finest_bits = 256

// Looking for square factors is slow and seldom needed, so a shallow search comes first.
const first_bits = 16

// The numbers from low / bottom to high / bottom, with both included.
data Span { low: Integer, high: Integer, bottom: Integer }

spec fn Span.has(self, x: Exact) -> Bool {
  at_most(Exact { top: @low.value(), bottom: @bottom.value() }, x)
    and at_most(x, Exact { top: @high.value(), bottom: @bottom.value() })
}

// Returns none only if the polynomial isn't positive anywhere from `from` to `to`. Otherwise it
// returns the nearest F64 to a place where it's positive, or too near 0 to tell.
pub fn find_doubt(polynomial: Polynomial, from: F64, to: F64) -> F64? {
  require polynomial.coefficients.size >= 1
  claim if result is none {
    every x: Exact {
      if at_most(printed(from), x) and at_most(x, printed(to)) { polynomial.scaled_value(x) <= 0 }
    }
  }

  ((low, low_bottom), (high, high_bottom)) = (as_fraction(from), as_fraction(to))
  span = Span {
    low: low.mul(high_bottom),
    high: high.mul(low_bottom),
    bottom: low_bottom.mul(high_bottom),
  }

  prove every x: Exact {
    if at_most(printed(from), x) and at_most(x, printed(to)) { span.has(x) }
  }

  if search(polynomial, span, first_bits) is none { return none }
  search(without_squares(polynomial), span, finest_bits)
}

fn search(polynomial: Polynomial, span: Span, bits: Size) -> F64? {
  require polynomial.coefficients.size >= 1
  claim if result is none {
    every x: Exact {
      if span.has(x) { polynomial.scaled_value(x) <= 0 }
    }
  }

  Span { low, high, bottom } = span
  stretched = polynomial.at_ratio(
    Polynomial { coefficients: [low, high] },
    Polynomial { coefficients: [bottom, bottom] },
  )
  if is_never_positive(stretched) {
    prove every x: Exact {
      if span.has(x) { polynomial.scaled_value(x) <= 0 }
    } by {
      t = position_in(span, x)
      prove stretched.scaled_value(t) <= 0
      prove polynomial.scaled_value(point_at(span, t)) <= 0
      sign_carries_over(polynomial, point_at(span, t), x)
    }

    return none
  }

  // The last coefficient has the sign of the value at the upper end.
  end = high.divide_to_float(bottom) else panic("it's between two F64s")
  is_too_narrow = high.sub(low).shl(bits).compare(high) <= 0 or end == 0.0
  if is_too_narrow or stretched.coefficients[stretched.coefficients.size - 1].sign() > 0 {
    return end
  }

  (middle, halved) = (low.add(high), bottom.mul_int(2))
  lower = Span { low: low.mul_int(2), high: middle, bottom: halved }
  upper = Span { low: middle, high: high.mul_int(2), bottom: halved }

  // The halves leave nothing out.
  prove every x: Exact {
    if span.has(x) { lower.has(x) or upper.has(x) }
  }

  search(polynomial, lower, bits) else search(polynomial, upper, bits)
}

// Returns true if no coefficient is positive, and so no value is from 0 up.
pub fn is_never_positive(polynomial: Polynomial) -> Bool {
  claim if result {
    every x: Exact {
      if x.top >= 0 and x.bottom >= 0 { polynomial.scaled_value(x) <= 0 }
    }
  } by {
    no_positive_term(polynomial.coefficients, polynomial.coefficients.size)
  }

  polynomial.coefficients.all(coefficient => coefficient.negative or coefficient.is_zero())
}
