// Why a span's signs are those of the stretched polynomial from 0 up.
part of sign_check

proof fn no_positive_term(coefficients: [Integer], count: Int) {
  require 0 <= count <= coefficients.size, every each in coefficients { each.value() <= 0 }
  decreases count
  claim every x: Exact {
    if x.top >= 0 and x.bottom >= 0 { first_terms(coefficients, x, count) <= 0 }
  }

  if count == 0 { return }
  no_positive_term(coefficients, count - 1)
}

// A bottom of 0 stands for infinity here, which is the span's upper end.
spec fn point_at(span: Span, t: Exact) -> Exact {
  Exact {
    top: span.low.value() * t.bottom + span.high.value() * t.top,
    bottom: span.bottom.value() * t.bottom + span.bottom.value() * t.top,
  }
}

spec fn position_in(span: Span, x: Exact) -> Exact {
  require span.has(x)
  claim result.top >= 0 and result.bottom >= 0 and same(point_at(span, result), x)

  from_low = x.top * span.bottom.value() - span.low.value() * x.bottom
  to_high = span.high.value() * x.bottom - x.top * span.bottom.value()
  if from_low == 0 { Exact { top: 0, bottom: 1 } } else { Exact { top: from_low, bottom: to_high } }
}

proof fn sign_carries_over(polynomial: Polynomial, x: Exact, y: Exact) {
  require polynomial.coefficients.size >= 1, same(x, y), polynomial.scaled_value(x) <= 0
  claim polynomial.scaled_value(y) <= 0

  same_sign(polynomial.coefficients, x, y, polynomial.coefficients.size)
}
