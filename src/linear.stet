// Linear expressions in some unknowns, such as (1 - 3x + 2y)/6. Their numbers have no size limit,
// so nothing overflows until one becomes a Fraction.
part proofs/linear

import big { Integer }
import ./exact { Exact, product, same, sum }
import ./fraction { Fraction, Overflow }
import ./integers { divide, gcd }
import ./trial { Values }

// The constant is the first term, and then each unknown has its coefficient. Zeros at the end are
// left out, and it's in lowest terms.
pub type Linear { terms: List<Integer>, denominator: Integer }
  where denominator.sign() > 0 and (terms.is_empty() or not terms[terms.size - 1].is_zero())

// Returns what it comes to when the unknowns have these values.
pub spec fn Linear.value(self, values: Values) -> Exact {
  claim result.bottom > 0

  Exact { top: @top(values), bottom: @bottom() * values.bottom }
}

pub fn constant(value: Fraction) -> Linear {
  claim every values: Values { same(result.value(values), value.value()) }

  reduced([Integer.from_int(value.numerator)], Integer.from_int(value.denominator))
}

// The unknowns count from 0.
pub fn unknown(index: Size) -> Linear {
  claim every values: Values { same(result.value(values), values.at(index)) } by {
    zeros_add_nothing(result.terms, values, 0, index + 1)
  }

  one = Integer.from_int(1)
  Linear { terms: List.filled(index + 1, Integer.from_int(0)) + [one], denominator: one }
}

pub fn Linear.is_constant(self) -> Bool { @terms.size <= 1 }

pub fn Linear.is_zero(self) -> Bool {
  claim if @is_constant() {
    every values: Values { result == (@value(values).top == 0) }
  }

  claim if result { @is_constant() }

  @terms.is_empty()
}

// Fails with Overflow if it doesn't fit.
pub fn Linear.to_fraction(self) -> Fraction {
  require @is_constant()

  numerator = term(@terms, 0).to_int() else fail Overflow {}
  denominator = @denominator.to_int() else fail Overflow {}
  fraction.reduced(numerator, denominator)
}

pub fn Linear.plus(self, other: Linear) -> Linear {
  claim every values: Values {
    same(result.value(values), sum(@value(values), other.value(values)))
  }

  terms = combined(other.denominator, @terms, @denominator, other.terms)
  reduced(terms, @denominator.mul(other.denominator))
}

pub fn Linear.minus(self, other: Linear) -> Linear {
  claim every values: Values {
    (result.value(values).top == 0) == same(@value(values), other.value(values))
  } by {
    zero_if_same(
      result.top(values),
      result.bottom(),
      @top(values),
      @bottom(),
      other.top(values),
      other.bottom(),
      values.bottom,
    )
  }

  terms = combined(other.denominator, @terms, @denominator.neg(), other.terms)
  reduced(terms, @denominator.mul(other.denominator))
}

// Returns none unless one of them is a constant.
pub fn Linear.times(self, other: Linear) -> Linear? {
  claim if result is some(both) {
    every values: Values {
      same(both.value(values), product(@value(values), other.value(values)))
    }
  }

  if @is_constant() { return other.scaled(self) }
  if other.is_constant() { @scaled(other) } else { none }
}

fn Linear.scaled(self, factor: Linear) -> Linear {
  require factor.is_constant()
  claim every values: Values {
    same(result.value(values), product(@value(values), factor.value(values)))
  } by {
    prove factor.top(values) == term_value(factor.terms, 0) * values.bottom
    prove result.top(values) * (@bottom() * factor.bottom())
      == term_value(factor.terms, 0) * @top(values) * result.bottom()
  }

  terms = combined(term(factor.terms, 0), @terms, Integer.from_int(0), [])
  reduced(terms, @denominator.mul(factor.denominator))
}

// Solves `difference` = 0 for its last unknown, and puts the solution in that unknown's place.
pub fn Linear.substitute(edit self, difference: Linear) {
  require not difference.is_constant()
  claim every values: Values {
    if difference.value(values).top == 0 { same(@value(values), (old self).value(values)) }
  } by {
    spec pivot = term_value(difference.terms, difference.terms.size - 1)
    prove @top(values) * (old self).bottom() * pivot == (old self).top(values) * @bottom() * pivot
    prove @top(values) * (old self).bottom() == (old self).top(values) * @bottom()
  }

  last = difference.terms.size - 1
  (own, pivot) = (term(@terms, last), difference.terms[last])
  if own.is_zero() { return }
  self = reduced(combined(pivot, @terms, own.neg(), difference.terms), @denominator.mul(pivot))
}

fn term(terms: [Integer], at: Size) -> Integer {
  if at < terms.size { terms[at] } else { Integer.from_int(0) }
}

// Returns a times xs, plus b times ys.
fn combined(a: Integer, xs: [Integer], b: Integer, ys: [Integer]) -> List<Integer> {
  claim every values: Values {
    total(result, values, result.size)
      == a.value() * total(xs, values, xs.size) + b.value() * total(ys, values, ys.size)
  } by {
    total_is_linear(result, a.value(), xs, b.value(), ys, values, result.size)
    zeros_add_nothing(xs, values, xs.size, result.size)
    zeros_add_nothing(ys, values, ys.size, result.size)
  }

  List.filled_by(max(xs.size, ys.size), at => a.mul(term(xs, at)).add(b.mul(term(ys, at))))
}

fn reduced(terms: [Integer], denominator: Integer) -> Linear {
  require not denominator.is_zero()
  claim every values: Values {
    total(result.terms, values, result.terms.size) * denominator.value()
      == total(terms, values, terms.size) * result.denominator.value()
  }

  var size = terms.size
  while size > 0 and terms[size - 1].is_zero() { size -= 1 }

  var divisor = denominator.abs()
  for number in terms { divisor = gcd(divisor, number) }
  if denominator.sign() < 0 { divisor = divisor.neg() }
  lowest = terms[..size].map(number => divide(number, divisor))
  prove every values: Values {
    total(terms, values, terms.size) == divisor.value() * total(lowest, values, size)
  } by {
    total_is_linear(terms, divisor.value(), lowest, 0, [], values, size)
    zeros_add_nothing(terms, values, size, terms.size)
  }

  Linear { terms: lowest, denominator: divide(denominator, divisor) }
}
