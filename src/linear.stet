// Linear expressions in some unknowns, such as (1 - 3x + 2y)/6. Their numbers have no size limit,
// so nothing overflows until one becomes a Fraction.
import big { Integer }
import ./fraction { Fraction, Overflow }
import ./integers { divide, gcd }

// The constant is the first term, and then each unknown has its coefficient. Zeros at the end are
// left out, and it's in lowest terms.
pub type Linear { terms: List<Integer>, denominator: Integer }
  where denominator.sign() > 0 and (terms.is_empty() or not terms[terms.size - 1].is_zero())

pub fn constant(value: Fraction) -> Linear {
  reduced([Integer.from_int(value.numerator)], Integer.from_int(value.denominator))
}

// The unknowns count from 0.
pub fn unknown(index: Size) -> Linear {
  one = Integer.from_int(1)
  Linear { terms: List.filled(index + 1, Integer.from_int(0)) + [one], denominator: one }
}

pub fn Linear.is_constant(self) -> Bool { @terms.size <= 1 }

pub fn Linear.is_zero(self) -> Bool { @terms.is_empty() }

// Fails with Overflow if it doesn't fit.
pub fn Linear.to_fraction(self) -> Fraction {
  require @is_constant()

  numerator = term(@terms, 0).to_int() else fail Overflow {}
  denominator = @denominator.to_int() else fail Overflow {}
  fraction.reduced(numerator, denominator)
}

pub fn Linear.plus(self, other: Linear) -> Linear {
  terms = combined(other.denominator, @terms, @denominator, other.terms)
  reduced(terms, @denominator.mul(other.denominator))
}

pub fn Linear.minus(self, other: Linear) -> Linear {
  terms = combined(other.denominator, @terms, @denominator.neg(), other.terms)
  reduced(terms, @denominator.mul(other.denominator))
}

// Returns none unless one of them is a constant.
pub fn Linear.times(self, other: Linear) -> Linear? {
  if @is_constant() { return other.scaled(self) }
  if other.is_constant() { @scaled(other) } else { none }
}

fn Linear.scaled(self, factor: Linear) -> Linear {
  require factor.is_constant()

  terms = combined(term(factor.terms, 0), @terms, Integer.from_int(0), [])
  reduced(terms, @denominator.mul(factor.denominator))
}

// Solves `difference` = 0 for its last unknown, and puts the solution in that unknown's place.
pub fn Linear.substitute(edit self, difference: Linear) {
  require not difference.is_constant()

  last = difference.terms.size - 1
  (own, pivot) = (term(@terms, last), difference.terms[last])
  if own.is_zero() { return }
  self = reduced(combined(pivot, @terms, own.neg(), difference.terms), @denominator.mul(pivot))
}

fn term(terms: [Integer], at: Size) -> Integer {
  if at < terms.size { terms[at] } else { Integer.from_int(0) }
}

// Returns a times xs, plus b times ys.
fn combined(a: Integer, xs: [Integer], b: Integer, ys: [Integer]) -> List<Integer> {
  List.filled_by(max(xs.size, ys.size), at => a.mul(term(xs, at)).add(b.mul(term(ys, at))))
}

fn reduced(terms: [Integer], denominator: Integer) -> Linear {
  require not denominator.is_zero()

  var size = terms.size
  while size > 0 and terms[size - 1].is_zero() { size -= 1 }

  var divisor = denominator.abs()
  for number in terms { divisor = gcd(divisor, number) }
  if denominator.sign() < 0 { divisor = divisor.neg() }
  Linear {
    terms: terms[..size].map(number => divide(number, divisor)),
    denominator: divide(denominator, divisor),
  }
}
