// Where a method is stable. One step of size h on y' = λy multiplies y by a polynomial R(hλ), so
// the solution stays bounded where |R| is at most 1.
//
// R's denominators soon outgrow a Fraction, so this module uses integers of any size.
part proofs/coefficients

import big { Integer }
import ./exact {
  Exact, product, raised, replace_in_product, replace_in_sum, same, same_is_transitive, sum, whole,
}
import ./fraction { Fraction }
import ./integers { common_multiple, divide, gcd }
import ./one_step { growth, stage_values }
import ./polynomial { Polynomial }
import ./tableau { Tableau }
import ./weights { exact_dot }

// A coefficient of R, in lowest terms.
pub data Coefficient { numerator: Integer, denominator: Integer }

// Both ends are included. `to` is none if there's no upper end.
pub data StepRange { from: F64, to: F64? }

pub data Stability {
  // The constant 1 comes first, and the last one isn't 0.
  coefficients: List<Coefficient>,
  // The step sizes at which y' = -y stays bounded, in order. The ends are rounded inward.
  ranges: List<StepRange>,
}

spec fn Coefficient.value(self) -> Exact {
  Exact { top: @numerator.value(), bottom: @denominator.value() }
}

// Returns the sum of the polynomial's first `count` terms at z.
spec fn value_at(coefficients: [Coefficient], z: Exact, count: Int) -> Exact {
  require 0 <= count <= coefficients.size

  if count == 0 { return whole(0) }
  term = product(coefficients[count - 1].value(), raised(z, count - 1))
  sum(value_at(coefficients, z, count - 1), term)
}

// At every fraction z, the polynomial is what one step of the method multiplies y by.
spec fn is_growth_of(tableau: Tableau, coefficients: [Coefficient]) -> Bool {
  every z: Exact {
    if z.bottom > 0 {
      same(value_at(coefficients, z, coefficients.size), growth(tableau, z))
    }
  }
}

pub fn of(tableau: Tableau) -> Stability {
  claim is_growth_of(tableau, result.coefficients)

  coefficients = coefficients_of(tableau)
  Stability { ranges: stable_ranges(coefficients), coefficients }
}

pub fn Stability.allows(self, step: F64) -> Bool {
  @ranges.any(range => range.from <= step <= (range.to else F64.infinity()))
}

pub Coefficient is Shown {
  fn text(self) -> Text {
    if @denominator.to_int() == 1 { "{@numerator}" } else { "{@numerator}/{@denominator}" }
  }
}

// The coefficient of z^k is b A^(k-1) times a column of ones.
fn coefficients_of(tableau: Tableau) -> List<Coefficient> {
  claim result.size >= 1 and every coefficient in result { coefficient.denominator.value() > 0 }
  claim is_growth_of(tableau, result)

  one = Integer.from_int(1)
  scale = common_multiple(
    tableau.rows.flat_map(row => row.map(cell => Integer.from_int(cell.denominator)))
  )
  rows = tableau.rows.map(row => row.map(cell => scaled(cell, scale)))
  prove is_scaled(tableau, rows, scale.value())

  var coefficients: List<Coefficient> = [Coefficient { numerator: one, denominator: one }]
  var column = List.filled(tableau.stages(), one), denominator = one
  while column.any(value => not value.is_zero()) {
    invariant coefficients.size >= 1 and are_terms(coefficients, rows, scale.value())
    invariant denominator.value() == scale.value().power(coefficients.size - 1)
    invariant column.size == tableau.stages() and is_column(column, rows, coefficients.size - 1)

    column = next_column(rows, column, proof_only(coefficients.size - 1))
    numerator = column.pop() else panic("the last row is b")
    denominator = denominator.mul(scale)
    coefficients.push(in_lowest_terms(numerator, denominator))
  }

  spec untrimmed = coefficients
  while coefficients[coefficients.size - 1].numerator.is_zero() {
    invariant 1 <= coefficients.size <= untrimmed.size
      and coefficients == untrimmed[..coefficients.size]
    invariant every k in coefficients.size..untrimmed.size { untrimmed[k].numerator.value() == 0 }

    _ = coefficients.pop()
  }

  prove is_growth_of(tableau, coefficients) by {
    terms_give_growth(tableau, rows, scale.value(), untrimmed, coefficients.size)
  }

  coefficients
}

// Returns the cell times `scale`, which is a multiple of its denominator.
fn scaled(cell: Fraction, scale: Integer) -> Integer {
  claim result.value() * cell.denominator == scale.value() * cell.numerator

  divide(scale, Integer.from_int(cell.denominator)).mul_int(cell.numerator)
}

// Multiplies a column by the rows. It has been multiplied by them `power` times already.
fn next_column(rows: [List<Integer>], column: [Integer], power: ProofOnly<Int>) -> List<Integer> {
  proved require is_triangular(rows) and power >= 0
  proved require column.size == rows.size - 1 and is_column(column, rows, power)
  claim result.size == rows.size and is_column(result, rows, power + 1)

  var next = List<Integer>()
  for i, row in rows {
    invariant next.size == i and is_column(next, rows, power + 1)

    var total = Integer.from_int(0)
    for j, cell in row {
      invariant total.value() == row_total(rows, power, i, j)

      total = total.add(cell.mul(column[j]))
    }

    next.push(total)
  }

  next
}

fn in_lowest_terms(numerator: Integer, denominator: Integer) -> Coefficient {
  proved require denominator.value() > 0
  claim same(result.value(), Exact { top: numerator.value(), bottom: denominator.value() })

  divisor = gcd(numerator, denominator)
  Coefficient { numerator: divide(numerator, divisor), denominator: divide(denominator, divisor) }
}

fn stable_ranges(coefficients: [Coefficient]) -> List<StepRange> {
  proved require every coefficient in coefficients { coefficient.denominator.value() > 0 }

  // These are R(-h) - 1 and -R(-h) - 1, scaled to whole numbers. A step size is stable unless one
  // of them is positive.
  scale = common_multiple(coefficients.map(coefficient => coefficient.denominator))
  var above = Polynomial { coefficients: [Integer.from_int(0)] }
  var below = Polynomial { coefficients: [scale.mul_int(-2)] }
  for power in 1..coefficients.size {
    Coefficient { numerator, denominator } = coefficients[power]
    term = divide(scale, denominator).mul(numerator).mul_int(if power % 2 == 0 { 1 } else { -1 })
    below.coefficients.push(term.neg())
    above.coefficients.push(term)
  }

  // A step of 0 is stable, and each sign change goes from stable to unstable or back.
  edges = ([0.0] + above.sign_changes() + below.sign_changes()).sorted_by(edge => edge)
  var ranges = List<StepRange>()
  for ends in edges.chunks(2) {
    if ends is [from, to] {
      // R can cross from above 1 to below -1 between one F64 and the next.
      is_stable = not above.is_positive_at(to) and not below.is_positive_at(to)
      if to > 0.0 and is_stable { ranges.push(rounded_inward(from, to)) }
    } else {
      ranges.push(StepRange { from: ends[0], to: none })
    }
  }

  ranges
}

// Rounds to four significant digits, or to more if the range is too narrow for that.
fn rounded_inward(from: F64, to: F64) -> StepRange {
  for digits in 4..17 {
    (low, high) = (rounded(from, digits, is_upward: true), rounded(to, digits, is_upward: false))
    if low < high { return StepRange { from: low, to: high } }
  }

  StepRange { from, to }
}

fn rounded(x: F64, significant_digits: Int, is_upward: Bool) -> F64 {
  (digits, exponent) = x.decimal_digits() else panic("x is finite")
  dropped = max("{digits}".size - significant_digits, 0)
  unit = 10.pow(dropped)
  F64.from_decimal(
    if is_upward { digits.ceil_div(unit) } else { digits / unit },
    exponent + dropped,
  )
}
