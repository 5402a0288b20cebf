// Where a method is stable. One step of size h on y' = λy multiplies y by a polynomial R(hλ), so
// the solution stays bounded where |R| is at most 1.
//
// R's denominators soon outgrow a Fraction, so this module uses integers of any size.
part proofs/coefficients, proofs/ranges

import big { Integer }
import ./exact { Exact, at_most, product, raised, same, sum, whole }
import ./fraction { Fraction, same_product }
import ./integers { common_multiple, divide, gcd }
import ./one_step { growth, stage_values }
import ./polynomial { Polynomial, first_terms, printed }
import ./sign_check { find_doubt, is_never_positive }
import ./tableau { Tableau }
import ./weights { exact_dot }

// A coefficient of R, in lowest terms.
pub data Coefficient { numerator: Integer, denominator: Integer }

// Both ends are included. `to` is none if there's no upper end.
pub data StepRange { from: F64, to: F64? }

pub data Stability {
  // The constant 1 comes first, and the last one isn't 0.
  coefficients: List<Coefficient>,
  // The step sizes at which y' = -y stays bounded, in order. The ends are rounded inward.
  ranges: List<StepRange>,
}

spec fn Coefficient.value(self) -> Exact {
  Exact { top: @numerator.value(), bottom: @denominator.value() }
}

// Returns the sum of the polynomial's first `count` terms at z.
spec fn value_at(coefficients: [Coefficient], z: Exact, count: Int) -> Exact {
  require 0 <= count <= coefficients.size

  if count == 0 { return whole(0) }
  term = product(coefficients[count - 1].value(), raised(z, count - 1))
  sum(value_at(coefficients, z, count - 1), term)
}

// At every fraction z, the polynomial is what one step of the method multiplies y by.
spec fn is_growth_of(tableau: Tableau, coefficients: [Coefficient]) -> Bool {
  every z: Exact {
    if z.bottom > 0 {
      same(value_at(coefficients, z, coefficients.size), growth(tableau, z))
    }
  }
}

// The ends are the decimals that the user is shown.
spec fn StepRange.has(self, h: Exact) -> Bool {
  h.top >= 0
    and at_most(printed(@from), h)
    and if @to is some(to) { at_most(h, printed(to)) } else { true }
}

spec fn negated(x: Exact) -> Exact { Exact { top: -x.top, bottom: x.bottom } }

spec fn is_within_one(x: Exact) -> Bool { at_most(whole(-1), x) and at_most(x, whole(1)) }

pub fn of(tableau: Tableau) -> Stability {
  claim is_growth_of(tableau, result.coefficients)

  // At no step size in any range does a step of the method make the solution of y' = -y grow.
  claim every range in result.ranges {
    every h: Exact {
      if range.has(h) { is_within_one(growth(tableau, negated(h))) }
    }
  }

  coefficients = coefficients_of(tableau)
  Stability { ranges: stable_ranges(coefficients), coefficients }
}

// How much of a span of step sizes is in the listed ranges.
pub type Coverage = stable | mixed | unstable

pub fn Stability.coverage(self, low: F64, high: F64) -> Coverage {
  if @ranges.any(range => range.from <= low and high <= range.end()) { return :stable }
  if @ranges.any(range => range.from <= high and low <= range.end()) { :mixed } else { :unstable }
}

fn StepRange.end(self) -> F64 { @to else F64.infinity() }

pub Coefficient is Shown {
  fn text(self) -> Text {
    if @denominator.to_int() == 1 { "{@numerator}" } else { "{@numerator}/{@denominator}" }
  }
}

// The coefficient of z^k is b A^(k-1) times a column of ones.
fn coefficients_of(tableau: Tableau) -> List<Coefficient> {
  claim result.size >= 1 and every coefficient in result { coefficient.denominator.value() > 0 }
  claim is_growth_of(tableau, result)

  one = Integer.from_int(1)
  scale = common_multiple(
    tableau.rows.flat_map(row => row.map(cell => Integer.from_int(cell.denominator)))
  )
  rows = tableau.rows.map(row => row.map(cell => scaled(cell, scale)))
  prove is_scaled(tableau, rows, scale.value())

  var coefficients: List<Coefficient> = [Coefficient { numerator: one, denominator: one }]
  var column = List.filled(tableau.stages(), one), denominator = one
  while column.any(value => not value.is_zero()) {
    invariant coefficients.size >= 1 and are_terms(coefficients, rows, scale.value())
    invariant denominator.value() == scale.value().power(coefficients.size - 1)
    invariant column.size == tableau.stages() and is_column(column, rows, coefficients.size - 1)

    column = next_column(rows, column, proof_only(coefficients.size - 1))
    numerator = column.pop() else panic("the last row is b")
    denominator = denominator.mul(scale)
    coefficients.push(in_lowest_terms(numerator, denominator))
  }

  spec untrimmed = coefficients
  while coefficients[coefficients.size - 1].numerator.is_zero() {
    invariant 1 <= coefficients.size <= untrimmed.size
      and coefficients == untrimmed[..coefficients.size]
    invariant every k in coefficients.size..untrimmed.size { untrimmed[k].numerator.value() == 0 }

    _ = coefficients.pop()
  }

  prove is_growth_of(tableau, coefficients) by {
    terms_give_growth(tableau, rows, scale.value(), untrimmed, coefficients.size)
  }

  coefficients
}

// Returns the cell times `scale`, which is a multiple of its denominator.
fn scaled(cell: Fraction, scale: Integer) -> Integer {
  claim result.value() * cell.denominator == scale.value() * cell.numerator

  divide(scale, Integer.from_int(cell.denominator)).mul_int(cell.numerator)
}

// Multiplies a column by the rows. It has been multiplied by them `power` times already.
fn next_column(rows: [List<Integer>], column: [Integer], power: ProofOnly<Int>) -> List<Integer> {
  proved require is_triangular(rows) and power >= 0
  proved require column.size == rows.size - 1 and is_column(column, rows, power)
  claim result.size == rows.size and is_column(result, rows, power + 1)

  var next = List<Integer>()
  for i, row in rows {
    var total = Integer.from_int(0)
    for j, cell in row {
      invariant total.value() == row_total(rows, power, i, j)

      total = total.add(cell.mul(column[j]))
    }

    next.push(total)
  }

  next
}

fn in_lowest_terms(numerator: Integer, denominator: Integer) -> Coefficient {
  proved require denominator.value() > 0
  claim same(result.value(), Exact { top: numerator.value(), bottom: denominator.value() })

  divisor = gcd(numerator, denominator)
  Coefficient { numerator: divide(numerator, divisor), denominator: divide(denominator, divisor) }
}

// These are R(-h) - 1 and -R(-h) - 1, scaled to whole numbers. A step size is stable unless one of
// them is positive.
data Excess { above: Polynomial, below: Polynomial }

spec fn Excess.allows(self, h: Exact) -> Bool {
  @above.scaled_value(h) <= 0 and @below.scaled_value(h) <= 0
}

spec fn Excess.allows_all(self, range: StepRange) -> Bool {
  every h: Exact {
    if range.has(h) { @allows(h) }
  }
}

spec fn is_bounded_at(coefficients: [Coefficient], h: Exact) -> Bool {
  is_within_one(value_at(coefficients, negated(h), coefficients.size))
}

fn excess_of(coefficients: [Coefficient]) -> Excess {
  proved require coefficients.size >= 1
  proved require every coefficient in coefficients { coefficient.denominator.value() > 0 }
  claim result.above.coefficients.size >= 1 and result.below.coefficients.size >= 1
  claim every h: Exact {
    if h.bottom > 0 and result.allows(h) { is_bounded_at(coefficients, h) }
  }

  scale = common_multiple(coefficients.map(coefficient => coefficient.denominator))
  var above = List<Integer>(), below = List<Integer>()
  for power, coefficient in coefficients {
    invariant above.size == power and are_excess_terms(coefficients, above, below, scale.value())

    sign = if power % 2 == 0 { 1 } else { -1 }
    term = divide(scale, coefficient.denominator).mul(coefficient.numerator).mul_int(sign)
    one = if power == 0 { copy scale } else { Integer.from_int(0) }
    above.push(term.sub(one))
    below.push(term.neg().sub(one))
  }

  excess = Excess {
    above: Polynomial { coefficients: above },
    below: Polynomial { coefficients: below },
  }

  prove every h: Exact {
    if h.bottom > 0 and excess.allows(h) { is_bounded_at(coefficients, h) }
  } by {
    excess_follows_value(coefficients, excess, scale.value(), h, coefficients.size)
    bounded_by_excess(
      value_at(coefficients, negated(h), coefficients.size),
      excess.above.scaled_value(h),
      scale.value() * h.bottom.power(coefficients.size - 1),
    )
  }

  excess
}

// A quick search among the F64s proposes the ranges, and an exact check decides what's kept.
fn stable_ranges(coefficients: [Coefficient]) -> List<StepRange> {
  proved require coefficients.size >= 1
  proved require every coefficient in coefficients { coefficient.denominator.value() > 0 }
  claim every range in result {
    every h: Exact {
      if range.has(h) { is_bounded_at(coefficients, h) }
    }
  }

  excess = excess_of(coefficients)
  if is_never_positive(excess.above) and is_never_positive(excess.below) {
    return [StepRange { from: 0.0, to: none }]
  }

  var ranges = List<StepRange>()
  for (from, to) in excess.proposed_ranges() { ranges.append(excess.confirmed(from, to)) }

  ranges
}

fn Excess.proposed_ranges(self) -> List<(F64, F64)> {
  // A step of 0 is stable, and each sign change goes from stable to unstable or back.
  edges = ([0.0] + @above.sign_changes() + @below.sign_changes()).sorted_by(edge => edge)
  ranges = edges.chunks(2).map(ends => (ends[0], ends.get(1) else F64.max_value()))

  // R can cross from above 1 to below -1 between one F64 and the next.
  ranges.filter(((_, to)) => not @above.is_positive_at(to) and not @below.is_positive_at(to))
}

// Returns the range with its ends rounded, or its parts on each side of a gap that the search
// missed.
fn Excess.confirmed(self, from: F64, to: F64) -> List<StepRange> {
  require @above.coefficients.size >= 1, @below.coefficients.size >= 1
  claim every range in result { @allows_all(range) }

  if to <= 0.0 or to < from { return [] }
  (low, high) = rounded_inward(from, to)
  doubt = find_doubt(@above, low, high) else find_doubt(@below, low, high)
  some(gap) = doubt else return [StepRange { from: low, to: high }]
  @confirmed(from, gap.nextafter(0.0)) + @confirmed(gap.nextafter(F64.infinity()), to)
}

// Rounds to four significant digits, or to more if the range is too narrow for that.
fn rounded_inward(from: F64, to: F64) -> (F64, F64) {
  for digits in 4..17 {
    (low, high) = (rounded(from, digits, is_upward: true), rounded(to, digits, is_upward: false))
    if low < high { return (low, high) }
  }

  (from, to)
}

fn rounded(x: F64, significant_digits: Int, is_upward: Bool) -> F64 {
  (digits, exponent) = x.decimal_digits() else panic("x is finite")
  dropped = max("{digits}".size - significant_digits, 0)
  unit = 10.pow(dropped)
  F64.from_decimal(
    if is_upward { digits.ceil_div(unit) } else { digits / unit },
    exponent + dropped,
  )
}
