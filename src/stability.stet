// Where a method is stable. One step of size h on y' = λy multiplies y by a polynomial R(hλ), so
// the solution stays bounded where |R| is at most 1.
//
// R's denominators soon outgrow a Fraction, so this module uses integers of any size.
import big { Integer }
import ./polynomial { Polynomial }
import ./tableau { Tableau }

// A coefficient of R, in lowest terms.
pub data Coefficient { numerator: Integer, denominator: Integer }

// Both ends are included. `to` is none if there's no upper end.
pub data StepRange { from: F64, to: F64? }

pub data Stability {
  // The constant 1 comes first, and the last one isn't 0.
  coefficients: List<Coefficient>,
  // The step sizes at which y' = -y stays bounded, in order. The ends are rounded inward.
  ranges: List<StepRange>,
}

pub fn of(tableau: Tableau) -> Stability {
  coefficients = coefficients_of(tableau)
  Stability { ranges: stable_ranges(coefficients), coefficients }
}

pub fn Stability.allows(self, step: F64) -> Bool {
  @ranges.any(range => range.from <= step <= (range.to else F64.infinity()))
}

pub Coefficient is Shown {
  fn text(self) -> Text {
    if @denominator.to_int() == 1 { "{@numerator}" } else { "{@numerator}/{@denominator}" }
  }
}

// The coefficient of z^k is b A^(k-1) times a column of ones.
fn coefficients_of(tableau: Tableau) -> List<Coefficient> {
  one = Integer.from_int(1)
  scale = common_multiple(
    tableau.rows.flat_map(row => row.map(cell => Integer.from_int(cell.denominator)))
  )
  rows = tableau.rows.map(
    row => row.map(
      cell => divide(scale, Integer.from_int(cell.denominator)).mul_int(cell.numerator)
    )
  )

  var coefficients: List<Coefficient> = [Coefficient { numerator: one, denominator: one }]
  var column = List.filled(tableau.stages(), one), denominator = one
  while column.any(value => not value.is_zero()) {
    column = rows.map(row => dot(row, column))
    numerator = column.pop() else panic("the last row is b")
    denominator = denominator.mul(scale)
    divisor = gcd(numerator, denominator)
    coefficients.push(Coefficient {
      numerator: divide(numerator, divisor),
      denominator: divide(denominator, divisor),
    })
  }

  while coefficients[coefficients.size - 1].numerator.is_zero() { _ = coefficients.pop() }
  coefficients
}

fn stable_ranges(coefficients: [Coefficient]) -> List<StepRange> {
  // These are R(-h) - 1 and -R(-h) - 1, scaled to whole numbers. A step size is stable unless one
  // of them is positive.
  scale = common_multiple(coefficients.map(coefficient => coefficient.denominator))
  var above = Polynomial { coefficients: [Integer.from_int(0)] }
  var below = Polynomial { coefficients: [scale.mul_int(-2)] }
  for power in 1..coefficients.size {
    Coefficient { numerator, denominator } = coefficients[power]
    scaled = divide(scale, denominator).mul(numerator).mul_int(if power % 2 == 0 { 1 } else { -1 })
    below.coefficients.push(scaled.neg())
    above.coefficients.push(scaled)
  }

  // A step of 0 is stable, and each sign change goes from stable to unstable or back.
  edges = ([0.0] + above.sign_changes() + below.sign_changes()).sorted_by(edge => edge)
  var ranges = List<StepRange>()
  for ends in edges.chunks(2) {
    if ends is [from, to] {
      // R can cross from above 1 to below -1 between one F64 and the next.
      is_stable = not above.is_positive_at(to) and not below.is_positive_at(to)
      if to > 0.0 and is_stable { ranges.push(rounded_inward(from, to)) }
    } else {
      ranges.push(StepRange { from: ends[0], to: none })
    }
  }

  ranges
}

// Rounds to four significant digits, or to more if the range is too narrow for that.
fn rounded_inward(from: F64, to: F64) -> StepRange {
  for digits in 4..17 {
    (low, high) = (rounded(from, digits, is_upward: true), rounded(to, digits, is_upward: false))
    if low < high { return StepRange { from: low, to: high } }
  }

  StepRange { from, to }
}

fn rounded(x: F64, significant_digits: Int, is_upward: Bool) -> F64 {
  (digits, exponent) = x.decimal_digits() else panic("x is finite")
  dropped = max("{digits}".size - significant_digits, 0)
  unit = 10.pow(dropped)
  F64.from_decimal(
    if is_upward { digits.ceil_div(unit) } else { digits / unit },
    exponent + dropped,
  )
}

fn dot(row: [Integer], column: [Integer]) -> Integer {
  var total = Integer.from_int(0)
  for position, cell in row { total = total.add(cell.mul(column[position])) }
  total
}

fn common_multiple(numbers: [Integer]) -> Integer {
  var multiple = Integer.from_int(1)
  for number in numbers {
    multiple = multiple.mul(divide(number, gcd(multiple, number)))
  }

  multiple
}

fn gcd(x: Integer, y: Integer) -> Integer { x.magnitude.gcd(y.magnitude).to_integer() }

fn divide(multiple: Integer, divisor: Integer) -> Integer {
  (multiple.div_rem_floor(divisor) else panic("a denominator is never 0")).quotient
}
