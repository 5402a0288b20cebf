// Runs a method, in floating point, on test equations whose solutions are known.
import ./fraction { Fraction }
import ./tableau { Tableau }

// Each is solved from t = 0 to `end_time`.
pub table Equation | formula: Str {
  decay            | "y' = -y"
  logistic         | "y' = y(1 - y)"
  varying_rate     | "y' = y cos t"
  oscillator       | "y'' = -y"
  stiff_decay      | "y' = -25y"
}

pub const end_time = 2.0

// Each run's step size is half of the one before.
pub const step_counts = [10, 20, 40, 80]

// A smaller error is mostly rounding, and says nothing about the order.
const rounding_level = 1e-13

// There's an error for each of `step_counts`. It's none if the arithmetic overflowed.
pub data Measurement { equation: Equation, errors: List<F64?> }

fn Equation.slope(self, t: F64, y: [F64]) -> List<F64> {
  match self {
    :decay => [-y[0]]
    :logistic => [y[0] * (1.0 - y[0])]
    :varying_rate => [y[0] * t.cos()]
    :oscillator => [y[1], -y[0]]
    :stiff_decay => [-25.0 * y[0]]
  }
}

pub fn Equation.solution(self, t: F64) -> List<F64> {
  match self {
    :decay => [(-t).exp()]
    :logistic => [1.0 / (1.0 + 9.0 * (-t).exp())]
    :varying_rate => [t.sin().exp()]
    :oscillator => [t.cos(), -t.sin()]
    :stiff_decay => [(-25.0 * t).exp()]
  }
}

pub fn step_size(steps: Int) -> F64 { end_time / F64(steps) }

pub fn measure(tableau: Tableau) -> List<Measurement> {
  Equation.all.map(equation => Measurement {
    equation,
    errors: step_counts.map(steps => largest_error(tableau, equation, steps)),
  })
}

// Returns how many times the error halved between the last two runs, if both errors mean something.
pub fn Measurement.observed_order(self) -> F64? {
  [.., some(coarse), some(fine)] = @errors else return none
  if min(coarse, fine) < rounding_level { none } else { coarse.log2() - fine.log2() }
}

// Returns the largest error of any component after any step.
fn largest_error(tableau: Tableau, equation: Equation, steps: Int) -> F64? {
  h = step_size(steps)
  var y = equation.solution(0.0), largest = 0.0
  for done in 0..steps {
    y = step(tableau, equation, F64(done) * h, y, h)
    for component, expected in equation.solution(F64(done + 1) * h) {
      if not y[component].is_finite() { return none }
      largest = max(largest, (y[component] - expected).abs())
    }
  }

  largest
}

fn step(tableau: Tableau, equation: Equation, t: F64, y: [F64], h: F64) -> List<F64> {
  var slopes = List<List<F64>>()
  for row in tableau.rows[..tableau.stages()] {
    node = row.sum(cell => cell.to_float())
    slopes.push(equation.slope(t + node * h, advanced(y, h, row, slopes)))
  }

  advanced(y, h, tableau.rows[tableau.stages()], slopes)
}

// A cell that's 0 is skipped, so that an overflow in a stage that isn't used does no harm.
fn advanced(y: [F64], h: F64, row: [Fraction], slopes: [List<F64>]) -> List<F64> {
  List.filled_by(y.size, component => {
    var slope = 0.0
    for stage, cell in row {
      if cell.numerator != 0 { slope += cell.to_float() * slopes[stage][component] }
    }

    y[component] + h * slope
  })
}
