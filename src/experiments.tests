import ./conditions
import ./helpers { drawn_tableau, is_listed, is_lost_to_rounding }
import ./methods { Method, written }
import ./stability

test "Euler's error on y' = -y is the one worked out by hand" {
  // It's largest at t = 1, after five steps that each multiply y by 0.8.
  error = largest_error(Method.euler.tableau(), :decay, 10) else panic("it overflowed")
  expect error.is_near((-1.0).exp() - 0.32768, 1e-12)
}

test "each well-known method converges at the order that it's awarded" {
  tableau = each(Method.all).tableau()
  awarded = F64(conditions.judge(tableau).order)
  for measurement in measure(tableau).filter(found => found.equation is not :stiff_decay) {
    observed = measurement.observed_order() else panic("no order was observed")
    expect (observed - awarded).abs() < 0.25
  }
}

test "the stiff equation blows up at an unstable step size, and not at a stable one" {
  expect largest_error(Method.classic.tableau(), :stiff_decay, 10) is some(error) and error > 1e9
  expect largest_error(Method.classic.tableau(), :stiff_decay, 20) is some(error) and error < 1.0
}

test "an overflow is never given as an error, or as an order" {
  [decay, ..] = measure(written(["9223372036854775807"])) else panic("nothing was measured")
  expect decay.errors[0] is some(error) and error > 1e180
  expect decay.errors[1..].all(error => error is none) and decay.observed_order() is none
}

expect Measurement { equation: :decay, errors: [2e-16, 1e-16] }.observed_order() is none

type Small = Int where -4 <= it <= 4
type Divisor = Int where 1 <= it <= 9

// This runs the method itself, and so shares nothing with the stability polynomial.
test "y' = -y stays bounded at just the step sizes that are called stable" (
  cells: [(Small, Divisor); 10],
) {
  texts = cells.map(((top, bottom)) => "{top}/{bottom}")
  tableau = drawn_tableau(texts)
  found = stability.of(tableau)
  for sixteenths in 1..400 {
    h = F64(sixteenths) / 16.0
    growth = step(tableau, :decay, 0.0, [1.0], h)[0].abs()
    if is_listed(found, h) {
      expect growth <= 1.0 + 1e-9
    } else if growth < 1.0 - 1e-9 {
      expect is_lost_to_rounding(found, h)
    }
  }
}
