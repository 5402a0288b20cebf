import sim { Sim }
import ./helpers { chebyshev, filled_tableau, is_listed, is_lost_to_rounding, stays_bounded }
import ./methods { Method, written }

fn polynomial_of(tableau: Tableau) -> Text {
  of(tableau).coefficients.map(coefficient => "{coefficient}").join(" ")
}

fn ranges_of(lines: [Str]) -> List<(F64, F64?)> {
  of(written(lines)).ranges.map(range => (range.from, range.to))
}

test "the stability polynomials are the textbook's" {
  expect polynomial_of(Method.euler.tableau()) == "1 1"
  expect polynomial_of(Method.classic.tableau()) == "1 1 1/2 1/6 1/24"
  expect polynomial_of(Method.classic.tableau().with_extra_stage()) == "1 1 1/2 1/6 1/24"
  expect polynomial_of(Method.dormand_prince.tableau()) == "1 1 1/2 1/6 1/24 1/120 1/600"
}

test "the polynomial is exact where a Fraction would overflow" {
  expect polynomial_of(written(["1/4294967296", "0 1/4294967296"]))
    == "1 1/4294967296 1/18446744073709551616"
}

test "the largest stable steps are the textbook's, rounded down" {
  (method, limit) = each(
    (Method.euler, 2.0),
    (Method.heun, 2.0),
    (Method.kutta, 2.512),
    (Method.classic, 2.785),
    (Method.dormand_prince, 3.306),
  )
  expect of(method.tableau()).ranges == [StepRange { from: 0.0, to: limit }]
}

test "a Chebyshev method stays stable where R only touches -1" {
  expect ranges_of(["1/8", "0 1"]) == [(0.0, 8.0)]
  expect ranges_of(["9/8", "2 1"]) == [(0.0, 2.666)]
  expect ranges_of(["1/27", "0 4/27", "0 0 1"]) == [(0.0, 18.0)]
}

test "a gap in the stable step sizes is found, however narrow" {
  expect ranges_of(["1/9", "0 1"]) == [(0.0, 3.0), (6.0, 9.0)]
  expect ranges_of(["0.124999999999999999", "0 1"]) == [(0.0, 3.999), (4.001, 8.0)]
}

test "a gap is found even if it's narrower than an F64" {
  // R(-4/3) is -1 - 2e-34.
  weights = "1.99999999999999999 1.00000000000000001"
  expect ranges_of(["899999999999999991/800000000000000000", weights])
    == [(0.0, 1.333), (1.334, 2.666)]
}

test "a range stays whole where R misses -1 by less than an F64 can tell" {
  // R(-4/3) is -1 + 2e-34.
  weights = "199999999999999997/99999999999999999 100000000000000000/99999999999999999"
  expect ranges_of(["900000000000000000/800000000000000008", weights]) == [(0.0, 2.666)]
}

test "a Chebyshev method's range is whole, though it touches 1 and -1 at irrational step sizes" {
  stages = each(4, 7, 12)
  expect of(chebyshev(stages)).ranges == [StepRange { from: 0.0, to: F64(2 * stages * stages) }]
}

test "a method can be stable at no step size, at large ones only, or at all of them" {
  expect ranges_of(["-1"]).is_empty()
  expect ranges_of(["-1/9223372036854775807"]).is_empty()
  expect ranges_of(["1", "0 -1"]) == [(1.0, 2.0)]
  expect ranges_of(["0"]) == [(0.0, none)]
}

test "a range that's narrower than four digits gets more" {
  expect ranges_of(["1/1000", "0 1"]) == [(0.0, 2.004), (998.0, 1000.0)]
  expect ranges_of(["1/1000000", "0 1"])[1] == (999998.0, 1000000.0)
}

type Stages = Int where 1 <= it <= 12

// The proofs would let a stable step size be left out.
test "with many stages and 16-digit cells, just the stable step sizes are listed" (stages: Stages) {
  set_time_limit(120s)
  unit = 10.pow(16)
  tableau = filled_tableau(
    stages,
    (_, _) => "{(Sim.below(1500) - 500) * 10.pow(13) + Sim.below(1_000_000)}/{unit}",
  )
  found = of(tableau)
  spacing = (Integer.from_int(1), Integer.from_int(32))
  for thirty_seconds in 1..200 {
    h = F64(thirty_seconds) / 32.0
    is_stable = stays_bounded(tableau, spacing, -thirty_seconds, 0)
    expect if is_stable { is_lost_to_rounding(found, h) } else { not is_listed(found, h) }
  }
}
