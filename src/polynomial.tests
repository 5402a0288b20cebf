import ./helpers { polynomial_with }

test "a sign is exact, even where floats would round" {
  expect not polynomial_with([-3, 10]).is_positive_at(0.3)
  expect polynomial_with([-3, 10]).is_positive_at(0.1 + 0.2)
  expect polynomial_with([1 << 62, -(1 << 62), 1]).is_positive_at(1.0)
}

test "each sign change from 0 up is found" {
  expect polynomial_with([-6, 11, -6, 1]).sign_changes() == [1.0, 2.0, 3.0]
  expect polynomial_with([-1, 4, 5]).sign_changes() == [0.2]
  expect polynomial_with([0, 1]).sign_changes() == [0.0]
  expect polynomial_with([-1_000_000_000_000_000_000, 1]).sign_changes() == [1e18]
}

test "touching zero from below isn't a sign change" {
  expect polynomial_with([-1, 6, -9]).sign_changes().is_empty()
  expect polynomial_with([5]).sign_changes().is_empty()
    and polynomial_with([]).sign_changes().is_empty()
}

expect polynomial_with([1, 1]).times(polynomial_with([-1, 0, 2])) == polynomial_with([-1, -1, 2, 2])

// This is 1 + x² at (1 + 2x) / (3 - x).
expect polynomial_with([1, 0, 1]).at_ratio(polynomial_with([1, 2]), polynomial_with([3, -1]))
  == polynomial_with([10, -2, 5])
