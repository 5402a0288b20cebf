fn of(coefficients: [Int]) -> Polynomial {
  Polynomial { coefficients: coefficients.map(number => Integer.from_int(number)) }
}

test "a sign is exact, even where floats would round" {
  expect not of([-3, 10]).is_positive_at(0.3)
  expect of([-3, 10]).is_positive_at(0.1 + 0.2)
  expect of([1 << 62, -(1 << 62), 1]).is_positive_at(1.0)
}

test "each sign change from 0 up is found" {
  expect of([-6, 11, -6, 1]).sign_changes() == [1.0, 2.0, 3.0]
  expect of([-1, 4, 5]).sign_changes() == [0.2]
  expect of([0, 1]).sign_changes() == [0.0]
  expect of([-1_000_000_000_000_000_000, 1]).sign_changes() == [1e18]
}

test "touching zero from below isn't a sign change" {
  expect of([-1, 6, -9]).sign_changes().is_empty()
  expect of([5]).sign_changes().is_empty() and of([]).sign_changes().is_empty()
}

expect of([1, 1]).times(of([-1, 0, 2])) == of([-1, -1, 2, 2])

// This is 1 + x² at (1 + 2x) / (3 - x).
expect of([1, 0, 1]).at_ratio(of([1, 2]), of([3, -1])) == of([10, -2, 5])
