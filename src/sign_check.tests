import ./helpers { polynomial_with }

test "a range passes right up to its roots, and not past them" {
  between_1_and_2 = polynomial_with([2, -3, 1])
  expect find_doubt(between_1_and_2, 1.0, 2.0) is none
  expect find_doubt(between_1_and_2, 2.0, 2.0) is none
  expect find_doubt(between_1_and_2, 1.0, 2.0000000000000004) == 2.0000000000000004
  expect find_doubt(between_1_and_2, 0.0, 2.0) is some(doubt) and doubt < 1.0
}

// Returns height - 2^120 (3x - 4)², whose peak is at 4/3.
fn peak(height: Int) -> Polynomial {
  [constant, linear, square] =
    [-16, 24, -9].map(each => Integer.from_int(each).shl(120)) else panic("there are three")
  Polynomial { coefficients: [constant.add_int(height), linear, square] }
}

test "a peak that's positive only between two F64s is found, and a near miss passes" {
  expect find_doubt(peak(1), 0.0, 10.0) == 4.0 / 3.0
  expect find_doubt(peak(-1), 0.0, 10.0) is none
}

test "a polynomial that only touches 0 passes, and one that flattens as it crosses doesn't" {
  expect find_doubt(peak(0), 0.0, 10.0) is none
  expect find_doubt(peak(0).times(polynomial_with([-4, 3])), 0.0, 10.0) is some(doubt)
    and doubt < 1.34
}

test "the search ends if the polynomial is positive just above 0" {
  steep = Polynomial {
    coefficients: [Integer.from_int(0), Integer.from_int(1), Integer.from_int(-1).shl(2000)],
  }

  expect find_doubt(steep, 0.0, 1.0) == 0.0
}
