import ./helpers { number }

// Returns c + ax + by.
fn plane(c: Str, a: Str, b: Str) -> Linear {
  number(c).plus(unknown(0).scaled(number(a))).plus(unknown(1).scaled(number(b)))
}

test "unknowns that cancel leave a constant" {
  difference = plane("1/2", "2/3", "-5").minus(plane("1/3", "2/3", "-5"))
  expect difference.is_constant() and difference == number("1/6")
  expect unknown(3).minus(unknown(3)).is_zero() and not unknown(0).is_constant()
}

test "a product is linear only if a factor is a constant" {
  expect plane("1", "2", "3").times(number("-1/2")) == plane("-1/2", "-1", "-3/2")
  expect number("0").times(plane("1", "2", "3")) == number("0")
  expect unknown(0).times(unknown(each(0, 1))) is none
}

test "an equation takes out its last unknown" {
  var y = unknown(1)
  y.substitute(plane("1", "1", "-2"))
  expect y == plane("1/2", "1/2", "0")
  y.substitute(plane("1", "1", "1"))
  expect y == plane("1/2", "1/2", "0")
  y.substitute(plane("-1", "3", "0"))
  expect y == number("2/3")
}

test "only a number that becomes a Fraction can overflow" {
  largest = number("9223372036854775807")
  square = largest.scaled(largest)
  expect square.to_fraction() fails Overflow {}
  expect "{square.scaled(number("-1/9223372036854775807")).to_fraction()}" == "-9223372036854775807"
  expect number("-1").minus(largest).to_fraction() fails Overflow {}
  expect number("1/9223372036854775807").scaled(number("1/2")).to_fraction() fails Overflow {}
}
