// Common factors and multiples of integers of any size.
import big { Integer }

pub fn common_multiple(numbers: [Integer]) -> Integer {
  proved require every number in numbers { number.value() > 0 }
  claim result.value() > 0

  var multiple = Integer.from_int(1)
  for number in numbers {
    multiple = multiple.mul(divide(number, gcd(multiple, number)))
  }

  multiple
}

pub fn gcd(x: Integer, y: Integer) -> Integer {
  claim result.value() >= 0

  x.magnitude.gcd(y.magnitude).to_integer()
}

// The library's gcd isn't proved, so the proofs rely on this check that nothing is left over.
pub fn divide(multiple: Integer, divisor: Integer) -> Integer {
  claim divisor.value() != 0 and result.value() * divisor.value() == multiple.value()

  division = multiple.div_rem_floor(divisor) else panic("a divisor is never 0")
  if not division.remainder.is_zero() { panic("it's a multiple of the divisor") }
  division.quotient
}
