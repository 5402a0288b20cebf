// Tells exactly where |R(z)| is at most 1, among the points z = (across + up i) × spacing.
//
// Floats won't do. With many stages, R's terms are so much larger than their sum that it's lost in
// the rounding.
import big { Integer }
import ./integers { common_multiple, divide }
import ./polynomial { as_fraction }
import ./stability { Stability }

// R as a polynomial in across + up i, multiplied through to make its coefficients whole. The
// constant comes first, and is what 1 has become.
pub type Lattice { coefficients: List<Integer> }

pub fn Lattice.new(stability: Stability, spacing: F64) -> Lattice {
  require stability.coefficients.all(coefficient => coefficient.denominator.sign() > 0)

  (top, bottom) = as_fraction(spacing)
  degree = stability.coefficients.size - 1
  scale = common_multiple(stability.coefficients.map(coefficient => coefficient.denominator))
  var coefficients = List<Integer>()
  for power, coefficient in stability.coefficients {
    whole = divide(scale, coefficient.denominator).mul(coefficient.numerator)
    coefficients.push(whole.mul(top.pow(power)).mul(bottom.pow(degree - power)))
  }

  Lattice { coefficients }
}

pub fn Lattice.is_stable_at(self, across: Int, up: Int) -> Bool {
  var real = Integer.from_int(0), imaginary = Integer.from_int(0)
  for coefficient in reverse @coefficients {
    (real, imaginary) = (
      real.mul_int(across).sub(imaginary.mul_int(up)).add(coefficient),
      real.mul_int(up).add(imaginary.mul_int(across)),
    )
  }

  // Squaring is the slowest step, and most points are too far out to need it.
  one = @coefficients[0]
  if real.abs().compare(one) > 0 or imaginary.abs().compare(one) > 0 { return false }
  real.pow(2).add(imaginary.pow(2)).compare(one.pow(2)) <= 0
}
