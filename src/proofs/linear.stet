// Why an expression's value follows what's done to its terms.
part of linear

spec fn term_value(terms: [Integer], at: Int) -> Int {
  if 0 <= at < terms.size { terms[at].value() } else { 0 }
}

// Returns the sum of the first `count` terms, times the values' denominator.
spec fn total(terms: [Integer], values: Values, count: Int) -> Int {
  decreases max(count, 0)

  if count <= 0 { return 0 }
  factor = if count == 1 { values.bottom } else { values.at(count - 2).top }
  total(terms, values, count - 1) + term_value(terms, count - 1) * factor
}

spec fn Linear.top(self, values: Values) -> Int { total(@terms, values, @terms.size) }

spec fn Linear.bottom(self) -> Int { @denominator.value() }

proof fn total_is_linear(
  zs: [Integer],
  a: Int,
  xs: [Integer],
  b: Int,
  ys: [Integer],
  values: Values,
  count: Int,
) {
  require every at in 0..count {
    term_value(zs, at) == a * term_value(xs, at) + b * term_value(ys, at)
  }

  decreases max(count, 0)
  claim total(zs, values, count) == a * total(xs, values, count) + b * total(ys, values, count)

  if count > 0 { total_is_linear(zs, a, xs, b, ys, values, count - 1) }
}

proof fn zeros_add_nothing(terms: [Integer], values: Values, from: Int, to: Int) {
  require 0 <= from <= to, every at in from..to { term_value(terms, at) == 0 }
  decreases to
  claim total(terms, values, to) == total(terms, values, from)

  if from < to { zeros_add_nothing(terms, values, from, to - 1) }
}

// If z/c is x/a - y/b, it's 0 just when those are the same.
proof fn zero_if_same(z: Int, c: Int, x: Int, a: Int, y: Int, b: Int, scale: Int) {
  require a > 0, b > 0, c > 0, scale > 0, z * (a * b) == (b * x - a * y) * c
  claim (z == 0) == same(Exact { top: x, bottom: a * scale }, Exact { top: y, bottom: b * scale })
}
