// How a polynomial's value follows its coefficients.
part of polynomial

proof fn all_zeros(coefficients: [Integer], x: Exact, count: Int) {
  require 0 <= count <= coefficients.size, every each in coefficients { each.value() == 0 }
  decreases count
  claim first_terms(coefficients, x, count) == 0

  if count > 0 { all_zeros(coefficients, x, count - 1) }
}

spec fn has_multiple_added(
  before: [Integer],
  after: [Integer],
  other: [Integer],
  factor: Int,
  shift: Int,
) -> Bool {
  after.size == before.size and every k in 0..after.size {
    added = if shift <= k < shift + other.size { other[k - shift].value() * factor } else { 0 }
    after[k].value() == before[k].value() + added
  }
}

proof fn multiple_is_added(
  before: [Integer],
  after: [Integer],
  other: [Integer],
  factor: Int,
  shift: Int,
  x: Exact,
  count: Int,
) {
  require has_multiple_added(before, after, other, factor, shift),
    shift >= 0,
    0 <= count <= after.size
  decreases count

  spec used = min(max(count - shift, 0), other.size)
  claim first_terms(after, x, count)
    == first_terms(before, x, count)
      + factor * x.top.power(shift) * first_terms(other, x, used)
        * x.bottom.power(count - shift - used)

  if count == 0 { return }
  last = count - 1
  multiple_is_added(before, after, other, factor, shift, x, last)
  if shift <= last < shift + other.size {
    k = last - shift
    power_of_sum(x.top, shift, k)
    prove used == k + 1 and x.bottom.power(count - shift - used) == 1
    prove first_terms(other, x, used)
      == first_terms(other, x, k) * x.bottom + other[k].value() * x.top.power(k)
  }
}

// A polynomial's sign at x doesn't depend on how x is written.
pub proof fn same_sign(coefficients: [Integer], x: Exact, y: Exact, count: Int) {
  require same(x, y), 1 <= count <= coefficients.size
  decreases count
  claim first_terms(coefficients, x, count) * y.bottom.power(count - 1)
    == first_terms(coefficients, y, count) * x.bottom.power(count - 1)

  if count == 1 { return }
  same_sign(coefficients, x, y, count - 1)
  power_of_product(x.top, y.bottom, count - 1)
  power_of_product(y.top, x.bottom, count - 1)
}
