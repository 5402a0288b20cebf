// Why a result overflows only if there's no way to write it that fits, and why fractions may be
// reduced at any step.
part of fraction

spec fn euclid(a: Int, b: Int) -> Int {
  require a >= 0, b > 0
  decreases b
  claim result > 0

  if a % b == 0 { b } else { euclid(b, a % b) }
}

// However a/b is written, its denominator is no smaller than Euclid's algorithm leaves it.
proof fn euclid_leaves_the_least(a: Int, b: Int, top: Int, bottom: Int) {
  require a >= 0, b > 0, bottom > 0, a * bottom == top * b
  decreases b
  claim b <= euclid(a, b) * bottom

  if a % b == 0 { return }
  rest = top - a / b * bottom
  euclid_leaves_the_least(b, a % b, bottom, rest)
  prove b * rest <= euclid(a, b) * bottom * rest
}

proof fn is_shortest(x: Exact, lowest: Exact, other: Exact) {
  require x.bottom > 0, same(other, x)

  spec divisor = euclid(max(x.top, -x.top), x.bottom)

  require lowest.top * divisor == x.top, lowest.bottom * divisor == x.bottom

  claim lowest.bottom <= other.bottom and max(lowest.top, -lowest.top) <= max(other.top, -other.top)

  euclid_leaves_the_least(max(x.top, -x.top), x.bottom, max(other.top, -other.top), other.bottom)
}

// Neither a sum nor whether it overflows depends on how its operands are written.
pub proof fn same_sum(x: Exact, y: Exact, new_x: Exact, new_y: Exact) {
  require same(x, new_x), same(y, new_y)
  claim fits(sum(x, y)) == fits(sum(new_x, new_y))
  claim every total: Exact {
    if same(total, sum(x, y)) { same(total, sum(new_x, new_y)) }
  }
}

// The same goes for a product.
pub proof fn same_product(x: Exact, y: Exact, new_x: Exact, new_y: Exact) {
  require same(x, new_x), same(y, new_y)
  claim fits(product(x, y)) == fits(product(new_x, new_y))
  claim every total: Exact {
    if same(total, product(x, y)) { same(total, product(new_x, new_y)) }
  }
}
