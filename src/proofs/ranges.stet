// Why |R(-h)| is at most 1 where neither excess is positive.
part of stability

spec fn are_excess_terms(
  coefficients: [Coefficient],
  above: [Integer],
  below: [Integer],
  scale: Int,
) -> Bool {
  below.size == above.size <= coefficients.size and every k in 0..above.size {
    one = if k == 0 { scale } else { 0 }
    sign = if k % 2 == 0 { 1 } else { -1 }
    term = above[k].value() + one
    below[k].value() == -term - one
      and same(coefficients[k].value(), Exact { top: sign * term, bottom: scale })
  }
}

proof fn power_of_negation(base: Int, power: Int) {
  require power >= 0
  decreases power
  claim (-base).power(power) == if power % 2 == 0 { base.power(power) } else { -base.power(power) }

  if power > 0 { power_of_negation(base, power - 1) }
}

proof fn excess_follows_value(
  coefficients: [Coefficient],
  excess: Excess,
  scale: Int,
  h: Exact,
  count: Int,
) {
  spec above = excess.above.coefficients
  spec below = excess.below.coefficients

  require are_excess_terms(coefficients, above, below, scale),
    scale > 0,
    h.bottom > 0,
    1 <= count <= above.size
  decreases count

  spec unit = scale * h.bottom.power(count - 1)
  claim first_terms(below, h, count) == -first_terms(above, h, count) - 2 * unit
  claim same(value_at(coefficients, negated(h), count), Exact {
    top: first_terms(above, h, count) + unit,
    bottom: unit,
  })

  if count == 1 { return }
  k = count - 1
  excess_follows_value(coefficients, excess, scale, h, k)
  so_far = value_at(coefficients, negated(h), k)
  unit_before = scale * h.bottom.power(k - 1)
  expand(so_far, first_terms(above, h, k) + unit_before, unit_before, h.bottom)
  power_of_negation(h.top, k)
  term = product(coefficients[k].value(), raised(negated(h), k))
  signed = Exact {
    top: if k % 2 == 0 { above[k].value() } else { -above[k].value() },
    bottom: scale,
  }

  same_product(coefficients[k].value(), raised(negated(h), k), signed, raised(negated(h), k))
  add_over(
    so_far,
    term,
    h.bottom * (first_terms(above, h, k) + unit_before),
    above[k].value() * h.top.power(k),
    unit,
  )
}

proof fn bounded_by_excess(value: Exact, above: Int, unit: Int) {
  require same(value, Exact { top: above + unit, bottom: unit }), -2 * unit <= above <= 0
  claim is_within_one(value)
}
