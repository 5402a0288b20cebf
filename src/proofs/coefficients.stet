// Why the coefficients are those of one step of the method.
//
// Let N be the rows times `scale`, and w = z / scale. The stages Y solve Y = 1 + w N Y. So does the
// series 1 + w N 1 + w² N² 1 + …, which ends because N is a triangle, and its last row is R(z).
part of stability

spec fn is_triangular(rows: [List<Integer>]) -> Bool {
  rows.size >= 1 and every i in 0..rows.size { rows[i].size == i }
}

spec fn is_scaled(tableau: Tableau, rows: [List<Integer>], scale: Int) -> Bool {
  scale > 0 and rows.size == tableau.rows.size and is_triangular(rows) and every i in 0..rows.size {
    every j in 0..i {
      rows[i][j].value() * tableau.rows[i][j].denominator == scale * tableau.rows[i][j].numerator
    }
  }
}

spec fn cell_at(rows: [List<Integer>], i: Int, j: Int) -> Int {
  if 0 <= i < rows.size and 0 <= j < rows[i].size { rows[i][j].value() } else { 0 }
}

// Returns row i of N^power times a column of ones.
spec fn entry(rows: [List<Integer>], power: Int, i: Int) -> Int {
  if power <= 0 { 1 } else { row_total(rows, power - 1, i, i) }
}

// Returns the sum of N[i][j] * entry(power, j) over the first `count` cells.
spec fn row_total(rows: [List<Integer>], power: Int, i: Int, count: Int) -> Int {
  decreases (max(power, 0), max(count, 0))

  if count <= 0 { return 0 }
  j = count - 1
  below = if power <= 0 { 1 } else { row_total(rows, power - 1, j, j) }
  row_total(rows, power, i, j) + cell_at(rows, i, j) * below
}

spec fn is_column(column: [Integer], rows: [List<Integer>], power: Int) -> Bool {
  every i in 0..column.size { column[i].value() == entry(rows, power, i) }
}

spec fn are_terms(coefficients: [Coefficient], rows: [List<Integer>], scale: Int) -> Bool {
  every k in 0..coefficients.size {
    same(coefficients[k].value(), Exact {
      top: entry(rows, k, rows.size - 1),
      bottom: scale.power(k),
    })
  }
}

// Returns row i of the series up to w^last, times w.bottom^last to keep it whole.
spec fn series(rows: [List<Integer>], w: Exact, last: Int, i: Int) -> Int {
  decreases max(last, 0)

  if last <= 0 { return 1 }
  w.bottom * series(rows, w, last - 1, i) + entry(rows, last, i) * w.top.power(last)
}

// Returns the sum of N[i][j] * series(j) over the first `count` cells.
spec fn series_total(rows: [List<Integer>], w: Exact, last: Int, i: Int, count: Int) -> Int {
  decreases max(count, 0)

  if count <= 0 { return 0 }
  series_total(rows, w, last, i, count - 1)
    + cell_at(rows, i, count - 1) * series(rows, w, last, count - 1)
}

proof fn total_gains_a_term(rows: [List<Integer>], w: Exact, last: Int, i: Int, count: Int) {
  require last >= 0, count >= 0
  decreases count

  spec before = if last == 0 { 0 } else { series_total(rows, w, last - 1, i, count) }
  claim series_total(rows, w, last, i, count)
    == w.bottom * before + w.top.power(last) * row_total(rows, last, i, count)

  if count > 0 { total_gains_a_term(rows, w, last, i, count - 1) }
}

// One more term of the series is 1 + w N times the terms before it.
proof fn series_steps(rows: [List<Integer>], w: Exact, last: Int, i: Int) {
  require last >= 0, i >= 0
  decreases last
  claim series(rows, w, last + 1, i)
    == w.bottom.power(last + 1) + w.top * series_total(rows, w, last, i, i)

  total_gains_a_term(rows, w, last, i, i)
  if last > 0 { series_steps(rows, w, last - 1, i) }
}

proof fn zeros_stay_zero(rows: [List<Integer>], power: Int, i: Int, count: Int) {
  require count >= 0, every j in 0..count { entry(rows, power, j) == 0 }
  decreases count
  claim row_total(rows, power, i, count) == 0

  if count > 0 { zeros_stay_zero(rows, power, i, count - 1) }
}

spec fn scaled_down(z: Exact, scale: Int) -> Exact {
  Exact { top: z.top, bottom: z.bottom * scale }
}

spec fn series_value(rows: [List<Integer>], w: Exact, last: Int, i: Int) -> Exact {
  Exact { top: series(rows, w, last, i), bottom: w.bottom.power(last) }
}

proof fn dot_of_series(
  tableau: Tableau,
  rows: [List<Integer>],
  scale: Int,
  w: Exact,
  last: Int,
  stages: [Exact],
  count: Int,
) {
  require is_scaled(tableau, rows, scale), w.bottom > 0, 0 <= count <= stages.size < rows.size
  require every j in 0..stages.size { same(stages[j], series_value(rows, w, last, j)) }
  decreases count

  spec i = stages.size
  spec unit = scale * w.bottom.power(last)
  claim same(exact_dot(tableau.rows[i], stages, count), Exact {
    top: series_total(rows, w, last, i, count),
    bottom: unit,
  })

  if count == 0 { return }
  j = count - 1
  dot_of_series(tableau, rows, scale, w, last, stages, j)
  cell = tableau.rows[i][j].value()
  term = product(cell, stages[j])
  add_over(
    exact_dot(tableau.rows[i], stages, j),
    term,
    series_total(rows, w, last, i, j),
    cell_at(rows, i, j) * series(rows, w, last, j),
    unit,
  )
}

proof fn add_over(x: Exact, y: Exact, x_top: Int, y_top: Int, bottom: Int) {
  require same(x, Exact { top: x_top, bottom }), same(y, Exact { top: y_top, bottom })
  claim same(sum(x, y), Exact { top: x_top + y_top, bottom })
}

proof fn stage_from_dot(z: Exact, scale: Int, dot: Exact, total: Int, unit: Int, top: Int) {
  require z.bottom > 0, scale > 0, unit > 0, same(dot, Exact { top: total, bottom: scale * unit })
  require z.bottom * scale * top == z.bottom * scale * unit + z.top * total
  claim same(sum(whole(1), product(z, dot)), Exact { top, bottom: unit })
}

proof fn stages_are_series(
  tableau: Tableau,
  rows: [List<Integer>],
  scale: Int,
  z: Exact,
  last: Int,
  count: Int,
) {
  require is_scaled(tableau, rows, scale), z.bottom > 0, last >= 0, 0 <= count <= rows.size
  require every j in 0..rows.size - 1 { entry(rows, last, j) == 0 }
  decreases count

  spec w = scaled_down(z, scale)
  claim every j in 0..count {
    same(stage_values(tableau, z, count)[j], series_value(rows, w, last, j))
  }

  if count == 0 { return }
  i = count - 1
  stages_are_series(tableau, rows, scale, z, last, i)
  earlier = stage_values(tableau, z, i)
  dot_of_series(tableau, rows, scale, w, last, earlier, i)
  zeros_stay_zero(rows, last, i, i)
  series_steps(rows, w, last, i)
  stage_from_dot(
    z,
    scale,
    exact_dot(tableau.rows[i], earlier, i),
    series_total(rows, w, last, i, i),
    w.bottom.power(last),
    series(rows, w, last, i),
  )
}

// The terms from `size` on are 0, so leaving them out changes nothing.
proof fn terms_are_series(
  rows: [List<Integer>],
  scale: Int,
  terms: [Coefficient],
  size: Int,
  z: Exact,
  last: Int,
) {
  require scale > 0,
    z.bottom > 0,
    are_terms(terms, rows, scale),
    1 <= size <= terms.size,
    0 <= last < terms.size
  require every k in size..terms.size { terms[k].numerator.value() == 0 }
  decreases last

  spec w = scaled_down(z, scale)
  spec b = rows.size - 1
  claim same(value_at(terms[..size], z, min(last + 1, size)), series_value(rows, w, last, b))

  whole_term = Exact { top: entry(rows, last, b), bottom: scale.power(last) }
  prove same(terms[last].value(), whole_term)
  if last == 0 { return }
  terms_are_series(rows, scale, terms, size, z, last - 1)
  so_far = value_at(terms[..size], z, min(last, size))
  expand(so_far, series(rows, w, last - 1, b), w.bottom.power(last - 1), w.bottom)
  if last >= size {
    prove entry(rows, last, b) == 0
    return
  }

  term = product(terms[last].value(), raised(z, last))
  same_product(terms[last].value(), raised(z, last), whole_term, raised(z, last))
  power_of_product(z.bottom, scale, last)
  add_over(
    so_far,
    term,
    w.bottom * series(rows, w, last - 1, b),
    whole_term.top * z.top.power(last),
    w.bottom.power(last),
  )
}

proof fn expand(x: Exact, top: Int, bottom: Int, factor: Int) {
  require same(x, Exact { top, bottom }), factor > 0
  claim same(x, Exact { top: factor * top, bottom: factor * bottom })
}

proof fn terms_give_growth(
  tableau: Tableau,
  rows: [List<Integer>],
  scale: Int,
  terms: [Coefficient],
  size: Int,
) {
  require is_scaled(tableau, rows, scale), are_terms(terms, rows, scale), 1 <= size <= terms.size
  require every k in size..terms.size { terms[k].numerator.value() == 0 }
  require every j in 0..rows.size - 1 { entry(rows, terms.size - 1, j) == 0 }
  claim is_growth_of(tableau, terms[..size])

  last = terms.size - 1
  prove every z: Exact {
    if z.bottom > 0 { same(value_at(terms[..size], z, size), growth(tableau, z)) }
  } by {
    terms_are_series(rows, scale, terms, size, z, last)
    stages_are_series(tableau, rows, scale, z, last, rows.size)
  }
}
