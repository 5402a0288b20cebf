// Why a tree's weight doesn't depend on the order of its branches, and is 0 at the first stages.
part of weights

pub proof fn shape_decides_weight(tableau: Tableau, x: Tree, y: Tree) {
  require is_same_shape(x, y)
  claim same(exact_weight(tableau, x), exact_weight(tableau, y))

  shape_decides_stage_weights(tableau, x, y)
  (xs, ys) = (exact_stage_weights(tableau, x), exact_stage_weights(tableau, y))
  replace_in_dot(tableau.rows[tableau.stages()], xs, ys, tableau.stages())
}

proof fn shape_decides_stage_weights(tableau: Tableau, x: Tree, y: Tree) {
  require is_same_shape(x, y)
  claim every i in 0..tableau.stages() {
    same(exact_stage_weights(tableau, x)[i], exact_stage_weights(tableau, y)[i])
  }

  :graft(trunk, branch) = x else return
  matching = range_list(0, branch_count(y)).first_where(
    at => is_same_shape(branch, branch_at(y, at)) and is_same_shape(trunk, without_branch(y, at))
  )
  some(at) = matching else return
  (other_trunk, other_branch) = (without_branch(y, at), branch_at(y, at))
  shape_decides_stage_weights(tableau, trunk, other_trunk)
  shape_decides_stage_weights(tableau, branch, other_branch)
  prove every i in 0..tableau.stages() {
    same(exact_stage_weights(tableau, x)[i], exact_stage_weights(tableau, y)[i])
  } by {
    replace_in_dot(
      tableau.rows[i],
      exact_stage_weights(tableau, other_branch),
      exact_stage_weights(tableau, branch),
      i,
    )
    any_branch_may_be_last(tableau, y, at, i)
    same_product(
      exact_stage_weights(tableau, other_trunk)[i],
      branch_factor(tableau, other_branch, i),
      exact_stage_weights(tableau, trunk)[i],
      branch_factor(tableau, branch, i),
    )
  }
}

spec fn branch_factor(tableau: Tableau, branch: Tree, i: Int) -> Exact {
  require 0 <= i < tableau.stages()

  exact_dot(tableau.rows[i], exact_stage_weights(tableau, branch), i)
}

proof fn any_branch_may_be_last(tableau: Tableau, tree: Tree, at: Int, i: Int) {
  require 0 <= at < branch_count(tree), 0 <= i < tableau.stages()
  claim exact_stage_weights(tableau, tree)[i] == product(
    exact_stage_weights(tableau, without_branch(tree, at))[i],
    branch_factor(tableau, branch_at(tree, at), i),
  )

  if at > 0 and tree is :graft(trunk, _) { any_branch_may_be_last(tableau, trunk, at - 1, i) }
}

proof fn replace_in_dot(row: [Fraction], xs: [Exact], ys: [Exact], count: Int) {
  require 0 <= count <= row.size, count <= xs.size, count <= ys.size
  require every j in 0..count { same(xs[j], ys[j]) }
  claim same(exact_dot(row, xs, count), exact_dot(row, ys, count))

  if count == 0 { return }
  last = count - 1
  replace_in_dot(row, xs, ys, last)
  cell = row[last].value()
  (term, new_term) = (product(cell, xs[last]), product(cell, ys[last]))
  same_sum(exact_dot(row, xs, last), term, exact_dot(row, ys, last), new_term)
}

// Says that they're all numbers, and that those before `end` are 0.
spec fn starts_with_zeros(values: [Exact], end: Int) -> Bool {
  every i in 0..values.size { values[i].bottom > 0 and (i >= end or values[i].top == 0) }
}

proof fn is_zero_below_height(tableau: Tableau, tree: Tree) {
  claim starts_with_zeros(exact_stage_weights(tableau, tree), height(tree))

  :graft(trunk, branch) = tree else return
  is_zero_below_height(tableau, trunk)
  is_zero_below_height(tableau, branch)
  prove every i in 0..tableau.stages() {
    factor = branch_factor(tableau, branch, i)
    factor.bottom > 0 and (i > height(branch) or factor.top == 0)
  } by {
    dot_of_zeros(tableau.rows[i], exact_stage_weights(tableau, branch), height(branch), i)
  }
}

proof fn dot_of_zeros(row: [Fraction], values: [Exact], end: Int, count: Int) {
  require 0 <= count <= row.size, count <= values.size, starts_with_zeros(values, end)

  spec total = exact_dot(row, values, count)
  claim total.bottom > 0 and (count > end or total.top == 0)

  if count > 0 { dot_of_zeros(row, values, end, count - 1) }
}
