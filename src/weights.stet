// Elementary weights, which are the sums that the order conditions are about.
part proofs/weights

import ./exact { Exact, product, same, sum, whole }
import ./fraction { Fraction, fits, same_product, same_sum }
import ./shapes { branch_at, branch_count, height, is_same_shape, without_branch }
import ./tableau { Tableau }
import ./trees { Tree }

// Returns the sum of row[j] * values[j] over the first `count` cells.
pub spec fn exact_dot(row: [Fraction], values: [Exact], count: Int) -> Exact {
  require 0 <= count <= row.size, count <= values.size

  if count == 0 { return whole(0) }
  sum(exact_dot(row, values, count - 1), product(row[count - 1].value(), values[count - 1]))
}

// Butcher's rule. A leaf weighs 1 at every stage, and each branch multiplies the weight at stage i
// by the sum over j of a[i][j] times the branch's own weight at stage j.
pub spec fn exact_stage_weights(tableau: Tableau, tree: Tree) -> [Exact] {
  claim result.size == tableau.stages()

  :graft(trunk, branch) = tree else return range_list(0, tableau.stages()).map(_ => whole(1))
  (own, below) = (exact_stage_weights(tableau, trunk), exact_stage_weights(tableau, branch))
  range_list(0, tableau.stages()).map(i => product(own[i], exact_dot(tableau.rows[i], below, i)))
}

// The elementary weight is the sum over i of b[i] times the tree's weight at stage i.
pub spec fn exact_weight(tableau: Tableau, tree: Tree) -> Exact {
  exact_dot(tableau.rows[tableau.stages()], exact_stage_weights(tableau, tree), tableau.stages())
}

// These say that every product and every running total in those sums fits in a Fraction.
spec fn dot_fits(row: [Fraction], values: [Exact], count: Int) -> Bool {
  require 0 <= count <= row.size, count <= values.size

  every j in 0..count {
    fits(product(row[j].value(), values[j])) and fits(exact_dot(row, values, j + 1))
  }
}

// This is the sum that a row makes of the tree's weights at the stages before it. At a stage that's
// below the tree's height, every term uses c1 or a cell on or above the diagonal, and so is 0 in
// every table. Nothing there has to fit.
spec fn sum_fits(tableau: Tableau, tree: Tree, row: Int) -> Bool {
  require 0 <= row <= tableau.stages()

  dot_fits(tableau.rows[row], exact_stage_weights(tableau, tree), row)
    and every j in height(tree)..row { stage_weight_fits(tableau, tree, j) }
}

spec fn stage_weight_fits(tableau: Tableau, tree: Tree, i: Int) -> Bool {
  require 0 <= i < tableau.stages()

  :graft(trunk, branch) = tree else return true
  stage_weight_fits(tableau, trunk, i)
    and sum_fits(tableau, branch, i)
    and fits(exact_stage_weights(tableau, tree)[i])
}

pub spec fn weight_fits(tableau: Tableau, tree: Tree) -> Bool {
  sum_fits(tableau, tree, tableau.stages())
}

spec fn all_same(values: [Fraction], exact: [Exact]) -> Bool {
  values.size == exact.size and every i in 0..values.size { same(values[i].value(), exact[i]) }
}

// `exact` is what the values stand for. Both may go on beyond the row.
fn dot(row: [Fraction], values: [Fraction], exact: ProofOnly<List<Exact>>) -> Fraction {
  require row.size <= values.size
  proved require values.size <= exact.size and all_same(values, exact[..values.size])
  claim if succeeds { same(result.value(), exact_dot(row, exact, row.size)) }
  claim succeeds == dot_fits(row, exact, row.size)

  var total = fraction.zero
  for j, coefficient in row {
    // The total has been reduced at every step, but is still the same number as the exact sum.
    invariant same(total.value(), exact_dot(row, exact, j))

    spec cell = coefficient.value()
    proof same_product(cell, values[j].value(), cell, exact[j])
    term = coefficient.multiply(values[j])
    proof same_sum(total.value(), term.value(), exact_dot(row, exact, j), product(cell, exact[j]))
    total = total.add(term)
  }

  total
}

// Returns the tree's weight at each stage before `end`. Below the tree's height they're 0 in every
// table, so those aren't worked out, and can't overflow.
fn stage_weights(tableau: Tableau, tree: Tree, end: Size) -> List<Fraction> {
  require end <= tableau.stages()
  claim if succeeds { all_same(result, exact_stage_weights(tableau, tree)[..end]) }
  claim succeeds == every i in height(tree)..end { stage_weight_fits(tableau, tree, i) }

  proof is_zero_below_height(tableau, tree)
  zeros = min(tree.height(), end)
  List.filled(zeros, fraction.zero) + weights_between(tableau, tree, zeros, end)
}

// Works out the tree's weight at each stage in first..end, by Butcher's rule.
fn weights_between(tableau: Tableau, tree: Tree, first: Size, end: Size) -> List<Fraction> {
  require first <= end <= tableau.stages()
  spec exact_weights = exact_stage_weights(tableau, tree)
  claim if succeeds { all_same(result, exact_weights[first..end]) }
  claim succeeds == every i in first..end { stage_weight_fits(tableau, tree, i) }

  if first == end { return [] }
  :graft(trunk, branch) = tree else return List.filled(end - first, fraction.one)

  // A row has no cell for its own stage, so the branch's weights are needed for one stage fewer.
  own = weights_between(tableau, trunk, first, end)
  below = stage_weights(tableau, branch, end - 1)
  spec exact_own = exact_stage_weights(tableau, trunk)
  spec exact_below = exact_stage_weights(tableau, branch)
  var weights = List<Fraction>()
  for i in first..end {
    invariant all_same(weights, exact_weights[first..i])
    invariant every done in first..i { stage_weight_fits(tableau, tree, done) }

    factor = dot(tableau.rows[i], below, proof_only(exact_below))
    proof same_product(
      own[i - first].value(),
      factor.value(),
      exact_own[i],
      branch_factor(tableau, branch, i),
    )
    weights.push(own[i - first].multiply(factor))
  }

  weights
}

// Fails with Overflow if a sum or a product that it needs doesn't fit, and only then.
pub fn elementary_weight(tableau: Tableau, tree: Tree) -> Fraction {
  claim if succeeds { same(result.value(), exact_weight(tableau, tree)) }
  claim succeeds == weight_fits(tableau, tree)

  weights = stage_weights(tableau, tree, tableau.stages())
  dot(tableau.rows[tableau.stages()], weights, proof_only(exact_stage_weights(tableau, tree)))
}
