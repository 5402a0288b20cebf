// The order conditions. For each rooted tree, the tableau's elementary weight has to be one over
// the tree's density.
part proofs/conditions

import ./exact { Exact, same }
import ./fraction { Fraction, Overflow }
import ./shapes { gamma, is_same_shape, nodes }
import ./tableau { Tableau }
import ./trees { Tree }
import ./weights { elementary_weight, exact_weight, weight_fits }

pub const max_order = 5

pub const all_trees: List<Tree> = trees.up_to(max_order)

// `differs` holds the actual value. After an overflow, nobody knows whether the condition holds.
pub type Outcome = holds | differs(Fraction) | overflow

pub data Condition { tree: Tree, required: Fraction, outcome: Outcome }

// Returns what the sum comes to, or none if it overflowed.
pub fn Condition.actual(self) -> Fraction? {
  match @outcome {
    :holds => @required
    :differs(value) => value
    :overflow => none
  }
}

// An order of 0 means that not even the first condition holds.
pub data Verdict { conditions: List<Condition>, order: Int }

spec fn is_satisfied(tableau: Tableau, tree: Tree) -> Bool {
  same(exact_weight(tableau, tree), Exact { top: 1, bottom: gamma(tree) })
}

spec fn is_truthful(tableau: Tableau, condition: Condition) -> Bool {
  Condition { tree, required, outcome } = condition
  required.numerator == 1 and required.denominator == gamma(tree) and match outcome {
    :holds => is_satisfied(tableau, tree)
    :differs(actual) =>
      same(actual.value(), exact_weight(tableau, tree)) and not is_satisfied(tableau, tree)
    :overflow => true
  }
}

// An overflow is reported just when a sum or a product that the condition needs is too large in
// lowest terms.
spec fn reports_overflow(tableau: Tableau, condition: Condition) -> Bool {
  (condition.outcome is :overflow) == not weight_fits(tableau, condition.tree)
}

spec fn times_listed(conditions: [Condition], tree: Tree) -> Int {
  conditions.map(condition => condition.tree).count(listed => is_same_shape(tree, listed))
}

fn check(tableau: Tableau, tree: Tree) -> Condition {
  claim result.tree == tree and is_truthful(tableau, result)
  claim reports_overflow(tableau, result)

  required = fraction.one_over(tree.density())
  actual = elementary_weight(tableau, tree) catch Overflow {} {
    return Condition { tree, required, outcome: :overflow }
  }

  outcome: Outcome = if actual.equals(required) { :holds } else { :differs(actual) }
  Condition { tree, required, outcome }
}

pub fn judge(tableau: Tableau) -> Verdict {
  // There's exactly one condition for each rooted tree of up to five nodes, and no other.
  claim every tree: Tree {
    if nodes(tree) <= 5 { times_listed(result.conditions, tree) == 1 }
  } by {
    listed_once(tree)
  }

  claim result.conditions.size == 17
    and every condition in result.conditions { nodes(condition.tree) <= 5 }
  claim result.conditions.map(condition => condition.tree) == all_trees
  claim every condition in result.conditions { is_truthful(tableau, condition) }
  claim every condition in result.conditions { reports_overflow(tableau, condition) }
  claim 0 <= result.order <= max_order

  // An order is awarded only when all conditions up to that order hold in exact fractions.
  // This is about every tree there is, and so doesn't rely on the list of them.
  claim every tree: Tree {
    if nodes(tree) <= result.order { is_satisfied(tableau, tree) }
  } by {
    stands_for(tableau, tree, result.order)
  }

  // An overflow is never a pass.
  claim every condition in result.conditions {
    if condition.outcome is :overflow { result.order < nodes(condition.tree) }
  }

  // No order is withheld without a reason.
  claim result.order == max_order or any condition in result.conditions {
    nodes(condition.tree) == result.order + 1 and condition.outcome is not :holds
  }

  conditions = all_trees.map(tree => check(tableau, tree))
  var order = max_order
  for condition in conditions {
    if condition.outcome is not :holds { order = min(order, condition.tree.order() - 1) }
  }

  prove every listed in all_trees {
    if nodes(listed) <= order { is_satisfied(tableau, listed) }
  }

  Verdict { conditions, order }
}

// Returns true if only overflows stand between the method and the next order.
pub fn Verdict.is_undecided(self) -> Bool {
  @order < max_order
    and not @conditions.any(
      condition => condition.tree.order() == @order + 1 and condition.outcome is :differs(_)
    )
}
