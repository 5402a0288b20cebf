// The order conditions. For each rooted tree, the tableau's elementary weight has to be one over
// the tree's density.
import ./exact { Exact, same }
import ./fraction { Fraction, Overflow }
import ./tableau { Tableau }
import ./trees { Tree }
import ./weights { elementary_weight, exact_weight }

pub const max_order = 5

const all_trees: List<Tree> = trees.up_to(max_order)

// `differs` holds the actual value. After an overflow, nobody knows whether the condition holds.
pub type Outcome = holds | differs(Fraction) | overflow

pub data Condition { tree: Tree, required: Fraction, outcome: Outcome }

// An order of 0 means that not even the first condition holds.
pub data Verdict { conditions: List<Condition>, order: Int }

spec fn is_satisfied(tableau: Tableau, tree: Tree) -> Bool {
  same(exact_weight(tableau, tree), Exact { top: 1, bottom: tree.density() })
}

spec fn is_truthful(tableau: Tableau, condition: Condition) -> Bool {
  Condition { tree, required, outcome } = condition
  required.numerator == 1 and required.denominator == tree.density() and match outcome {
    :holds => is_satisfied(tableau, tree)
    :differs(actual) =>
      same(actual.value(), exact_weight(tableau, tree)) and not is_satisfied(tableau, tree)
    :overflow => true
  }
}

fn check(tableau: Tableau, tree: Tree) -> Condition {
  claim result.tree == tree and is_truthful(tableau, result)

  required = fraction.one_over(tree.density())
  actual = elementary_weight(tableau, tree) catch Overflow {} {
    return Condition { tree, required, outcome: :overflow }
  }

  outcome: Outcome = if actual.equals(required) { :holds } else { :differs(actual) }
  Condition { tree, required, outcome }
}

pub fn judge(tableau: Tableau) -> Verdict {
  claim result.conditions.map(condition => condition.tree) == all_trees
  claim every condition in result.conditions { is_truthful(tableau, condition) }
  claim 0 <= result.order <= max_order

  // An order is awarded only when all conditions up to that order hold in exact fractions.
  claim every tree in all_trees {
    if tree.order() <= result.order { is_satisfied(tableau, tree) }
  }

  // An overflow is never a pass.
  claim every condition in result.conditions {
    if condition.outcome is :overflow { result.order < condition.tree.order() }
  }

  // No order is withheld without a reason.
  claim result.order == max_order or any condition in result.conditions {
    condition.tree.order() == result.order + 1 and condition.outcome is not :holds
  }

  conditions = all_trees.map(tree => check(tableau, tree))
  var order = max_order
  for condition in conditions {
    if condition.outcome is not :holds { order = min(order, condition.tree.order() - 1) }
  }

  Verdict { conditions, order }
}

// Returns true if only overflows stand between the method and the next order.
pub fn Verdict.is_undecided(self) -> Bool {
  @order < max_order
    and not @conditions.any(
      condition => condition.tree.order() == @order + 1 and condition.outcome is :differs(_)
    )
}
