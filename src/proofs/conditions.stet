// Why the listed trees are enough.
part of conditions

// Every way to graft up to five nodes together, with the branches in any order. The proofs check
// these one by one, and `is_a_grafting` shows that none is missing.
const graftings: List<Tree> = every_grafting()

fn every_grafting() -> List<Tree> {
  var found: List<Tree> = [:leaf]
  for _ in 1..5 {
    for trunk in copy found {
      for branch in copy found {
        if trunk.order() + branch.order() <= 5 { found.push_unique(:graft(trunk, branch)) }
      }
    }
  }

  found
}

proof fn is_a_grafting(tree: Tree) {
  require nodes(tree) <= 5
  claim graftings.has(tree)

  if tree is :graft(trunk, branch) {
    is_a_grafting(trunk)
    is_a_grafting(branch)
  }
}

proof fn listed_once(tree: Tree) {
  require nodes(tree) <= 5
  claim all_trees.count(listed => is_same_shape(tree, listed)) == 1

  is_a_grafting(tree)
  prove every each in graftings { all_trees.count(listed => is_same_shape(each, listed)) == 1 }
}

// A listed tree's condition is also that of each tree with its shape.
proof fn stands_for(tableau: Tableau, tree: Tree, order: Int) {
  require nodes(tree) <= order <= 5
  require every listed in all_trees {
    if nodes(listed) <= order { is_satisfied(tableau, listed) }
  }

  claim is_satisfied(tableau, tree)

  listed_once(tree)
  prove every listed in all_trees {
    if is_same_shape(tree, listed) { is_satisfied(tableau, tree) }
  } by {
    shapes.shape_decides_size(tree, listed)
    weights.shape_decides_weight(tableau, tree, listed)
    exact.same_is_transitive(exact_weight(tableau, tree), exact_weight(tableau, listed), Exact {
      top: 1,
      bottom: gamma(tree),
    })
  }
}
