// Rooted trees, which index the order conditions.
import ./shapes { gamma, gamma_below_root, height, nodes }

// `graft` hangs one more branch on the root of a smaller tree, the trunk.
pub type Tree = leaf | graft(trunk: Tree, branch: Tree)

// Returns the number of nodes.
pub fn Tree.order(self) -> Int {
  claim result == nodes(self)

  :graft(trunk, branch) = self else return 1
  trunk.order() + branch.order()
}

// Returns the number of edges between the root and the farthest leaf.
pub fn Tree.height(self) -> Size {
  claim result == height(self)

  :graft(trunk, branch) = self else return 0
  max(trunk.height(), branch.height() + 1)
}

// Returns the product of the sizes of all its subtrees, which textbooks call gamma.
pub fn Tree.density(self) -> Int {
  claim result == gamma(self)

  :graft(trunk, branch) = self else return 1
  @order() * branch.density() * trunk.density_of_branches()
}

fn Tree.density_of_branches(self) -> Int {
  claim result == gamma_below_root(self)

  :graft(trunk, branch) = self else return 1
  trunk.density_of_branches() * branch.density()
}

// Returns the subtrees that hang on the root, in the order that they were grafted.
pub fn Tree.branches(self) -> List<Tree> {
  :graft(trunk, branch) = self else return []
  trunk.branches() + [branch]
}

// Returns every rooted tree with up to this many nodes, once each, with the smallest first.
pub fn up_to(max_order: Int) -> List<Tree> {
  var found: List<Tree> = if max_order >= 1 { [:leaf] } else { [] }
  for order in 2..=max_order {
    var grown = List<Tree>()
    for position, branch in found {
      for trunk in found {
        // The order of a tree's branches doesn't matter, so to make each tree only once, they're
        // always grafted in the order that they were found.
        is_in_order = trunk.branches().all(earlier => found[..=position].has(earlier))
        if is_in_order and trunk.order() + branch.order() == order {
          grown.push(:graft(trunk, branch))
        }
      }
    }

    found.append(grown)
  }

  found
}
