// Rooted trees as a textbook defines them, for claims to use. None of this runs, and it shares no
// code with what it's used to check.
import ./trees { Tree }

pub spec fn nodes(tree: Tree) -> Int {
  claim result >= 1

  :graft(trunk, branch) = tree else return 1
  nodes(trunk) + nodes(branch)
}

// Returns the number of edges between the root and the farthest leaf.
pub spec fn height(tree: Tree) -> Int {
  claim result >= 0

  :graft(trunk, branch) = tree else return 0
  max(height(trunk), height(branch) + 1)
}

// Returns the product, over all its nodes, of the size of the subtree that starts there.
pub spec fn gamma(tree: Tree) -> Int {
  claim result >= 1

  nodes(tree) * gamma_below_root(tree)
}

pub spec fn gamma_below_root(tree: Tree) -> Int {
  claim result >= 1

  :graft(trunk, branch) = tree else return 1
  gamma_below_root(trunk) * nodes(branch) * gamma_below_root(branch)
}

// Two trees are the same rooted tree if they differ only in the order of their nodes' branches.
pub spec fn is_same_shape(x: Tree, y: Tree) -> Bool {
  :graft(trunk, branch) = x else return y is :leaf
  any at in 0..branch_count(y) {
    is_same_shape(branch, branch_at(y, at)) and is_same_shape(trunk, without_branch(y, at))
  }
}

pub spec fn branch_count(tree: Tree) -> Int {
  claim result >= 0

  :graft(trunk, _) = tree else return 0
  branch_count(trunk) + 1
}

// The last branch to be grafted is at 0.
pub spec fn branch_at(tree: Tree, at: Int) -> Tree {
  :graft(trunk, branch) = tree else return :leaf
  if at == 0 { branch } else { branch_at(trunk, at - 1) }
}

pub spec fn without_branch(tree: Tree, at: Int) -> Tree {
  :graft(trunk, branch) = tree else return :leaf
  if at == 0 { trunk } else { :graft(without_branch(trunk, at - 1), branch) }
}

pub proof fn shape_decides_size(x: Tree, y: Tree) {
  require is_same_shape(x, y)
  claim nodes(x) == nodes(y) and gamma_below_root(x) == gamma_below_root(y)

  :graft(trunk, branch) = x else return
  prove every at in 0..branch_count(y) {
    if is_same_shape(branch, branch_at(y, at)) and is_same_shape(trunk, without_branch(y, at)) {
      nodes(x) == nodes(y) and gamma_below_root(x) == gamma_below_root(y)
    }
  } by {
    shape_decides_size(branch, branch_at(y, at))
    shape_decides_size(trunk, without_branch(y, at))
    any_branch_may_be_last(y, at)
  }
}

proof fn any_branch_may_be_last(tree: Tree, at: Int) {
  require 0 <= at < branch_count(tree)

  spec regrafted = Tree.graft(without_branch(tree, at), branch_at(tree, at))
  claim nodes(tree) == nodes(regrafted) and gamma_below_root(tree) == gamma_below_root(regrafted)

  if at > 0 and tree is :graft(trunk, _) { any_branch_may_be_last(trunk, at - 1) }
}
