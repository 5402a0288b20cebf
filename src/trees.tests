// Writes a tree as nested brackets with its branches sorted, so that equal shapes read the same.
fn shape(tree: Tree) -> Text {
  "[{tree.branches().map(branch => shape(branch)).sorted().join("")}]"
}

// Every way to graft this many nodes together, with all the repeats.
fn every_grafting(order: Int) -> List<Tree> {
  if order == 1 { return [:leaf] }
  var all_of_them = List<Tree>()
  for trunk_order in 1..order {
    for trunk in every_grafting(trunk_order) {
      for branch in every_grafting(order - trunk_order) { all_of_them.push(:graft(trunk, branch)) }
    }
  }

  all_of_them
}

fn of_order(order: Int) -> List<Tree> { up_to(6).filter(tree => tree.order() == order) }

test "there are as many trees as Cayley counted" {
  expect [1, 2, 3, 4, 5, 6].map(order => of_order(order).size) == [1, 1, 2, 4, 9, 20]
  expect up_to(0).is_empty() and up_to(5).size == 17
}

test "each shape is generated exactly once, smallest first" {
  var shapes = Set<Text>()
  for order in 1..=5 {
    shapes.extend(every_grafting(order).map(tree => shape(tree)))
  }

  expect up_to(5).map(tree => shape(tree)).sorted() == shapes.keys().sorted()
  expect up_to(5).map(tree => tree.order()).is_sorted()
}

test "the densities are the textbook's" {
  expect up_to(4).map(tree => tree.density()) == [1, 2, 3, 6, 4, 8, 12, 24]
  expect of_order(5).map(tree => tree.density()) == [5, 10, 20, 15, 30, 20, 40, 60, 120]
}

expect up_to(4).map(tree => tree.height()) == [0, 1, 1, 2, 1, 2, 2, 3]
