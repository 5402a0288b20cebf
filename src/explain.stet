// Explains a condition to a student, by its formula, the cells that it involves and its tree.
import ./conditions { max_order }
import ./tableau { Cell, Tableau }
import ./trees { Tree }

// Each node that has branches gets a summation index. They're given out depth first.
const indexes = ["i", "j", "k", "l"]
const powers = ["", "", "²", "³", "⁴"]

// Returns the sum as a textbook writes it, such as "Σ bi ci² aij cj".
pub fn formula(tree: Tree) -> Text {
  require tree.order() <= max_order

  var indexes_used = 0
  "Σ bi{factors(tree, edit indexes_used)}"
}

fn factors(tree: Tree, edit indexes_used: Int) -> Text {
  index = indexes[indexes_used]
  indexes_used += 1
  leaves = tree.branches().count(branch => branch is :leaf)
  var text: Text = if leaves > 0 { " c{index}{powers[leaves]}" } else { "" }
  for branch in tree.branches().filter(branch => branch is not :leaf) {
    text.add(" a{index}{indexes[indexes_used]}")
    text.add(factors(branch, edit indexes_used))
  }

  text
}

// Returns the cells that the tree's sum depends on, in reading order. A node ci stands for its
// whole row. A cell that's 0 now still counts, since changing it may be the way to mend the sum.
//
// Each term of the sum gives every node a stage that's earlier than its parent's. So a node's stage
// is at least its height, and has to leave a later stage for each of its ancestors.
pub fn cells_involved(tree: Tree, stages: Size) -> List<Cell> {
  if stages <= tree.height() { return [] }
  var cells = Set<Cell>()
  add_cells_below(tree, stages, edit cells)
  for column in tree.height()..stages { cells.add(Cell { row: stages, column }) }
  cells.keys().sorted_by(cell => (cell.row, cell.column))
}

pub fn cell_names(tableau: Tableau, tree: Tree) -> List<Text> {
  cells_involved(tree, tableau.stages()).map(cell => tableau.name_of(cell))
}

// The root of this subtree can be at any stage before `end`.
fn add_cells_below(tree: Tree, end: Int, edit cells: Set<Cell>) {
  for branch in tree.branches() {
    for row in tree.height()..end {
      for column in branch.height()..row { cells.add(Cell { row, column }) }
    }

    add_cells_below(branch, end - 1, edit cells)
  }
}

// Draws the tree with its root on the last line, and the formula's indexes on its inner nodes.
pub fn picture(tree: Tree) -> List<Text> {
  require tree.order() <= max_order

  var indexes_used = 0
  draw_upward(tree, edit indexes_used).reversed()
}

// Returns the lines from the root up, with the root in the first column.
fn draw_upward(tree: Tree, edit indexes_used: Int) -> List<Text> {
  index = indexes[indexes_used]
  indexes_used += 1
  branches = tree.branches()
  if branches.is_empty() { return [index] }

  var fork = "", above = List<Text>(), column = 0
  for position, branch in branches {
    joint = fork_joint(position == 0, position == branches.size - 1)
    fork.add("─".repeat(column - fork.char_count()) + joint)
    lines: List<Text> = if branch is :leaf { ["●"] } else { draw_upward(branch, edit indexes_used) }
    above.grow_to(max(above.size, lines.size), "")
    for level, line in lines { above[level] = above[level].pad_end(column) + line }
    for line in above { column = max(column, line.char_count() + 1) }
  }

  [index, fork] + above
}

table fork_joint(is_first: Bool, is_last: Bool) -> Str {
  true  | true  => "│"
  true  | false => "├"
  false | false => "┴"
  false | true  => "┘"
}
