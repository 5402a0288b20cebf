// Solves for the marked cells as a student would. It uses the conditions that are linear, and when
// those run out, lets a cell keep its value. NOTES.md has the steps.
import ./conditions
import ./fraction { Overflow }
import ./linear
import ./linearity { is_linear }
import ./tableau { Cell, Tableau }
import ./trees { Tree }
import ./worksheet { Worksheet, node_of }

// `kept` lists the cells that kept their values for want of a linear condition.
pub type Outcome =
  | solved(answer: Tableau, kept: List<Cell>)
  | impossible(conflict: Tree)
  | not_found(kept: List<Cell>)
  | overflow

pub fn solve(tableau: Tableau, marks: [Cell], order: Int) -> Outcome {
  var sheet = with_kept_nodes(tableau, marks)
  var unused = conditions.all_trees.filter(tree => tree.order() <= order)
  if use_linear(edit sheet, edit unused) is some(conflict) { return :impossible(conflict) }

  // A cell that's fixed stays fixed, so one pass always meets the first that's open.
  var kept = List<Cell>()
  for cell in marks.sorted_by(cell => (turn_of(tableau, marks, cell), cell.row, cell.column)) {
    if sheet.at(cell).is_constant() { continue }
    if not sheet.equate(sheet.at(cell), linear.constant(tableau.at(cell))) {
      panic("an open cell can have any value")
    }

    kept.push(cell)
    if use_linear(edit sheet, edit unused) is not none { return :not_found(kept) }
  }

  answer = filled_in(tableau, marks, sheet) catch Overflow {} { return :overflow }
  verdict = conditions.judge(answer)
  if verdict.conditions.any(each => each.tree.order() <= order and each.outcome is :overflow) {
    return :overflow
  }

  // The answer is judged as a typed table is, so a slip above can't reach the user as a method.
  if verdict.order < order { panic("the answer has the order") }
  if not has_kept_nodes(tableau, marks, answer) { panic("the answer has the kept nodes") }
  :solved(answer, kept)
}

fn keeps_node(marks: [Cell], stage: Size) -> Bool { marks.count(cell => cell.row == stage) >= 2 }

// Cells that move a node keep their values first, then the weights, and then the rest of a.
fn turn_of(tableau: Tableau, marks: [Cell], cell: Cell) -> Int {
  if cell.row == tableau.stages() { return 1 }
  if keeps_node(marks, cell.row) { 2 } else { 0 }
}

fn with_kept_nodes(tableau: Tableau, marks: [Cell]) -> Worksheet {
  var sheet = Worksheet.new(tableau, marks)
  for stage in 0..tableau.stages() {
    if not keeps_node(marks, stage) { continue }
    if not sheet.equate(sheet.nodes[stage], node_of(tableau.rows[stage])) {
      panic("a row with marks can have any node")
    }
  }

  sheet
}

// Uses conditions until none that's left is linear. Returns one that conflicts with those before
// it.
fn use_linear(edit sheet: Worksheet, edit unused: List<Tree>) -> Tree? {
  while unused.find_where(tree => is_linear(sheet, tree)) is some(position) {
    tree = unused.remove(position)
    weight = sheet.weight(tree) else panic("a linear condition never multiplies two unknowns")
    if not sheet.equate(weight, linear.constant(fraction.one_over(tree.density()))) { return tree }
  }

  none
}

// Fails with Overflow if a value doesn't fit.
fn filled_in(tableau: Tableau, marks: [Cell], sheet: Worksheet) -> Tableau {
  var answer = tableau
  for cell in marks {
    answer = answer.with_cell(cell, sheet.at(cell).to_fraction())
  }

  answer
}

fn has_kept_nodes(tableau: Tableau, marks: [Cell], answer: Tableau) -> Bool {
  for stage in 0..tableau.stages() {
    moved_by = node_of(answer.rows[stage]).minus(node_of(tableau.rows[stage]))
    if keeps_node(marks, stage) and not moved_by.is_zero() { return false }
  }

  true
}
