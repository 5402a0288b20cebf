// Solves for the marked cells as a student would. It uses the conditions that are linear, and when
// those run out, lets a cell keep its value. NOTES.md has the steps.
import ./conditions
import ./exact { Exact, same, same_is_transitive }
import ./fraction { Fraction, Overflow }
import ./linear
import ./linearity { is_linear }
import ./shapes { gamma }
import ./tableau { Cell, Tableau, row_sum }
import ./trees { Tree }
import ./trial { Trial, Values }
import ./worksheet { Worksheet, node_of }

// `kept` lists the cells that kept their values for want of a linear condition.
pub type Outcome =
  | solved(answer: Tableau, kept: List<Cell>)
  | impossible(conflict: Tree)
  | not_found(kept: List<Cell>)
  | overflow

// Says that no unmarked cell has changed, and nor has the node of a row with two or more marks.
pub spec fn changes_only_marks(before: Tableau, marks: [Cell], after: Tableau) -> Bool {
  has_unmarked_cells(before, marks, after) and has_nodes(before, marks, after, before.stages())
}

spec fn has_unmarked_cells(before: Tableau, marks: [Cell], after: Tableau) -> Bool {
  after.rows.size == before.rows.size and every row in 0..before.rows.size {
    every column in 0..row {
      marks.has(Cell { row, column }) or after.rows[row][column] == before.rows[row][column]
    }
  }
}

spec fn has_nodes(before: Tableau, marks: [Cell], after: Tableau, count: Int) -> Bool {
  count <= before.rows.size and count <= after.rows.size and every row in 0..count {
    if marks.count(cell => cell.row == row) >= 2 {
      same(row_sum(after.rows[row], row), row_sum(before.rows[row], row))
    }
  }
}

// Says that no fractions in the marked cells, however large, give this order with the kept nodes.
pub spec fn is_impossible(tableau: Tableau, marks: [Cell], order: Int) -> Bool {
  every values: Values {
    trial = Trial { tableau, marks, values }
    not (trial.keeps_nodes() and trial.has_order(order))
  }
}

pub fn solve(tableau: Tableau, marks: [Cell], order: Int) -> Outcome {
  claim if result is :solved(answer, _) {
    conditions.judge(answer).order >= order and changes_only_marks(tableau, marks, answer)
  }

  claim if result is :impossible(_) { is_impossible(tableau, marks, order) }

  var sheet = with_kept_nodes(tableau, marks)
  var unused = conditions.all_trees.filter(tree => tree.order() <= order)
  if use_linear(edit sheet, edit unused) is some(conflict) { return :impossible(conflict) }

  // A cell that's fixed stays fixed, so one pass always meets the first that's open.
  var kept = List<Cell>()
  for cell in marks.sorted_by(cell => (turn_of(tableau, marks, cell), cell.row, cell.column)) {
    if sheet.at(cell).is_constant() { continue }
    if not sheet.equate(sheet.at(cell), linear.constant(tableau.at(cell))) {
      panic("an open cell can have any value")
    }

    kept.push(cell)
    if use_linear(edit sheet, edit unused) is not none { return :not_found(kept) }
  }

  answer = filled_in(tableau, marks, sheet) catch Overflow {} { return :overflow }
  verdict = conditions.judge(answer)
  if verdict.conditions.any(each => each.tree.order() <= order and each.outcome is :overflow) {
    return :overflow
  }

  // The answer is judged as a typed table is, so a slip above can't reach the user as a method.
  if verdict.order < order { panic("the answer has the order") }
  if not has_kept_nodes(tableau, marks, answer) { panic("the answer has the kept nodes") }
  :solved(answer, kept)
}

fn keeps_node(marks: [Cell], stage: Size) -> Bool { marks.count(cell => cell.row == stage) >= 2 }

// Cells that move a node keep their values first, then the weights, and then the rest of a.
fn turn_of(tableau: Tableau, marks: [Cell], cell: Cell) -> Int {
  if cell.row == tableau.stages() { return 1 }
  if keeps_node(marks, cell.row) { 2 } else { 0 }
}

fn with_kept_nodes(tableau: Tableau, marks: [Cell]) -> Worksheet {
  claim every values: Values {
    trial = Trial { tableau, marks, values }
    if trial.keeps_nodes() { result.allows(trial) }
  }

  var sheet = Worksheet.new(tableau, marks)
  for stage in 0..tableau.stages() {
    invariant every values: Values {
      trial = Trial { tableau, marks, values }
      if trial.keeps_nodes() { sheet.allows(trial) }
    }

    if not keeps_node(marks, stage) { continue }
    if not sheet.equate(sheet.nodes[stage], node_of(tableau.rows[stage])) {
      panic("a row with marks can have any node")
    }
  }

  sheet
}

// Uses conditions until none that's left is linear. Returns one that conflicts with those before
// it.
fn use_linear(edit sheet: Worksheet, edit unused: List<Tree>) -> Tree? {
  // Values that satisfy all of these conditions never lead to a conflict.
  claim every trial: Trial {
    if (old sheet).allows(trial) and every tree in old unused { trial.satisfies(tree) } {
      result is none
    }
  }

  while unused.find_where(tree => is_linear(sheet, tree)) is some(position) {
    invariant every trial: Trial {
      if (old sheet).allows(trial) and every tree in old unused { trial.satisfies(tree) } {
        sheet.allows(trial) and every tree in unused { trial.satisfies(tree) }
      }
    }

    tree = unused.remove(position)
    if not use_condition(edit sheet, tree) { return tree }
  }

  none
}

// Returns false if it conflicts with those before it.
fn use_condition(edit sheet: Worksheet, tree: Tree) -> Bool {
  claim every trial: Trial {
    if (old sheet).allows(trial) and trial.satisfies(tree) { result and sheet.allows(trial) }
  }

  weight = sheet.weight(tree) else panic("a linear condition never multiplies two unknowns")
  required = linear.constant(fraction.one_over(tree.density()))
  prove every trial: Trial {
    if sheet.allows(trial) and trial.satisfies(tree) {
      same(weight.value(trial.values), required.value(trial.values))
    }
  } by {
    spec exact = Exact { top: 1, bottom: gamma(tree) }
    same_is_transitive(weight.value(trial.values), exact, required.value(trial.values))
  }

  sheet.equate(weight, required)
}

// Fails with Overflow if a value doesn't fit.
fn filled_in(tableau: Tableau, marks: [Cell], sheet: Worksheet) -> Tableau {
  claim if succeeds { has_unmarked_cells(tableau, marks, result) }

  var answer = tableau
  for cell in marks {
    answer = answer.with_cell(cell, sheet.at(cell).to_fraction())
  }

  answer
}

fn has_kept_nodes(tableau: Tableau, marks: [Cell], answer: Tableau) -> Bool {
  require answer.stages() == tableau.stages()
  claim if result { has_nodes(tableau, marks, answer, tableau.stages()) }

  for stage in 0..tableau.stages() {
    if keeps_node(marks, stage) and not has_same_node(answer.rows[stage], tableau.rows[stage]) {
      return false
    }
  }

  true
}

fn has_same_node(row: [Fraction], other: [Fraction]) -> Bool {
  claim if result { same(row_sum(row, row.size), row_sum(other, other.size)) }

  (node, other_node) = (node_of(row), node_of(other))
  difference = node.minus(other_node)
  spec values = Values { tops: [], bottom: 1 }
  prove if difference.is_zero() { same(row_sum(row, row.size), row_sum(other, other.size)) } by {
    prove difference.value(values).top == 0
    same_is_transitive(row_sum(row, row.size), node.value(values), other_node.value(values))
    same_is_transitive(row_sum(row, row.size), other_node.value(values), row_sum(other, other.size))
  }

  difference.is_zero()
}
