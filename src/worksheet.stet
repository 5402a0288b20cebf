// A table that's being solved. Each cell is an expression in the unknowns that are still free, so
// it has one possible value just when that's a constant.
import ./exact { Exact, product, same }
import ./fraction { Fraction }
import ./linear { Linear }
import ./tableau { Cell, Tableau, row_sum }
import ./trees { Tree }
import ./trial { Trial, Values }

// The rows are laid out as a Tableau's are. Each node is the sum of its row.
pub type Worksheet { pub readonly rows: List<List<Linear>>, pub readonly nodes: List<Linear> }

// Says that the expressions all hold for these values, so no equation has ruled them out.
pub spec fn Worksheet.allows(self, trial: Trial) -> Bool {
  @rows.size == trial.tableau.rows.size
    and @nodes.size == @rows.size - 1
    and every row in 0..@rows.size { is_row(@rows[row], trial, row) }
    and every row in 0..@nodes.size { same(@nodes[row].value(trial.values), trial.total(row, row)) }
}

spec fn is_row(cells: [Linear], trial: Trial, row: Int) -> Bool {
  cells.size == row and row < trial.tableau.rows.size and every column in 0..row {
    same(cells[column].value(trial.values), trial.cell(row, column))
  }
}

// An expression that isn't linear may stand for any number.
spec fn stands_for(expression: Linear?, values: Values, x: Exact) -> Bool {
  if expression is some(known) { same(known.value(values), x) } else { x.bottom > 0 }
}

spec fn all_stand_for(expressions: [Linear?], values: Values, xs: [Exact]) -> Bool {
  expressions.size == xs.size
    and every i in 0..xs.size { stands_for(expressions[i], values, xs[i]) }
}

// Each marked cell starts as an unknown of its own.
pub fn Worksheet.new(tableau: Tableau, marks: [Cell]) -> Worksheet {
  claim every values: Values { result.allows(Trial { tableau, marks, values }) }

  rows = List.filled_by(
    tableau.rows.size,
    row => List.filled_by(row, column => starting_value(tableau, marks, Cell { row, column })),
  )
  Worksheet { nodes: rows[..tableau.stages()].map(row => total(row)), rows }
}

fn starting_value(tableau: Tableau, marks: [Cell], cell: Cell) -> Linear {
  require cell.column < cell.row < tableau.rows.size
  claim every values: Values {
    same(result.value(values), Trial { tableau, marks, values }.cell(cell.row, cell.column))
  }

  index = marks.find(cell) else return linear.constant(tableau.at(cell))
  linear.unknown(index)
}

pub fn Worksheet.stages(self) -> Size { @rows.size - 1 }

pub fn Worksheet.at(self, cell: Cell) -> read Linear { @rows[cell.row][cell.column] }

// Adds an equation. Returns false, and changes nothing, if it conflicts with those before it.
pub fn Worksheet.equate(edit self, left: Linear, right: Linear) -> Bool {
  // No values that satisfy the equation are lost.
  claim every trial: Trial {
    if (old self).allows(trial) and same(left.value(trial.values), right.value(trial.values)) {
      result and @allows(trial)
    }
  }

  difference = left.minus(right)
  if difference.is_constant() { return difference.is_zero() }
  for edit row in @rows { substitute(edit row, difference) }
  substitute(edit @nodes, difference)
  true
}

fn substitute(edit expressions: List<Linear>, difference: Linear) {
  require not difference.is_constant()
  claim is_rewritten(old expressions, expressions, difference)

  for edit expression in expressions { expression.substitute(difference) }
}

spec fn is_rewritten(before: [Linear], after: [Linear], difference: Linear) -> Bool {
  after.size == before.size and every i in 0..before.size {
    every values: Values {
      if difference.value(values).top == 0 { same(after[i].value(values), before[i].value(values)) }
    }
  }
}

// Returns the tree's elementary weight, or none if that would multiply two unknowns.
pub fn Worksheet.weight(self, tree: Tree) -> Linear? {
  claim every trial: Trial {
    if @allows(trial) { stands_for(result, trial.values, trial.weight(tree)) }
  }

  dot(@rows[@stages()], @stage_weights(tree))
}

// A stage whose weight isn't linear does no harm if it's only ever multiplied by 0.
fn Worksheet.stage_weights(self, tree: Tree) -> List<Linear?> {
  claim every trial: Trial {
    if @allows(trial) {
      all_stand_for(result, trial.values, trial.stage_weights(tree))
    }
  }

  :graft(trunk, branch) = tree else return List.filled(@stages(), linear.constant(fraction.one))
  (own, below) = (@stage_weights(trunk), @stage_weights(branch))
  List.filled_by(@stages(), i => multiply(own[i], dot(@rows[i], below)))
}

fn dot(row: [Linear], weights: [Linear?]) -> Linear? {
  require row.size <= weights.size
  claim every trial: Trial, tree: Tree {
    if is_row(row, trial, row.size)
        and all_stand_for(weights, trial.values, trial.stage_weights(tree)) {
      stands_for(result, trial.values, trial.dot(row.size, trial.stage_weights(tree), row.size))
    }
  }

  var sum: Linear? = linear.constant(fraction.zero)
  for j, cell in row {
    invariant every trial: Trial, tree: Tree {
      if is_row(row, trial, row.size)
          and all_stand_for(weights, trial.values, trial.stage_weights(tree)) {
        stands_for(sum, trial.values, trial.dot(row.size, trial.stage_weights(tree), j))
      }
    }

    sum = add(sum, multiply(cell, weights[j]))
  }

  sum
}

fn add(x: Linear?, y: Linear?) -> Linear? {
  claim every values: Values, a: Exact, b: Exact {
    if stands_for(x, values, a) and stands_for(y, values, b) {
      stands_for(result, values, exact.sum(a, b))
    }
  }

  (try x).plus(try y)
}

fn multiply(x: Linear?, y: Linear?) -> Linear? {
  claim every values: Values, a: Exact, b: Exact {
    if stands_for(x, values, a) and stands_for(y, values, b) {
      stands_for(result, values, product(a, b))
    }
  }

  if x?.is_zero() == true or y?.is_zero() == true { return linear.constant(fraction.zero) }
  (try x).times(try y)
}

fn total(row: [Linear]) -> Linear {
  claim every trial: Trial {
    if is_row(row, trial, row.size) {
      same(result.value(trial.values), trial.total(row.size, row.size))
    }
  }

  var sum = linear.constant(fraction.zero)
  for at, cell in row {
    invariant every trial: Trial {
      if is_row(row, trial, row.size) { same(sum.value(trial.values), trial.total(row.size, at)) }
    }

    sum = sum.plus(cell)
  }

  sum
}

// Returns the node of this row of a, even if that wouldn't fit in a Fraction.
pub fn node_of(row: [Fraction]) -> Linear {
  claim every values: Values { same(result.value(values), row_sum(row, row.size)) }

  var sum = linear.constant(fraction.zero)
  for at, value in row {
    invariant every values: Values { same(sum.value(values), row_sum(row, at)) }

    sum = sum.plus(linear.constant(value))
  }

  sum
}
