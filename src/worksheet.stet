// A table that's being solved. Each cell is an expression in the unknowns that are still free, so
// it has one possible value just when that's a constant.
import ./fraction { Fraction }
import ./linear { Linear }
import ./tableau { Cell, Tableau }
import ./trees { Tree }

// The rows are laid out as a Tableau's are. Each node is the sum of its row.
pub type Worksheet { pub readonly rows: List<List<Linear>>, pub readonly nodes: List<Linear> }

// Each marked cell starts as an unknown of its own.
pub fn Worksheet.new(tableau: Tableau, marks: [Cell]) -> Worksheet {
  rows = List.filled_by(
    tableau.rows.size,
    row => List.filled_by(row, column => starting_value(tableau, marks, Cell { row, column })),
  )
  Worksheet { nodes: rows[..tableau.stages()].map(row => total(row)), rows }
}

fn starting_value(tableau: Tableau, marks: [Cell], cell: Cell) -> Linear {
  index = marks.find(cell) else return linear.constant(tableau.at(cell))
  linear.unknown(index)
}

pub fn Worksheet.stages(self) -> Size { @rows.size - 1 }

pub fn Worksheet.at(self, cell: Cell) -> read Linear { @rows[cell.row][cell.column] }

// Adds an equation. Returns false, and changes nothing, if it conflicts with those before it.
pub fn Worksheet.equate(edit self, left: Linear, right: Linear) -> Bool {
  difference = left.minus(right)
  if difference.is_constant() { return difference.is_zero() }
  for edit row in @rows {
    for edit cell in row { cell.substitute(difference) }
  }

  for edit node in @nodes { node.substitute(difference) }
  true
}

// Returns the tree's elementary weight, or none if that would multiply two unknowns.
pub fn Worksheet.weight(self, tree: Tree) -> Linear? { dot(@rows[@stages()], @stage_weights(tree)) }

// A stage whose weight isn't linear does no harm if it's only ever multiplied by 0.
fn Worksheet.stage_weights(self, tree: Tree) -> List<Linear?> {
  :graft(trunk, branch) = tree else return List.filled(@stages(), linear.constant(fraction.one))
  (own, below) = (@stage_weights(trunk), @stage_weights(branch))
  List.filled_by(@stages(), i => multiply(own[i], dot(@rows[i], below)))
}

fn dot(row: [Linear], values: [Linear?]) -> Linear? {
  var sum = linear.constant(fraction.zero)
  for j, cell in row { sum = sum.plus(try multiply(cell, values[j])) }
  sum
}

fn multiply(x: Linear?, y: Linear?) -> Linear? {
  if x?.is_zero() == true or y?.is_zero() == true { return linear.constant(fraction.zero) }
  (try x).times(try y)
}

fn total(row: [Linear]) -> Linear {
  var sum = linear.constant(fraction.zero)
  for cell in row { sum = sum.plus(cell) }
  sum
}

// Returns the node of this row of a, even if that wouldn't fit in a Fraction.
pub fn node_of(row: [Fraction]) -> Linear { total(row.map(value => linear.constant(value))) }
