// Which conditions count as linear. This goes by the products of the formula as it's written, so a
// product with two open factors counts even if another one cancels it.
import ./linear { Linear }
import ./trees { Tree }
import ./worksheet { Worksheet }

// The most open factors in any product of a sum, leaving out those that have a fixed factor of 0.
// It's none if no product is left.
type Degree = Int?

pub fn is_linear(sheet: Worksheet, tree: Tree) -> Bool {
  degree = of_dot(sheet.rows[sheet.stages()], stage_degrees(sheet, tree))
  degree is none | some(0) | some(1)
}

// A leaf stands for the node c, which is one factor, and not for the cells of its row.
fn stage_degrees(sheet: Worksheet, tree: Tree) -> List<Degree> {
  :graft(trunk, branch) = tree else return List.filled(sheet.stages(), 0)
  (own, below) = (stage_degrees(sheet, trunk), stage_degrees(sheet, branch))
  List.filled_by(sheet.stages(), i => {
    factor = if branch is :leaf { of_factor(sheet.nodes[i]) } else { of_dot(sheet.rows[i], below) }
    of_product(own[i], factor)
  })
}

fn of_dot(row: [Linear], degrees: [Degree]) -> Degree {
  var highest: Degree = none
  for j, cell in row {
    degree = of_product(of_factor(cell), degrees[j]) else continue
    highest = max(highest else degree, degree)
  }

  highest
}

fn of_product(x: Degree, y: Degree) -> Degree { (try x) + (try y) }

fn of_factor(factor: Linear) -> Degree {
  if factor.is_zero() { return none }
  if factor.is_constant() { 0 } else { 1 }
}
