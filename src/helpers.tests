import big { Integer }
import sim { Sim }
import ./explain
import ./fraction
import ./integers { common_multiple, divide }
import ./linear { Linear }
import ./methods { written }
import ./polynomial { Polynomial }
import ./stability { Stability }
import ./tableau { Cell, Tableau }
import ./trees { Tree }

// Returns a tableau of one to four stages, whose cells are the first of these ten, in reading
// order.
pub fn drawn_tableau(cells: [Text]) -> Tableau {
  stages = 1 + Sim.below(4)
  lines: List<Text> = List.filled_by(stages, row => cells[row * (row + 1) / 2..][..=row].join(" "))
  written(lines)
}

// Returns a tableau of this many stages, given each cell's text by its row and column.
pub fn filled_tableau(stages: Size, cell: fn(Size, Size) -> Text) -> Tableau {
  lines: List<Text> = List.filled_by(
    stages,
    above => List.filled_by(above + 1, column => cell(above + 1, column)).join(" "),
  )
  written(lines)
}

// Reads a table whose rows have semicolons between them, and whose marked cells end in ?.
pub fn with_marks(text: Str) -> (Tableau, List<Cell>) {
  lines = text.split(';').list()
  var marks = List<Cell>()
  for above, line in lines {
    for column, word in line.words().list() {
      if word.ends_with("?") { marks.push(Cell { row: above + 1, column }) }
    }
  }

  (written(text.replace("?", "").split(';').list()), marks)
}

// Returns the second-order method that takes `stages` small Euler steps and averages them. Its
// region is very nearly the disk from -2(stages - 1) to 0.
pub fn averaged_euler(stages: Size) -> Tableau {
  filled_tableau(stages, (row, _) => "1/{if row == stages { stages } else { stages - 1 }}")
}

// Returns the method whose R(-h) is Chebyshev's polynomial, stretched so that it's stable up to
// 2 stages². Each stage feeds only the next.
pub fn chebyshev(stages: Size) -> Tableau {
  square = stages * stages
  filled_tableau(stages, (row, column) => {
    power = stages - row
    if column + 1 < row { return "0" }
    if power == 0 {
      "1"
    } else {
      "{square - power * power}/{square * (2 * power + 1) * (power + 1)}"
    }
  })
}

// Takes one step of y' = λy from y = 1, stage by stage, in exact fractions. hλ is (across + up i) ×
// spacing, which is given as its numerator and denominator. This shares nothing with R(z).
pub fn stays_bounded(tableau: Tableau, spacing: (Integer, Integer), across: Int, up: Int) -> Bool {
  (top, bottom) = spacing
  unit = common_multiple(
    tableau.rows.flat_map(row => row.map(cell => Integer.from_int(cell.denominator)))
  )

  // Both parts of every stage are whole numbers, when 1 is written as this.
  step_unit = unit.mul(bottom)
  one = step_unit.pow(tableau.stages())
  var stages = List<(Integer, Integer)>()
  for row in tableau.rows {
    var real = Integer.from_int(0), imaginary = Integer.from_int(0)
    for stage, cell in row {
      weight = divide(unit, Integer.from_int(cell.denominator)).mul_int(cell.numerator).mul(top)
      real = real.add(stages[stage].0.mul(weight))
      imaginary = imaginary.add(stages[stage].1.mul(weight))
    }

    stages.push(
      (
        one.add(divide(real.mul_int(across).sub(imaginary.mul_int(up)), step_unit)),
        divide(real.mul_int(up).add(imaginary.mul_int(across)), step_unit),
      )
    )
  }

  (real, imaginary) = stages[tableau.stages()]
  real.pow(2).add(imaginary.pow(2)).compare(one.pow(2)) <= 0
}

pub fn is_listed(found: Stability, step: F64) -> Bool {
  found.ranges.any(range => range.from <= step <= (range.to else F64.infinity()))
}

// A range's ends are rounded inward to four digits, which is all that may leave out a stable step.
pub fn is_lost_to_rounding(found: Stability, step: F64) -> Bool {
  found.ranges.any(
    range => range.from <= step * 1.001 and step * 0.999 <= (range.to else F64.infinity())
  )
}

pub fn number(text: Str) -> Linear { linear.constant(fraction.parse(text)) }

// Returns the tree whose sum is written like this, as in "Σ bi ci²".
pub fn tree_for(formula: Str) -> Tree {
  trees.up_to(5).first_where(tree => explain.formula(tree) == formula) else panic("no such formula")
}

pub fn polynomial_with(coefficients: [Int]) -> Polynomial {
  Polynomial { coefficients: coefficients.map(number => Integer.from_int(number)) }
}
