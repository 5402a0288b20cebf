import big { Integer }
import sim { Sim }
import ./methods { written }
import ./polynomial { Polynomial }
import ./stability { Stability }
import ./tableau { Cell, Tableau }

// Returns a tableau of one to four stages, whose cells are the first of these ten, in reading
// order.
pub fn drawn_tableau(cells: [Text]) -> Tableau {
  stages = 1 + Sim.below(4)
  lines: List<Text> = List.filled_by(stages, row => cells[row * (row + 1) / 2..][..=row].join(" "))
  written(lines)
}

// Returns a tableau of this many stages, given each cell's text by its row and column.
pub fn filled_tableau(stages: Size, cell: fn(Size, Size) -> Text) -> Tableau {
  lines: List<Text> = List.filled_by(
    stages,
    above => List.filled_by(above + 1, column => cell(above + 1, column)).join(" "),
  )
  written(lines)
}

// Reads a table whose rows have semicolons between them, and whose marked cells end in ?.
pub fn with_marks(text: Str) -> (Tableau, List<Cell>) {
  lines = text.split(';').list()
  var marks = List<Cell>()
  for above, line in lines {
    for column, word in line.words().list() {
      if word.ends_with("?") { marks.push(Cell { row: above + 1, column }) }
    }
  }

  (written(text.replace("?", "").split(';').list()), marks)
}

// Returns the second-order method that takes `stages` small Euler steps and averages them. Its
// region is very nearly the disk from -2(stages - 1) to 0.
pub fn averaged_euler(stages: Size) -> Tableau {
  filled_tableau(stages, (row, _) => "1/{if row == stages { stages } else { stages - 1 }}")
}

// Returns the method whose R(-h) is Chebyshev's polynomial, stretched so that it's stable up to
// 2 stages². Each stage feeds only the next.
pub fn chebyshev(stages: Size) -> Tableau {
  square = stages * stages
  filled_tableau(stages, (row, column) => {
    power = stages - row
    if column + 1 < row { return "0" }
    if power == 0 {
      "1"
    } else {
      "{square - power * power}/{square * (2 * power + 1) * (power + 1)}"
    }
  })
}

pub fn is_listed(found: Stability, step: F64) -> Bool {
  found.ranges.any(range => range.from <= step <= (range.to else F64.infinity()))
}

// A range's ends are rounded inward to four digits, which is all that may leave out a stable step.
pub fn is_lost_to_rounding(found: Stability, step: F64) -> Bool {
  found.ranges.any(
    range => range.from <= step * 1.001 and step * 0.999 <= (range.to else F64.infinity())
  )
}

pub fn polynomial_with(coefficients: [Int]) -> Polynomial {
  Polynomial { coefficients: coefficients.map(number => Integer.from_int(number)) }
}
