// The Butcher tableau of an explicit Runge-Kutta method.
import ./exact { Exact, same, sum, whole }
import ./fraction { Fraction, Overflow, fits, same_sum }
import ./notation { Notation }

// Each stage has a row of a, with a cell for each earlier stage, so the first row is empty. The
// weights b have a cell for every stage, which makes them the last row of the same triangle.
pub type Tableau { pub readonly rows: List<List<Fraction>> } where is_triangle(rows)

// Both positions count from 0.
pub data Cell { row: Size, column: Size }

fn is_triangle(rows: [List<Fraction>]) -> Bool {
  rows.size >= 2 and every row in 0..rows.size { rows[row].size == row }
}

// Returns none unless there's at least one stage, and every row has the right length.
pub fn Tableau.from_rows(take rows: List<List<Fraction>>) -> Tableau? {
  if is_triangle(rows) { Tableau { rows } } else { none }
}

pub fn Tableau.stages(self) -> Size { @rows.size - 1 }

pub fn Tableau.at(self, cell: Cell) -> Fraction { @rows[cell.row][cell.column] }

pub fn Tableau.nearest_cell(self, row: Int, column: Int) -> Cell {
  claim result.column < result.row < @rows.size

  nearest_row = row.clamp(1, @stages())
  Cell { row: nearest_row, column: column.clamp(0, nearest_row - 1) }
}

// Returns the cell that has the same name in the other table, if it has one. The weights are always
// the last row, so they move when the number of stages changes.
pub fn Tableau.same_cell_in(self, other: Tableau, cell: Cell) -> Cell? {
  if cell.row < @stages() {
    return if cell.row < other.stages() { cell } else { none }
  }

  if cell.column < other.stages() {
    Cell { row: other.stages(), column: cell.column }
  } else {
    none
  }
}

pub spec fn row_sum(row: [Fraction], count: Int) -> Exact {
  require 0 <= count <= row.size

  if count == 0 { whole(0) } else { sum(row_sum(row, count - 1), row[count - 1].value()) }
}

// Returns c for this stage, which is the sum of its row. Fails with Overflow if that doesn't fit.
fn Tableau.node(self, stage: Size) -> Fraction {
  require stage < @rows.size
  spec row = @rows[stage]
  claim if succeeds { same(result.value(), row_sum(row, row.size)) }
  claim succeeds == every last in 0..row.size { fits(row_sum(row, last + 1)) }

  var total = fraction.zero
  for at, value in @rows[stage] {
    // The total is reduced at every step, but is still the same number as the exact sum.
    invariant same(total.value(), row_sum(row, at))

    proof same_sum(total.value(), value.value(), row_sum(row, at), value.value())
    total = total.add(value)
  }

  total
}

pub fn Tableau.node_text(self, stage: Size, notation: Notation) -> Text {
  notation.write(@node(stage)) catch Overflow {} { "overflow" }
}

pub fn Tableau.with_cell(self, cell: Cell, value: Fraction) -> Tableau {
  var rows = copy @rows
  rows[cell.row][cell.column] = value
  Tableau { rows }
}

// Returns a textbook's name for the cell, such as a31 or b2.
pub fn Tableau.name_of(self, cell: Cell) -> Text {
  (row, column) = (cell.row + 1, cell.column + 1)
  if cell.row == @stages() { return "b{column}" }
  if row < 10 { "a{row}{column}" } else { "a{row},{column}" }
}

// Adds a last stage whose cells and weight are 0, so the method gives the same steps as before.
pub fn Tableau.with_extra_stage(self) -> Tableau {
  claim result.stages() == @stages() + 1

  var rows = copy @rows
  rows[@stages()].push(fraction.zero)
  rows.insert(@stages(), List.filled(@stages(), fraction.zero))
  Tableau { rows }
}

// Returns none if there's only one stage.
pub fn Tableau.without_last_stage(self) -> Tableau? {
  last = @stages() - 1
  if last == 0 { return none }
  var rows = copy @rows[..last]
  rows.push(copy @rows[@stages()][..last])
  Tableau { rows }
}
