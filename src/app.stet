// The editor's state, and what each command does to it. This module knows nothing about the screen.
import ./analysis { Analysis }
import ./conditions { Condition }
import ./fraction
import ./tableau { Cell, Tableau }

pub type Mode = browsing | typing

// A message that stays until the next key.
pub type Notice = news(Text) | problem(Text)

pub type App {
  pub readonly analysis: Analysis,
  pub readonly cursor: Cell = Cell { row: 1, column: 0 },
  // A position in the list of conditions.
  pub selected: Size = 0,
  pub mode: Mode = :browsing,
  // What has been typed for the cell under the cursor, while the mode is `typing`.
  pub draft: Text = "",
  pub notice: Notice? = none,
}
  claim @cursor.column < @cursor.row < @analysis.tableau.rows.size

pub fn App.new(take tableau: Tableau) -> App { App { analysis: Analysis.of(tableau) } }

// The cursor stops at the edges of the triangle.
pub fn App.move_cursor(edit self, rows: Int, columns: Int) {
  @cursor = @analysis.tableau.nearest_cell(@cursor.row + rows, @cursor.column + columns)
}

pub fn App.selected_condition(self) -> Condition { @analysis.verdict.conditions[@selected] }

pub fn App.move_selection(edit self, by: Int) {
  @selected = (@selected + by).clamp(0, @analysis.verdict.conditions.size - 1)
}

// Selects the next condition that doesn't hold, going on from the top after the last one.
pub fn App.select_next_failure(edit self) {
  listed = @analysis.verdict.conditions
  for step in 1..=listed.size {
    position = (@selected + step) % listed.size
    if listed[position].outcome is not :holds {
      @selected = position
      return
    }
  }

  @notice = :news("All {listed.size} conditions hold.")
}

pub fn App.start_typing(edit self, take text: Text) {
  @draft = text
  @mode = :typing
}

// Moves on to the next cell, so that a table can be typed in one go. Text that isn't a fraction
// stays, to be corrected.
pub fn App.finish_typing(edit self) {
  value = fraction.parse(@draft) catch e {
    @notice = :problem(e.message)
    return
  }

  @mode = :browsing
  @set_cell(value)
  if @cursor.column + 1 < @cursor.row {
    @move_cursor(0, 1)
  } else if @cursor.row < @analysis.tableau.stages() {
    @move_cursor(1, -@cursor.column)
  }
}

pub fn App.set_cell(edit self, value: fraction.Fraction) {
  @analysis = Analysis.of(@analysis.tableau.with_cell(@cursor, value))
}
