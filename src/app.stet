// The editor's state, and what each command does to it. This module knows nothing about the screen.
import ./analysis { Analysis }
import ./conditions { Condition }
import ./document { Document }
import ./fraction
import ./methods { Method }
import ./notation { Notation }
import ./solver
import ./solver_messages as messages
import ./tableau { Cell, Tableau }

pub type Mode =
  | browsing
  | typing
  | choosing_method(highlighted: Size)
  | choosing_order
  | confirming_quit
  | confirming_overwrite

pub table Page | title: Str {
  conditions   | "Conditions"
  stability    | "Stability"
  errors       | "Errors"
}

// How many times the plots have been magnified.
type Zoom = Int where -max_zoom <= it <= max_zoom

const max_zoom = 100

// A message that stays until the next key.
pub type Notice = news(Text) | problem(Text)

// The screen copies the App for each key, so the tables in its history are shared.
type Version { tableau: Frozen<Tableau>, cursor: Cell }

pub type App {
  pub readonly document: Document,
  pub readonly analysis: Analysis,
  pub readonly cursor: Cell = Cell { row: 1, column: 0 },
  // The cells to solve for. They're no part of the table, so they aren't saved or undone.
  pub readonly marks: Set<Cell> = Set(),
  // A position in the list of conditions.
  pub readonly selected: Size = 0,
  pub readonly page: Page = :conditions,
  // Text that's too long for the page is shown in parts. This one counts from 0.
  pub readonly part: Size = 0,
  pub readonly zoom: Zoom = 0,
  pub readonly notation: Notation = :fractions,
  pub mode: Mode = :browsing,
  // What has been typed for the cell under the cursor, while the mode is `typing`.
  pub draft: Text = "",
  pub notice: Notice? = none,
  // The latest change is last in each.
  undo_history: List<Version> = [],
  redo_history: List<Version> = [],
}
  claim @cursor.column < @cursor.row < @analysis.tableau.rows.size

pub fn App.new(take document: Document) -> App {
  App { analysis: Analysis.of(document.baseline), document }
}

pub fn App.has_unsaved_changes(self) -> Bool { @analysis.tableau != @document.baseline }

pub fn App.has_dialog(self) -> Bool { @mode is not :browsing | :typing }

// Returns true if the method was saved.
pub fn App.save(edit self, overwrites: Bool = false) -> Bool {
  claim if result { not @has_unsaved_changes() }

  // Whether or not it overwrites, work counts as saved only once this table has been written.
  claim if result { Document.save returned _ } else { @document.baseline == old @document.baseline }
  claim before Document.save(_, written) { written.tableau == old @analysis.tableau }

  @mode = :browsing
  {
    if overwrites { @document.overwrite(@analysis) } else { @document.save(@analysis) }
  } catch e {
    if e.reason is :changed {
      @mode = :confirming_overwrite
    } else {
      @notice = :problem("Not saved: {e}")
    }

    return false
  }

  @notice = :news("Saved the method and its measured errors in {@document.name()}.")
  true
}

// The cursor stops at the edges of the triangle.
pub fn App.move_cursor(edit self, rows: Int, columns: Int) {
  @cursor = @analysis.tableau.nearest_cell(@cursor.row + rows, @cursor.column + columns)
}

pub fn App.selected_condition(self) -> Condition { @analysis.verdict.conditions[@selected] }

// The selection stops at the ends of the list.
pub fn App.select(edit self, position: Int) {
  nearest = position.clamp(0, @analysis.verdict.conditions.size - 1)
  if nearest != @selected { (@selected, @part) = (nearest, 0) }
}

// Selects the next condition that doesn't hold, going on from the top after the last one.
pub fn App.select_next_failure(edit self) {
  listed = @analysis.verdict.conditions
  for step in 1..=listed.size {
    position = (@selected + step) % listed.size
    if listed[position].outcome is not :holds {
      @select(position)
      return
    }
  }

  @notice = :news("All {listed.size} conditions hold.")
}

pub fn App.open_page(edit self, page: Page) { (@page, @part) = (page, 0) }

pub fn App.turn_page(edit self, by: Int) {
  @open_page(Page.all[(Int(@page) + by).floor_mod(Page.all.size)])
}

// Goes forward or back among this many parts. Returns false if there's no part there.
pub fn App.turn_part(edit self, by: Int, parts: Size) -> Bool {
  // There are fewer parts than there were if the terminal has grown.
  wanted = min(@part, parts - 1) + by
  if not (0 <= wanted < parts) { return false }
  @part = wanted
  true
}

pub fn App.zoom_by(edit self, steps: Int) { @zoom = (@zoom + steps).clamp(-max_zoom, max_zoom) }

pub fn App.reset_zoom(edit self) { @zoom = 0 }

pub fn App.switch_notation(edit self) {
  // Nothing else changes: not the table, its order, the marks, undo, redo or what counts as saved.
  claim identical(self, App { ..old self, notation: @notation })
  claim @notation != old @notation

  @notation = @notation.other()
}

pub fn App.start_typing(edit self, take text: Text) {
  @draft = text
  @mode = :typing
}

// Moves on to the next cell, so that a table can be typed in one go. Text that isn't a fraction
// stays, to be corrected.
pub fn App.finish_typing(edit self) {
  value = fraction.parse(@draft) catch e {
    @notice = :problem(e.message)
    return
  }

  @mode = :browsing
  @set_cell(value)
  @move_on()
}

pub fn App.toggle_mark(edit self) {
  if @marks.has(@cursor) { _ = @marks.swap_remove(@cursor) } else { @marks.add(@cursor) }
  @move_on()
}

pub fn App.clear_marks(edit self) { @marks.clear() }

// Goes to the next cell in reading order, and stays on the last.
fn App.move_on(edit self) {
  if @cursor.column + 1 < @cursor.row {
    @move_cursor(0, 1)
  } else if @cursor.row < @analysis.tableau.stages() {
    @move_cursor(1, -@cursor.column)
  }
}

pub fn App.set_cell(edit self, value: fraction.Fraction) {
  @change_to(@analysis.tableau.with_cell(@cursor, value))
}

pub fn App.add_stage(edit self) {
  @change_to(@analysis.tableau.with_extra_stage())
  @cursor = @analysis.tableau.nearest_cell(@analysis.tableau.stages() - 1, 0)
}

pub fn App.remove_stage(edit self) {
  if @analysis.tableau.without_last_stage() is some(smaller) {
    @change_to(smaller)
  } else {
    @notice = :problem("A method needs at least one stage.")
  }
}

pub fn App.solve(edit self, order: Int) {
  spec start = old @analysis.tableau
  spec marks = (old @marks).keys()

  // It either changes nothing, or makes one change that gives the order.
  claim if @analysis.tableau == start {
    @undo_history == old @undo_history and @redo_history == old @redo_history
  } else {
    @analysis.verdict.order >= order
      and solver.changes_only_marks(start, marks, @analysis.tableau)
      and @undo_history.size == old @undo_history.size + 1
      and @undo_history[@undo_history.size - 1].tableau == start
  }

  claim before messages.impossible(told, _) { solver.is_impossible(start, marks, told) }

  @mode = :browsing
  if @marks.is_empty() {
    @notice = :problem(messages.nothing_marked)
    return
  }

  if @analysis.verdict.order >= order {
    @notice = :news(messages.has_order_already(@analysis.verdict.order))
    return
  }

  match solver.solve(@analysis.tableau, @marks.keys(), order) {
    :solved(answer, kept) => {
      @change_to(answer)
      @notice = :news(messages.solved(@analysis.tableau, order, @analysis.verdict.order, kept))
    }
    :impossible(conflict) => @notice = :problem(messages.impossible(order, conflict))
    :not_found(kept) => @notice = :problem(messages.not_found(@analysis.tableau, order, kept))
    :overflow => @notice = :problem(messages.overflow(order))
  }
}

pub fn App.load(edit self, method: Method) {
  @clear_marks()
  @change_to(method.tableau())
}

fn App.change_to(edit self, take tableau: Tableau) {
  if tableau == @analysis.tableau { return }
  @undo_history.push(@version())
  @redo_history.clear()
  @restore(Version { tableau: Frozen.of(tableau), cursor: @cursor })
}

pub fn App.undo(edit self) {
  earlier = @undo_history.pop() else {
    @notice = :problem("There's nothing to undo.")
    return
  }

  @redo_history.push(@version())
  @restore(earlier)
}

pub fn App.redo(edit self) {
  later = @redo_history.pop() else {
    @notice = :problem("There's nothing to redo.")
    return
  }

  @undo_history.push(@version())
  @restore(later)
}

fn App.version(self) -> Version {
  Version { tableau: Frozen.of(@analysis.tableau), cursor: @cursor }
}

fn App.restore(edit self, version: Version) {
  @marks = Set.of(@marks.filter_map(cell => @analysis.tableau.same_cell_in(version.tableau, cell)))
  @analysis = Analysis.of(version.tableau)
  @part = 0
  @cursor = @analysis.tableau.nearest_cell(version.cursor.row, version.cursor.column)
}
