// Draws the tableau as a textbook does, with the nodes c on the left and the weights b below a
// rule.
import extra/tui { Frame, Style }
import ./notation { Notation }
import ./styles { muted }
import ./tableau { Cell, Tableau }

// Decimals are set closer, or Dormand-Prince wouldn't fit in 80 columns as its fractions do.
table gap(notation: Notation) -> Size {
  :fractions => 2
  :decimals  => 1
}

// The column on each side that's kept for the arrows, so that none covers a digit.
const edge = 1

// Returns how many lines the whole tableau takes.
pub fn height(tableau: Tableau) -> Size { tableau.stages() + 2 }

// A tableau that's larger than the frame scrolls, to keep the cursor in view. The `involved` cells
// are underlined, in the given color.
pub fn draw(
  edit frame: Frame,
  tableau: Tableau,
  notation: Notation,
  cursor: Cell,
  marks: Set<Cell>,
  involved: Set<Cell>,
  color: tui.Color,
) {
  stages = tableau.stages()
  nodes = List.filled_by(stages, stage => tableau.node_text(stage, notation))
  rule_column = (nodes.map(node => node.size).max() else panic("there's always a stage")) + 1
  ends = column_ends(tableau, notation, marks, rule_column)
  width = ends[stages - 1]

  // The middle of the cursor's number is what's centered, so that all of it shows if it can.
  middle = ends[cursor.column] - (cell_text(tableau, notation, marks, cursor).size + 1) / 2
  room = frame.columns - 2 * edge
  left = scrolled_by(middle, width, room)
  top = scrolled_by(line_of(cursor.row, stages), height(tableau), frame.rows)
  origin = edge - left

  rule = "─".repeat(rule_column) + "┼" + "─".repeat(width - rule_column)
  frame.put(origin, stages - top, rule, muted)
  for row in 0..=stages {
    line = line_of(row, stages) - top
    frame.put(origin + rule_column, line, "│", muted)
    if row < stages {
      put_number(edit frame, origin + rule_column - 1, line, nodes[row], muted)
    }

    for column in 0..row {
      cell = Cell { row, column }
      style = if involved.has(cell) { Style { color, underline: true } } else { Style {} }
      put_number(
        edit frame,
        origin + ends[column],
        line,
        cell_text(tableau, notation, marks, cell),
        Style { ..style, reverse: cell == cursor },
      )
    }
  }

  last_column = frame.columns - 1
  if top > 0 { frame.put(last_column, 0, "↑", muted) }
  if top + frame.rows < height(tableau) { frame.put(last_column, frame.rows - 1, "↓", muted) }
  if left > 0 { frame.put(0, frame.rows / 2, "←", muted) }
  if left + room < width { frame.put(last_column, frame.rows / 2, "→", muted) }
}

fn cell_text(tableau: Tableau, notation: Notation, marks: Set<Cell>, cell: Cell) -> Text {
  number = notation.write(tableau.at(cell))
  if marks.has(cell) { "{number}?" } else { number }
}

// Draws a number that ends just before this column. Part of a fraction would read as another
// number, so one that an edge would cut is drawn as an ellipsis.
fn put_number(edit frame: Frame, end: Int, line: Int, text: Str, style: Style) {
  (start, right_edge) = (end - text.size, frame.columns - edge)
  if end <= edge or start >= right_edge { return }
  if start < edge or end > right_edge {
    frame.put(if start < edge { edge } else { right_edge - 1 }, line, "…", style)
    return
  }

  if style.reverse {
    frame.put(start - 1, line, " {text} ", Style { reverse: true })
  }

  frame.put(start, line, text, style)
}

// The rule takes a line above the weights.
fn line_of(row: Size, stages: Size) -> Int {
  if row == stages { row + 1 } else { row }
}

// Returns the position just after each column's widest fraction.
fn column_ends(
  tableau: Tableau,
  notation: Notation,
  marks: Set<Cell>,
  rule_column: Int,
) -> List<Int> {
  var ends = List<Int>(), start = rule_column + 2
  for column in 0..tableau.stages() {
    var widest = 3
    for row in column + 1..=tableau.stages() {
      widest = max(widest, cell_text(tableau, notation, marks, Cell { row, column }).size)
    }

    ends.push(start + widest)
    start += widest + gap(notation)
  }

  ends
}

// Returns how much to leave out at the start, so that `position` is as near the middle as it can
// be.
fn scrolled_by(position: Int, length: Int, room: Int) -> Int {
  max(min(position - room / 2, length - room), 0)
}
