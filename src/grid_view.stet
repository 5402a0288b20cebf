// Draws the tableau as a textbook does, with the nodes c on the left and the weights b below a
// rule.
import extra/tui { Frame, Style }
import ./tableau { Cell, Tableau }

const gap = 2
const margin = Style { dim: true }

// Returns how many lines the whole tableau takes.
pub fn height(tableau: Tableau) -> Size { tableau.stages() + 2 }

// A tableau that's larger than the frame scrolls, to keep the cursor in view. The `marked` cells
// are underlined, in the given color.
pub fn draw(
  edit frame: Frame,
  tableau: Tableau,
  cursor: Cell,
  marked: Set<Cell>,
  color: tui.Color,
) {
  stages = tableau.stages()
  nodes = List.filled_by(stages, stage => tableau.node_text(stage))
  rule_column = (nodes.map(node => node.size).max() else panic("there's always a stage")) + 1
  ends = column_ends(tableau, rule_column)
  width = ends[stages - 1] + 1
  left = scrolled_by(ends[cursor.column], width, frame.columns)
  top = scrolled_by(line_of(cursor.row, stages), height(tableau), frame.rows)

  rule = "─".repeat(rule_column) + "┼" + "─".repeat(width - rule_column - 1)
  frame.put(-left, stages - top, rule, margin)
  for row, values in tableau.rows {
    line = line_of(row, stages) - top
    node: Str = if row < stages { nodes[row] } else { "" }
    frame.put(-left, line, "{node} │".pad_start(rule_column + 1), margin)
    for column, value in values {
      (cell, text) = (Cell { row, column }, "{value}")
      start = ends[column] - text.size - left
      style = if marked.has(cell) { Style { color, underline: true } } else { Style {} }
      if cell == cursor {
        frame.put(start - 1, line, " {text} ", Style { reverse: true })
      }

      frame.put(start, line, text, Style { ..style, reverse: cell == cursor })
    }
  }

  last_column = frame.columns - 1
  if top > 0 { frame.put(last_column, 0, "↑", margin) }
  if top + frame.rows < height(tableau) { frame.put(last_column, frame.rows - 1, "↓", margin) }
  if left > 0 { frame.put(0, frame.rows / 2, "←", margin) }
  if left + frame.columns < width { frame.put(last_column, frame.rows / 2, "→", margin) }
}

// The rule takes a line above the weights.
fn line_of(row: Size, stages: Size) -> Int {
  if row == stages { row + 1 } else { row }
}

// Returns the position just after each column's widest fraction.
fn column_ends(tableau: Tableau, rule_column: Int) -> List<Int> {
  var ends = List<Int>(), end = rule_column
  for column in 0..tableau.stages() {
    var widest = 3
    for values in tableau.rows[column + 1..] { widest = max(widest, "{values[column]}".size) }
    end += gap + widest
    ends.push(end)
  }

  ends
}

// Returns how much to leave out at the start, so that `position` is as near the middle as it can
// be.
fn scrolled_by(position: Int, length: Int, room: Int) -> Int {
  max(min(position - room / 2, length - room), 0)
}
