import sim { Sim }
import ./helpers { filled_tableau }

// Returns the numbers on each line.
fn numbers_drawn(
  tableau: Tableau,
  notation: Notation,
  cursor: Cell,
  marks: Set<Cell>,
  size: (Int, Int),
) -> List<List<Text>> {
  var frame = Frame.new(size)
  draw(edit frame, tableau, notation, cursor, marks, Set<Cell>(), :red)
  var text = frame.text()
  for mark in "│─┼…←→↑↓".chars { text = text.replace("{mark}", " ") }
  text.lines().map(line => line.words().map(word => "{word}"))
}

test "a number is drawn whole or not at all, and the cursor's is drawn if there's room" (
  columns: u8,
  rows: u8,
) {
  notation = each(Notation.all)

  // A value ends in its own row and column, so no part of one is another.
  tableau = filled_tableau(1 + Sim.below(9), (row, column) => {
    digits = "7".repeat(Sim.below(16))
    "{sim.one_of(["", "-"])}{digits}{row}{column}1/1{"0".repeat(sim.one_of([1, 9, 18]))}"
  })

  cursor = tableau.nearest_cell(Sim.below(10), Sim.below(10))
  marks =
    Set.of(List.filled_by(Sim.below(10), _ => tableau.nearest_cell(Sim.below(10), Sim.below(10))))
  drawn = numbers_drawn(tableau, notation, cursor, marks, (columns / 2, 1 + rows / 16))
  true_rows = List.filled_by(tableau.rows.size, row => {
    cells = List.filled_by(row, column => {
      number = notation.write(tableau.rows[row][column])
      "{number}{if marks.has(Cell { row, column }) { "?" } else { "" }}"
    })

    if row < tableau.stages() { [tableau.node_text(row, notation)] + cells } else { cells }
  })

  for numbers in drawn {
    expect numbers.is_empty()
      or true_rows.any(row => " {row.join(" ")} ".contains(" {numbers.join(" ")} "))
  }

  at_cursor = "{notation.write(tableau.at(cursor))}{if marks.has(cursor) { "?" } else { "" }}"
  if at_cursor.size + 2 <= columns / 2 { expect drawn.any(numbers => numbers.has(at_cursor)) }
}
