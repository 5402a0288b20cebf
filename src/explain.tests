import ./fraction { one }
import ./helpers { tree_for }
import ./methods { Method }
import ./weights { elementary_weight }

fn cells_of(text: Str, method: Method) -> Text {
  cell_names(method.tableau(), tree_for(text)).join(" ")
}

test "the formulas are the textbook's" {
  expect trees.up_to(5).map(tree => "{formula(tree)} = 1/{tree.density()}") == [
    "Σ bi = 1/1",
    "Σ bi ci = 1/2",
    "Σ bi ci² = 1/3",
    "Σ bi aij cj = 1/6",
    "Σ bi ci³ = 1/4",
    "Σ bi ci aij cj = 1/8",
    "Σ bi aij cj² = 1/12",
    "Σ bi aij ajk ck = 1/24",
    "Σ bi ci⁴ = 1/5",
    "Σ bi ci² aij cj = 1/10",
    "Σ bi aij cj aik ck = 1/20",
    "Σ bi ci aij cj² = 1/15",
    "Σ bi ci aij ajk ck = 1/30",
    "Σ bi aij cj³ = 1/20",
    "Σ bi aij cj ajk ck = 1/40",
    "Σ bi aij ajk ck² = 1/60",
    "Σ bi aij ajk akl cl = 1/120",
  ]
}

test "a condition names its cells, in reading order" {
  expect cells_of("Σ bi", :classic) == "b1 b2 b3 b4"
  expect cells_of("Σ bi ci", :kutta) == "a21 a31 a32 b2 b3"
  expect cells_of("Σ bi aij ajk ck", :classic) == "a21 a32 a43 b4"
  expect cells_of("Σ bi aij ajk akl cl", :classic) == ""
}

// Where every cell is positive, no terms cancel, so doubling a cell changes each sum that it's in.
test "a cell is listed exactly when changing it can change the sum" {
  stages = each(1..=7)
  ones = List.filled_by(stages + 1, row => List.filled(row, one))
  for tree in trees.up_to(5) {
    usual = elementary_weight(Tableau.from_rows(ones) else panic("not a triangle"), tree)
    for row in 0..=stages {
      for column in 0..row {
        var rows = ones
        rows[row][column] = one.add(one)
        changed = elementary_weight(Tableau.from_rows(rows) else panic("not a triangle"), tree)
        expect cells_involved(tree, stages).has(Cell { row, column }) == (changed != usual)
      }
    }
  }
}

test "the cells that a condition involves in one row are side by side" {
  stages = each(1..=9)
  for tree in trees.up_to(5) {
    for row in cells_involved(tree, stages).chunks_by(cell => cell.row) {
      expect row[row.size - 1].column - row[0].column == row.size - 1
    }
  }
}

test "a tree is drawn with the formula's indexes" {
  expect picture(tree_for("Σ bi")) == ["i"]
  expect picture(tree_for("Σ bi ci³")) == ["● ● ●", "├─┴─┘", "i"]
  expect picture(tree_for("Σ bi ci aij cj²")) == ["  ● ●", "  ├─┘", "● j", "├─┘", "i"]
  expect picture(tree_for("Σ bi aij cj aik ck")) == ["● ●", "│ │", "j k", "├─┘", "i"]
}
