// A table with any fractions at all in its marked cells, for claims to use. None of this runs, and
// nothing in it has to fit in a Fraction.
import ./exact { Exact, product, same, sum, whole }
import ./shapes { gamma, nodes }
import ./tableau { Cell, Tableau, row_sum }
import ./trees { Tree }
import ./weights { exact_dot, exact_stage_weights, exact_weight }

// A value for each mark. Any fractions can be written like this, over one denominator.
pub spec data Values { tops: List<Int>, bottom: Int } where bottom > 0

pub spec fn Values.at(self, mark: Int) -> Exact {
  Exact { top: if 0 <= mark < @tops.size { @tops[mark] } else { 0 }, bottom: @bottom }
}

pub spec data Trial { tableau: Tableau, marks: List<Cell>, values: Values }

pub spec fn Trial.cell(self, row: Int, column: Int) -> Exact {
  require 0 <= column < row < @tableau.rows.size
  claim result.bottom > 0

  mark = @marks.find(Cell { row, column }) else return @tableau.rows[row][column].value()
  @values.at(mark)
}

// Returns the sum of the row's first `count` cells.
pub spec fn Trial.total(self, row: Int, count: Int) -> Exact {
  require 0 <= count <= row < @tableau.rows.size

  if count == 0 { whole(0) } else { sum(@total(row, count - 1), @cell(row, count - 1)) }
}

// These three are Butcher's rule, as in weights.stet.
pub spec fn Trial.dot(self, row: Int, values: [Exact], count: Int) -> Exact {
  require 0 <= count <= row < @tableau.rows.size, count <= values.size

  if count == 0 { return whole(0) }
  sum(@dot(row, values, count - 1), product(@cell(row, count - 1), values[count - 1]))
}

pub spec fn Trial.stage_weights(self, tree: Tree) -> [Exact] {
  claim result.size == @tableau.stages()

  :graft(trunk, branch) = tree else return range_list(0, @tableau.stages()).map(_ => whole(1))
  (own, below) = (@stage_weights(trunk), @stage_weights(branch))
  range_list(0, @tableau.stages()).map(i => product(own[i], @dot(i, below, i)))
}

pub spec fn Trial.weight(self, tree: Tree) -> Exact {
  @dot(@tableau.stages(), @stage_weights(tree), @tableau.stages())
}

pub spec fn Trial.satisfies(self, tree: Tree) -> Bool {
  same(@weight(tree), Exact { top: 1, bottom: gamma(tree) })
}

pub spec fn Trial.has_order(self, order: Int) -> Bool {
  every tree: Tree {
    if nodes(tree) <= order { @satisfies(tree) }
  }
}

// A row of a with two or more marks keeps its node.
pub spec fn Trial.keeps_nodes(self) -> Bool {
  every row in 0..@tableau.stages() {
    if @marks.count(cell => cell.row == row) >= 2 {
      same(@total(row, row), row_sum(@tableau.rows[row], row))
    }
  }
}

// With nothing marked, these are the very weights that an order is awarded by.
pub proof fn has_the_usual_weights(trial: Trial, tree: Tree) {
  require trial.marks.is_empty()
  claim trial.stage_weights(tree) == exact_stage_weights(trial.tableau, tree)
  claim trial.weight(tree) == exact_weight(trial.tableau, tree)

  if tree is :graft(trunk, branch) {
    has_the_usual_weights(trial, trunk)
    has_the_usual_weights(trial, branch)
    below = trial.stage_weights(branch)
    prove every i in 0..trial.tableau.stages() {
      trial.dot(i, below, i) == exact_dot(trial.tableau.rows[i], below, i)
    } by {
      has_the_usual_dot(trial, i, below, i)
    }
  }
}

proof fn has_the_usual_dot(trial: Trial, row: Int, values: [Exact], count: Int) {
  require trial.marks.is_empty(), 0 <= count <= row < trial.tableau.rows.size, count <= values.size
  claim trial.dot(row, values, count) == exact_dot(trial.tableau.rows[row], values, count)

  if count > 0 { has_the_usual_dot(trial, row, values, count - 1) }
}
