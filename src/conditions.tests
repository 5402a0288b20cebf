import sim { Sim }
import ./explain
import ./helpers { filled_tableau }
import ./methods { Method, written }
import ./tableau { Cell }

fn outcomes(lines: [Str], order: Int) -> List<Text> {
  of_order = judge(written(lines)).conditions.filter(condition => condition.tree.order() == order)
  of_order.map(condition => match condition.outcome {
    :holds => "holds"
    :differs(actual) => "{actual}"
    :overflow => "overflow"
  })
}

test "each well-known method has its well-known order" {
  verdicts = Method.all.map(method => judge(method.tableau()))
  expect verdicts.map(verdict => verdict.order) == [1, 2, 2, 3, 3, 4, 4, 5, 5]
  expect verdicts.all(verdict => verdict.conditions.size == 17 and not verdict.is_undecided())
}

test "the classic method misses order 5 by the known amounts" {
  expect outcomes(["1/2", "0 1/2", "0 0 1", "1/6 1/3 1/3 1/6"], 5)
    == ["5/24", "5/48", "1/16", "1/16", "1/24", "1/24", "1/48", "1/48", "0"]
}

test "a near miss is a miss" {
  expect judge(written(["1/2", "-1 2", "0.166666 0.666668 0.166666"])).order == 2
  expect judge(written(["0.999999999999999999"])).order == 0
}

test "later conditions don't make up for an earlier one" {
  lines = ["1/2", "0 1/2", "0 0 1", "1 1/3 1/3 1/6"]
  expect outcomes(lines, 4).all(outcome => outcome == "holds")
  expect judge(written(lines)).order == 0
}

test "an overflow withholds an order, even one that the method has" {
  // This is Kutta's method with an unused fourth stage, whose node is too large to square.
  lines = ["1/2", "-1 2", "4294967296 0 0", "1/6 2/3 1/6 0"]
  expect outcomes(lines, 3) == ["overflow", "holds"]
  verdict = judge(written(lines))
  expect verdict.order == 2 and verdict.is_undecided()
}

test "a sum that would wrap around to the required value is an overflow" {
  lines = ["0", "0 0", "9223372036854775807 9223372036854775807 3"]
  expect outcomes(lines, 1) == ["overflow"] and judge(written(lines)).order == 0
}

test "an order is decided if one of its conditions fails, even though another overflows" {
  lines = ["4294967296", "8589934591/8589934592 1/8589934592"]
  expect outcomes(lines, 3) == ["overflow", "0"]
  verdict = judge(written(lines))
  expect verdict.order == 2 and not verdict.is_undecided()
}

// These overflow when they're added, squared, cubed, and raised to the fourth power.
const long_cells = ["9223372036854775807", "0.1234567891", "-3000017", "1/70001"]

test "a cell that isn't listed for a condition never changes its outcome" (stages: u8) {
  tableau = filled_tableau(1 + stages % 6, (_, _) => if Sim.below(6) == 0 {
    sim.one_of(long_cells)
  } else {
    "{Sim.below(4) - 1}/2"
  })

  for condition in judge(tableau).conditions {
    listed = explain.cells_involved(condition.tree, tableau.stages())
    for other in long_cells {
      changed = filled_tableau(tableau.stages(), (row, column) => {
        cell = Cell { row, column }
        if listed.has(cell) { "{tableau.at(cell)}" } else { other }
      })

      expect check(changed, condition.tree).outcome == condition.outcome
    }
  }
}
