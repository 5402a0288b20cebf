import ./fraction { zero }
import ./methods { written }

fn zeros(stages: Size) -> Tableau {
  Tableau { rows: List.filled_by(stages + 1, row => List.filled(row, zero)) }
}

test "only a triangle with at least one stage is a tableau" {
  expect Tableau.from_rows([[], [zero]])?.stages() == 1
  expect Tableau.from_rows([]) is none
  expect Tableau.from_rows([[]]) is none
  expect Tableau.from_rows([[zero], [zero]]) is none
  expect Tableau.from_rows([[], [zero], [zero]]) is none
}

test "cells have their textbook names" {
  expect zeros(4).name_of(Cell { row: 2, column: 0 }) == "a31"
  expect zeros(4).name_of(Cell { row: 4, column: 1 }) == "b2"
  expect zeros(12).name_of(Cell { row: 10, column: 0 }) == "a11,1"
}

test "a stage is added and removed at the end" {
  heun = written(["1", "1/2 1/2"])
  expect heun.with_extra_stage() == written(["1", "0 0", "1/2 1/2 0"])
  expect heun.with_extra_stage().without_last_stage() == heun
  expect heun.without_last_stage() == written(["1/2"])
  expect written(["1"]).without_last_stage() is none
}
