import ./fraction { zero }

fn zeros(stages: Size) -> Tableau {
  Tableau { rows: List.filled_by(stages + 1, row => List.filled(row, zero)) }
}

test "only a triangle with at least one stage is a tableau" {
  expect Tableau.from_rows([[], [zero]])?.stages() == 1
  expect Tableau.from_rows([]) is none
  expect Tableau.from_rows([[]]) is none
  expect Tableau.from_rows([[zero], [zero]]) is none
  expect Tableau.from_rows([[], [zero], [zero]]) is none
}

test "cells have their textbook names" {
  expect zeros(4).name_of(Cell { row: 2, column: 0 }) == "a31"
  expect zeros(4).name_of(Cell { row: 4, column: 1 }) == "b2"
  expect zeros(12).name_of(Cell { row: 10, column: 0 }) == "a11,1"
}
