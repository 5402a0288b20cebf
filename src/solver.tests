import ./explain
import ./helpers { with_marks }

// Solves a table whose marked cells end in ?, and describes the outcome.
fn solving(text: Str, order: Int) -> Text {
  (tableau, marks) = with_marks(text)
  match solve(tableau, marks, order) {
    :solved(answer, kept) => {
      rows = answer.rows[1..].map(row => row.map(value => "{value}").join(" "))
      "{rows.join("; ")}, kept [{names(tableau, kept)}]"
    }
    :impossible(conflict) => "impossible: {explain.formula(conflict)}"
    :not_found(kept) => "not found, kept [{names(tableau, kept)}]"
    :overflow => "overflow"
  }
}

fn names(tableau: Tableau, cells: [Cell]) -> Text {
  cells.map(cell => tableau.name_of(cell)).join(" ")
}

test "a fourth-order method is derived from its nodes" {
  answer = "2/5; -3/20 3/4; 19/44 -15/44 10/11; 11/72 25/72 25/72 11/72"
  expect solving("2/5; 3/5? 0?; 1? 0? 0?; 1/6? 1/3? 1/3? 1/6?", 4) == "{answer}, kept []"
  expect solving("2/5?; 3/5? 0?; 1? 0? 0?; 1/6? 1/3? 1/3? 1/6?", 4) == "{answer}, kept [a21]"
  expect solving("2/5; 3/5? 0?; 9/10? 0? 0?; 1/6? 1/3? 1/3? 1/6?", 4).starts_with("impossible")
}

test "with two equal nodes, the first weight that's open keeps its value" {
  expect solving("1/2; 1/2? 0?; 1? 0? 0?; 1/4? 1/4? 1/4? 1/4?", 4)
    == "1/2; 1/10 2/5; 0 -1/4 5/4; 1/6 1/4 5/12 1/6, kept [b2]"
}

test "the weights alone reach some orders, and not others" {
  table_text = "1/3; 0 1/2; 0 0 1; 1/6? 1/3? 1/3? 1/6?"
  expect solving(table_text, 4) == "impossible: Σ bi ci³"
  expect solving(table_text, 3) == "1/3; 0 1/2; 0 0 1; 1/10 3/10 2/5 1/5, kept []"
  expect solving(table_text, 2) == "1/3; 0 1/2; 0 0 1; 1/6 1/3 2/9 5/18, kept [b1 b2]"
}

test "a conflict is impossible only if no cell has kept its value" {
  expect solving("0; 1/2? 1/2?", 2) == "impossible: Σ bi ci"
  expect solving("0?; 1/2? 1/2?", 2) == "not found, kept [a21]"
  expect solving("0?; 1/2 1/2", 2) == "1; 1/2 1/2, kept []"
}

test "cells that move a node are kept first, then the weights, then the rest of a" {
  expect solving("1; 2? 3?; 4 5? 6; 7? 8? 9 10", 1)
    == "1; 2 3; 4 5 6; 7 -25 9 10, kept [a42 b1 a31]"
}

test "an answer overflows if a value or a condition does" {
  expect solving("1/9000000000000000000; 1/2? 1/2?", 2)
    == "1/9000000000000000000; -4499999999999999999 4500000000000000000, kept []"
  expect solving("9000000000000000000; 1/2? 1/2?", 2) == "overflow"
  expect solving("1; 0 1; 0 0 1; 1/4000000000 1/4000000001 -1/4000000001 0?", 1) == "overflow"
}

test "a kept node that doesn't fit is no overflow unless a condition needs it" {
  table_text = "1; 9223372036854775807? 1?; 0? 1/2? 0"
  expect solving(table_text, 1) == "1; 9223372036854775807 1; 0 1 0, kept [b1 a31]"
  expect solving(table_text, 2) == "overflow"
}
