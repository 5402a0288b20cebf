import ./helpers { tree_for, with_marks }

fn is_linear_in(text: Str, formula: Str) -> Bool {
  (tableau, marks) = with_marks(text)
  sheet = Worksheet.new(tableau, marks)
  tree = tree_for(formula)
  if is_linear(sheet, tree) { expect sheet.weight(tree) is not none }
  is_linear(sheet, tree)
}

test "a product may have one open factor, and a square counts as two" {
  expect is_linear_in("1?; 1? 1", "Σ bi ci")
  expect not is_linear_in("1?; 1 1?", "Σ bi ci")
  expect not is_linear_in("1?; 1 1", "Σ bi ci²")
}

test "a product with a fixed factor of 0 is ignored" {
  expect is_linear_in("1?; 1 0", "Σ bi ci²")
  expect is_linear_in("0; 1 1?; 1 1 1?", "Σ bi aij cj")
  expect not is_linear_in("1; 1 0?; 1 1 0?", "Σ bi aij cj")
}

test "products count even if they cancel" {
  // b4 c4 a42 c2 and b4 c4 a43 c3 add up to 0.
  expect not is_linear_in("1; 1 0; 1? 1 -1; 1 1 1 1?", "Σ bi ci aij cj")
}
