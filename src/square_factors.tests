import ./helpers { polynomial_with }

type Small = Int where -20 <= it <= 20
type Repeats = Int where 1 <= it <= 5
type Roots = List<(Small, Repeats)> where it.size <= 5

test "each root is left once if it's repeated an odd number of times, and otherwise not at all" (
  roots: Roots,
  multiple: Small,
) {
  // This factor has no real roots.
  start = polynomial_with([1, 1, 1]).times(polynomial_with([2 * multiple + 1]))
  var whole = start, expected = start
  for root, repeats in Map.of_pairs(roots) {
    line = polynomial_with([-(3 * root + 1), 3])
    for _ in 0..repeats { whole = whole.times(line) }
    if repeats % 2 == 1 { expected = expected.times(line) }
  }

  expect without_squares(whole) == expected
}

// This is -(x² - 2)², whose roots aren't fractions.
expect without_squares(polynomial_with([-4, 0, 4, 0, -1])) == polynomial_with([-1])
expect without_squares(polynomial_with([0, 0, 0, 5])) == polynomial_with([0, 5])
expect without_squares(polynomial_with([0])) == polynomial_with([0])
