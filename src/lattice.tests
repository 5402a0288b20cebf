import ./methods { Method, written }

test "the classic method holds the imaginary axis up to the square root of 8" {
  lattice = Lattice.new(stability.of(Method.classic.tableau()), 0.01)
  expect lattice.is_stable_at(0, 282) and not lattice.is_stable_at(0, 283)
  expect lattice.is_stable_at(-278, 0) and not lattice.is_stable_at(-279, 0)
}

test "a point is placed exactly, even where floats would round |R| to 1" {
  lattice = Lattice.new(stability.of(written(["-1/1000000000000000000"])), 1.0)
  expect lattice.is_stable_at(1, 0) and not lattice.is_stable_at(-1, 0)
}

test "a point where |R| is just 1 is stable" {
  expect Lattice.new(stability.of(Method.euler.tableau()), 0.2).is_stable_at(-2, 4)
  expect Lattice.new(stability.of(written(["0"])), 1.0).is_stable_at(5, 5)
}
