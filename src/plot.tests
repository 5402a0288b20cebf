import sim
import ./methods { Method, written }
import ./tableau { Tableau }

fn region(tableau: Tableau, size: (Int, Int), zoom: Int = 0) -> List<Text> {
  var frame = Frame.new(size)
  draw_region(edit frame, stability.of(tableau), zoom)
  frame.text().lines().map(line => line.trim_end())
}

fn step_sizes(tableau: Tableau, zoom: Int = 0) -> List<Text> {
  var frame = Frame.new((28, 2))
  draw_step_sizes(edit frame, stability.of(tableau), zoom)
  frame.text().lines().map(line => line.trim_end())
}

test "Euler's region is the disk around -1" {
  expect region(Method.euler.tableau(), (30, 10)) == [
    "           ▄▄▄▄▄▄▄▄    │ 0.94i",
    "         ▄██████████▄  │",
    "       ▄██████████████▄│",
    "       ████████████████│",
    "───────━━━━━━━━━━━━━━━━┼──────",
    "       ████████████████│",
    "       ▀██████████████▀│",
    "         ▀██████████▀  │",
    "           ▀▀▀▀▀▀▀▀    │",
    "     -2       -1       0",
  ]
}

test "the classic method holds the imaginary axis up to the square root of 8" {
  factors = float_coefficients(stability.of(Method.classic.tableau()))
  expect is_inside(factors, 0.0, 2.82) and not is_inside(factors, 0.0, 2.83)
  expect is_inside(factors, -2.78, 0.0) and not is_inside(factors, -2.79, 0.0)
}

test "a pixel is left blank if rounding could have put it inside" {
  expect not is_inside([1.0, -1e-18], -1.0, 0.0)
  expect not is_inside([1.0, F64.infinity()], -1.0, 1.0)
  expect is_inside([1.0], 5.0, 5.0)
}

test "the line of step sizes shows a gap, and zooms" {
  expect step_sizes(written(["1/9", "0 1"]))
    == ["███████······██████·········", "0         5         10"]
  expect step_sizes(written(["1/9", "0 1"]), zoom: -2)
    == ["███···███···················", "0       10       20"]
}

test "extreme tables can be drawn at any size and zoom" (columns: u8, rows: u8, zoom: i8) {
  cell = sim.one_of(["0", "-1", "9223372036854775807", "1/9223372036854775807"])
  tableau = written([cell, "{cell} {cell}"])
  _ = region(tableau, (columns / 4, rows / 8), zoom)
  _ = step_sizes(tableau, zoom)
}
