import big { Integer }
import sim { Sim }
import ./helpers {
  averaged_euler, chebyshev, filled_tableau, is_listed, is_lost_to_rounding, stays_bounded,
}
import ./methods { Method, written }
import ./polynomial { as_fraction }
import ./tableau { Tableau }

fn region(tableau: Tableau, size: (Int, Int), zoom: Int = 0) -> List<Text> {
  var frame = Frame.new(size)
  draw_region(edit frame, stability.of(tableau), zoom)
  frame.text().lines().map(line => line.trim_end())
}

fn step_sizes(tableau: Tableau, zoom: Int = 0) -> List<Text> {
  var frame = Frame.new((28, 2))
  draw_step_sizes(edit frame, stability.of(tableau), zoom)
  frame.text().lines().map(line => line.trim_end())
}

test "Euler's region is the disk around -1" {
  expect region(Method.euler.tableau(), (30, 10)) == [
    "            ▄▄▄▄▄     │     1i",
    "         ▄█████████▄  │",
    "       ▄█████████████▄│",
    "       ███████████████│",
    "──────╍━━━━━━━━━━━━━━━┼───────",
    "       ███████████████│",
    "       ▀█████████████▀│",
    "         ▀█████████▀  │",
    "            ▀▀▀▀▀     │",
    "     -2      -1       0",
  ]
}

test "the classic method's region, zoomed in" {
  expect region(Method.classic.tableau(), (44, 14), zoom: 1) == [
    "              ▄▄████████████▀           1.9i",
    "            ▄███████████████",
    "           █████████████████",
    "          ██████████████████",
    "          ██████████████████",
    "          ██████████████████",
    "─────────╍━━━━━━━━━━━━━━━━━┼────────────────",
    "          ██████████████████",
    "          ██████████████████",
    "          ██████████████████",
    "           █████████████████",
    "            ▀███████████████",
    "              ▀▀████████████▄",
    "-4           -2            0            2",
  ]
}

test "a method with forty stages has the whole of its disk shaded" {
  lines = region(averaged_euler(40), (30, 10))
  expect lines[..4].map(line => line.count("█")) == [0, 9, 13, 15]
}

// Takes one step of y' = λy from y = 1, stage by stage, where hλ = x + iy. Returns the size of the
// result, and how much of it may be rounding. This shares nothing with R(z).
fn growth(tableau: Tableau, x: F64, y: F64) -> (F64, F64) {
  var stages = List<(F64, F64, F64)>()
  for row in tableau.rows {
    var real = 0.0, imaginary = 0.0, largest = 0.0
    for stage, cell in row {
      real += cell.to_float() * stages[stage].0
      imaginary += cell.to_float() * stages[stage].1
      largest += cell.to_float().abs() * stages[stage].2
    }

    stages.push(
      (1.0 + x * real - y * imaginary, x * imaginary + y * real, 1.0 + x.hypot(y) * largest)
    )
  }

  (real, imaginary, largest) = stages[tableau.stages()]
  (real.hypot(imaginary), 1e-12 * largest)
}

fn expect_shading(tableau: Tableau, x: F64, y: F64, is_shaded: Bool) {
  (size, rounding) = growth(tableau, x, y)
  expect if is_shaded { size <= 1.0 + rounding } else { size >= 1.0 - rounding }
}

// Returns step sizes to look up: the middle of each column, one in each range, one in each gap, and
// some others.
fn telling_steps(ends: [F64], columns: Size, pixel: F64) -> List<F64> {
  var steps = List.filled_by(columns, column => F64(column) * pixel)
  for at in 1..ends.size { steps.push((ends[at - 1] + ends[at]) / 2.0) }
  steps + List.filled_by(8, _ => F64(1 + Sim.below(3000)) / 100.0 * pixel)
}

// `marks` has a character for each column from h = 0 on, from the line of step sizes or the axis.
fn expect_true_marks(tableau: Tableau, marks: [Char], pixel: F64) {
  found = stability.of(tableau)
  ends = found.ranges.flat_map(range => [range.from, range.to else range.from])
  for step in telling_steps(ends, marks.size, pixel) {
    column = nearest(step / pixel)
    mark = marks.get(column) else continue
    is_stable = stays_bounded(tableau, as_fraction(step), -1, 0)
    match mark {
      '█' | '━' => expect is_stable
      '▒' | '╍' => expect ends.any(end => (end - F64(column) * pixel).abs() <= 0.500001 * pixel)
      '·' | '─' => if is_stable and step > 0.0 {
        expect not is_listed(found, step) and is_lost_to_rounding(found, step)
      }
      else => expect mark == '┼' and column == 0
    }
  }
}

// Returns how far h goes from one column of `step_sizes` to the next.
fn step_pixel(tableau: Tableau, zoom: Int) -> F64 {
  1.5 * reach_of(stability.of(tableau)) / 28.0 / 1.5.powi(zoom)
}

// Returns each label's value, and the column at its middle.
fn ticks(line: Str) -> List<(F64, Int)> {
  var found = List<(F64, Int)>(), column = 0
  for word in line.split(' ') {
    if not word.is_empty() {
      found.push((word.to_float() else panic("{word} isn't a number"), column + word.size / 2))
    }

    column += word.size + 1
  }

  found
}

fn any_tableau() -> Tableau {
  if Sim.below(2) == 0 { return sim.one_of(Method.all).tableau() }
  filled_tableau(1 + Sim.below(8), (_, _) => "{Sim.below(13) - 4}/{1 + Sim.below(9)}")
}

type Zoom = Int where -8 <= it <= 8

test "the shading, the axes and the labels all agree with running the method" (zoom: Zoom) {
  (tableau, columns, rows) = (any_tableau(), 8 + Sim.below(40), 4 + Sim.below(14))
  lines = region(tableau, (columns, rows), zoom)
  Scale { axis_row, axis_column, pixel } = scale_of(stability.of(tableau), columns, rows, zoom)
  expect lines[axis_row].char_list()[axis_column] == '┼'
  expect_true_marks(tableau, lines[axis_row].char_list()[..=axis_column].reversed(), pixel)
  for (value, column) in ticks(lines.get(2 * axis_row + 1) else "") {
    expect (value / pixel - F64(column - axis_column)).abs() <= 0.500001
  }

  // The label at the top right covers the end of the first line.
  label = lines[0].words().first_where(word => word.bytes.any(byte => byte.is_digit()))
  if label is some(text) {
    height = text.strip_suffix("i")?.to_float() else panic("{text} was cut")
    expect (height / (F64(2 * axis_row) * pixel) - 1.0).abs() <= 0.05
  }

  for row in 0..=2 * axis_row {
    covered = if row == 0 and label is some(text) { text.size + 1 } else { 0 }
    for column, char in lines[row].pad_end(columns).char_list()[..columns - covered] {
      (x, y) = (F64(column - axis_column) * pixel, F64(2 * (axis_row - row)) * pixel)
      if row != axis_row {
        expect_shading(tableau, x, y + pixel / 2.0, char is '█' | '▀')
        expect_shading(tableau, x, y - pixel / 2.0, char is '█' | '▄')
        expect char is '█' | '▀' | '▄' or char == if column == axis_column { '│' } else { ' ' }
      } else if x > 0.0 {
        expect char
          == if stays_bounded(tableau, as_fraction(pixel), column - axis_column, 0) {
            '━'
          } else {
            '─'
          }
      }
    }
  }
}

// Floats lose R in rounding if there are many stages, or if z is very near 0.
test "with many stages and at any zoom, just the stable points are shaded" (zoom: i8) {
  set_time_limit(120s)
  tableau = match Sim.below(3) {
    0 => averaged_euler(2 + Sim.below(47))
    1 => chebyshev(2 + Sim.below(23))
    else => any_tableau()
  }

  (columns, rows) = (12, 6)
  lines = region(tableau, (columns, rows), zoom)
  Scale { axis_row, axis_column, pixel } = scale_of(stability.of(tableau), columns, rows, zoom)
  half_pixel = as_fraction(pixel / 2.0)
  row = sim.one_of([axis_row - 1, axis_row + 1, axis_row + 2])
  for column, char in lines[row].pad_end(columns).char_list() {
    (across, up) = (2 * (column - axis_column), 4 * (axis_row - row))
    expect (char is '█' | '▀') == stays_bounded(tableau, half_pixel, across, up + 1)
    expect (char is '█' | '▄') == stays_bounded(tableau, half_pixel, across, up - 1)
  }
}

test "right of 0, a column of the axis is solid just if its middle is stable" (zoom: Zoom) {
  // R(z) = 1 + z - kz² has an island from z = 1/k, and a negative weight has one from 0.
  k = 1 + Sim.below(4)
  islands: List<Tableau> = [written(["1", "{k + 1} -{k}"]), written(["-1/{k}"]), written(["0"])]
  for tableau in islands + [any_tableau()] {
    columns = 8 + Sim.below(40)
    Scale { axis_row, axis_column, pixel } = scale_of(stability.of(tableau), columns, 4, zoom)
    axis = region(tableau, (columns, 4), zoom)[axis_row].char_list()
    for column in axis_column + 1..columns {
      is_stable = stays_bounded(tableau, as_fraction(pixel), column - axis_column, 0)
      expect axis[column] == if is_stable { '━' } else { '─' }
    }
  }
}

test "the line of step sizes and its labels agree with running the method" (zoom: Zoom) {
  tableau = any_tableau()
  [line, labels] = step_sizes(tableau, zoom) else panic("it has two lines")
  pixel = step_pixel(tableau, zoom)
  expect ticks(labels).size >= 2
  for (value, column) in ticks(labels) { expect (value / pixel - F64(column)).abs() <= 0.500001 }
  expect_true_marks(tableau, line.char_list(), pixel)
}

test "whichever step size is looked up, the nearest column doesn't mislead" (zoom: Zoom) {
  // Just below 1/8, this opens a narrow gap. Far below, its second range is narrow.
  gapped = written(["{1250 - Sim.below(1250)}/10000", "0 1"])
  tableau = if Sim.below(2) == 0 { gapped } else { any_tableau() }
  expect_true_marks(tableau, step_sizes(tableau, zoom)[0].char_list(), step_pixel(tableau, zoom))

  columns = 8 + Sim.below(40)
  scale = scale_of(stability.of(tableau), columns, 10, zoom)
  axis = region(tableau, (columns, 10), zoom)[scale.axis_row].char_list()
  expect_true_marks(tableau, axis[..=scale.axis_column].reversed(), scale.pixel)
}

test "the label of the imaginary axis is left out if it would be cut" {
  expect region(Method.euler.tableau(), (16, 10), zoom: -20)[0].trim() == "│"
}

test "the line of step sizes shows a gap, and zooms" {
  expect step_sizes(written(["1/9", "0 1"]))
    == ["██████▒·····▒██████▒········", "0         5         10"]
  expect step_sizes(written(["1/9", "0 1"]), zoom: -2)
    == ["███▒··▒█▒···················", "0       10       20"]
}

test "a gap that's narrower than a column still breaks the line" {
  // It's unstable from 3.89 to 4.11.
  tableau = written(["0.1249", "0 1"])
  expect not step_sizes(tableau)[0].contains("█".repeat(15))
  expect not region(tableau, (29, 10))[4].contains("━".repeat(15))
}

test "extreme tables can be drawn at any size and zoom" (columns: u8, rows: u8, zoom: i8) {
  cell = sim.one_of(["0", "-1", "9223372036854775807", "1/9223372036854775807"])
  tableau = written([cell, "{cell} {cell}"])
  _ = region(tableau, (columns / 4, rows / 8), zoom)
  _ = step_sizes(tableau, zoom)
}

test "a method that's stable up to the largest F64 can be drawn at any zoom" {
  var found = stability.of(Method.euler.tableau())
  found.coefficients[1].denominator = Integer.from_int(10).pow(320)
  found.ranges[0].to = F64.max_value()
  var frame = Frame.new((20, 6))
  draw_region(edit frame, found, each(-100, 0, 100))
  expect frame.text().contains("━")
}
