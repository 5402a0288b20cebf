// Character plots of where a method is stable.
import printf
import extra/tui { Frame, Style }
import ./lattice { Lattice }
import ./stability { Coverage, Stability }
import ./styles { muted }

const region_style = Style { color: :blue }
const stable_style = Style { color: :green, bold: true }

// Each step of zoom magnifies by this much.
const zoom_factor = 1.5

// A plot's reach is the largest stable step size that it's scaled to show. Before any zoom, the
// line of step sizes is this many reaches wide, to leave a margin, and the region's plot is at
// least that.
const fitted_width = 1.5

// A region runs from one reach left of 0 to a little right of it. So to center it, 0 is drawn a
// little less than half a reach right of the middle.
const origin_offset = 0.45

// The plots are fitted to no larger step size, so that zooming out can't overflow an F64.
const max_reach = 1e200

// The fewest columns from one labeled tick to the next.
const tick_spacing = 7.0

// Where z = 0 is drawn, and how far z goes from one column to the next.
data Scale { axis_row: Int, axis_column: Int, pixel: F64 }

fn scale_of(stability: Stability, columns: Size, rows: Size, zoom: Int) -> Scale {
  reach = reach_of(stability)
  height = height_of(stability, reach)
  axis_row = (rows - 2) / 2
  fitted = max(fitted_width * reach / F64(columns), height / F64(2 * axis_row + 1))
  axis_column = columns / 2 + nearest(origin_offset * reach / fitted)
  Scale { axis_row, axis_column, pixel: fitted / zoom_factor.powi(zoom) }
}

// Draws the values of z = hλ where |R(z)| is at most 1. A character is about twice as tall as it's
// wide, so each holds two square pixels. The last line labels the real axis.
pub fn draw_region(edit frame: Frame, stability: Stability, zoom: Int) {
  if frame.rows < 2 or frame.columns == 0 { return }
  scale = scale_of(stability, frame.columns, frame.rows, zoom)

  // The real axis runs between two pixels, so their middles are counted in half pixels.
  lattice = Lattice.new(stability, scale.pixel / 2.0)

  // The shading covers the imaginary axis.
  draw_imaginary_axis(edit frame, scale)
  draw_shading(edit frame, lattice, scale)
  draw_negative_axis(edit frame, stability, scale)
  draw_positive_axis(edit frame, lattice, scale)
  put_ticks(edit frame, 2 * scale.axis_row + 1, scale.axis_column, scale.pixel)
  if scale.axis_row > 0 { put_imaginary_tick(edit frame, scale) }
}

fn draw_imaginary_axis(edit frame: Frame, scale: Scale) {
  for row in 0..=2 * scale.axis_row {
    frame.put(scale.axis_column, row, if row == scale.axis_row { "┼" } else { "│" }, muted)
  }
}

// Off the real axis, each half of a character is shaded if its middle is stable.
fn draw_shading(edit frame: Frame, lattice: Lattice, scale: Scale) {
  for row in 0..=2 * scale.axis_row {
    if row == scale.axis_row { continue }
    for column in 0..frame.columns {
      (across, up) = (2 * (column - scale.axis_column), 4 * (scale.axis_row - row))
      (top, bottom) = (lattice.is_stable_at(across, up + 1), lattice.is_stable_at(across, up - 1))
      if top or bottom {
        frame.put(column, row, half_blocks(top, bottom), region_style)
      }
    }
  }
}

// Left of 0, z = -h, so the axis is a line of step sizes that runs from right to left.
fn draw_negative_axis(edit frame: Frame, stability: Stability, scale: Scale) {
  for column in 0..scale.axis_column {
    coverage = coverage_at(stability, scale.axis_column - column, scale.pixel)
    frame.put(column, scale.axis_row, axis_mark(coverage), style_of(coverage))
  }
}

// Right of 0 there are no step sizes, so a column stands for just its middle.
fn draw_positive_axis(edit frame: Frame, lattice: Lattice, scale: Scale) {
  for column in scale.axis_column + 1..frame.columns {
    if lattice.is_stable_at(2 * (column - scale.axis_column), 0) {
      frame.put(column, scale.axis_row, "━", stable_style)
    } else {
      frame.put(column, scale.axis_row, "─", muted)
    }
  }
}

// Draws the step sizes from 0 up on one line, with the stable ones solid, and labels them on the
// next.
pub fn draw_step_sizes(edit frame: Frame, stability: Stability, zoom: Int) {
  if frame.columns == 0 { return }
  pixel = fitted_width * reach_of(stability) / F64(frame.columns) / zoom_factor.powi(zoom)
  for column in 0..frame.columns {
    coverage = coverage_at(stability, column, pixel)
    frame.put(column, 0, step_mark(coverage), style_of(coverage))
  }

  put_ticks(edit frame, 1, 0, pixel)
}

// A column, counted from h = 0, stands for all the step sizes that are nearest to it. So a gap or a
// range that's narrower than a column still shows.
fn coverage_at(stability: Stability, column: Size, pixel: F64) -> Coverage {
  stability.coverage(max(F64(column) - 0.5, 0.0) * pixel, (F64(column) + 0.5) * pixel)
}

table axis_mark(coverage: Coverage) -> Str {
  :stable   => "━"
  :mixed    => "╍"
  :unstable => "─"
}

table step_mark(coverage: Coverage) -> Str {
  :stable   => "█"
  :mixed    => "▒"
  :unstable => "·"
}

fn style_of(coverage: Coverage) -> Style {
  if coverage is :unstable { muted } else { stable_style }
}

table half_blocks(top: Bool, bottom: Bool) -> Str {
  true  | true  => "█"
  true  | false => "▀"
  false | true  => "▄"
  false | false => " "
}

// A range that's far beyond the first is left out, since showing it would shrink the first to
// nothing.
fn reach_of(stability: Stability) -> F64 {
  ends = stability.ranges.filter_map(range => range.to)
  first = ends.first() else return 2.0  // If no range ends, any scale will do.
  last = ends.last_where(end => end <= 5.0 * first) else panic("the first is near enough")
  min(last, max_reach)
}

// The region's height is found on a coarse grid, since it only sets the scale and each point is
// tested exactly. The grid starts one reach left of 0. It ends a quarter of a reach right of 0,
// since a region can lean over the imaginary axis, and is one and a half reaches high.
const steps_in_reach = 32
const steps_right = steps_in_reach / 4
const steps_up = steps_in_reach * 3 / 2

// The region can rise almost a step above the highest point that's found, and a margin follows.
const spare_steps = 2

// Estimates how far the region rises above the real axis, with a margin.
fn height_of(stability: Stability, reach: F64) -> F64 {
  step = reach / F64(steps_in_reach)
  lattice = Lattice.new(stability, step)
  for level in reverse 1..=steps_up {
    for across in -steps_in_reach..=steps_right {
      if lattice.is_stable_at(across, level) { return F64(level + spare_steps) * step }
    }
  }

  F64(spare_steps) * step
}

// Returns the smallest round number, as 1, 2 or 5 and a power of ten, that's at least this large.
fn round_step(least: F64) -> (Int, Int) {
  exponent = nearest(least.log10().floor())
  digit = [1, 2, 5].first_where(digit => F64.from_decimal(digit, exponent) >= least) else 10
  (digit, exponent)
}

// A label that would be cut off or touch its neighbor is left out.
fn put_ticks(edit frame: Frame, row: Int, zero_column: Int, pixel: F64) {
  (digit, exponent) = round_step(tick_spacing * pixel)
  var free_column = 0
  for tick in -frame.columns..frame.columns {
    value = F64.from_decimal(tick * digit, exponent)
    label = "{value}"
    start = zero_column + nearest(value / pixel) - label.size / 2
    if start >= free_column and start + label.size <= frame.columns {
      frame.put(start, row, label, muted)
      free_column = start + label.size + 1
    }
  }
}

// Labels the top of the imaginary axis, at the right edge of the plot, if all of the label fits.
fn put_imaginary_tick(edit frame: Frame, scale: Scale) {
  label = " {printf.format_double(F64(2 * scale.axis_row) * scale.pixel, 'g', 2)}i"
  start = frame.columns - label.size
  if start > scale.axis_column { frame.put(start, 0, label, muted) }
}

// Returns the nearest column. One that's far off the screen may be clamped.
fn nearest(position: F64) -> Int { position.round().to_int_clamped(-1_000_000, 1_000_000) }
