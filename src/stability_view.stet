// The page that shows where the method is stable, and its keys.
import extra/term_ui as ui
import extra/tui { Frame, Run, Style }
import ./app { App }
import ./parts { Part, part_of }
import ./plot
import ./stability { Stability, StepRange }
import ./styles { muted }
import ./text_area { TextArea }

pub const key_help = " i/o zoom in/out  f fit "

const gap = 2

pub fn show(edit app: App) {
  ui.with_size((columns, rows) => ui.row(height: :fill, gap: gap, padding: (1, 0), () => {
    area = TextArea.new(app, width: max((columns - 2 - gap) * 4 / 9, 1), rows)
    lines = text_lines(app.analysis.stability, app.zoom, area)

    // If it takes more than one part, the last row says so.
    room = if lines.size <= rows { rows } else { max(rows - 1, 1) }
    part = part_of(lines, room, app.part)
    ui.canvas((edit frame) => plot.draw_region(edit frame, app.analysis.stability, app.zoom))
    ui.canvas(width: :fixed(area.width), (edit frame) => draw_text(edit frame, part, room))
    if app.mode is :browsing { page_keys(edit app, part.count) }
  }))
}

fn page_keys(edit app: App, parts: Size) {
  if ui.is_pressed(:char('j')) { _ = app.turn_part(1, parts) }
  if ui.is_pressed(:char('k')) { _ = app.turn_part(-1, parts) }
  if ui.is_pressed(:char('i')) { app.zoom_by(1) }
  if ui.is_pressed(:char('o')) { app.zoom_by(-1) }
  if ui.is_pressed(:char('f')) { app.reset_zoom() }
}

fn draw_text(edit frame: Frame, part: Part<List<Run>>, room: Size) {
  for row, line in part.lines { frame.put_row(0, row, line) }
  if part.count > 1 {
    frame.put(0, room, "Part {part.number} of {part.count}. j/k for more.", muted)
  }
}

// The stable step sizes come before R(z), which can be very long.
fn text_lines(stability: Stability, zoom: Int, area: TextArea) -> List<List<Run>> {
  ranges = [
    Run { text: "y' = -y stays bounded for\n" },
    Run { text: ranges_text(stability.ranges), style: Style { bold: true } },
  ]
  var step_sizes = Frame.new((area.width, 3))
  plot.draw_step_sizes(edit step_sizes, stability, zoom)
  explanation = [
    Run { text: "▒ and ╍ are stable only in part.\n", style: muted },
    Run { text: "Shaded: z = hλ with |R(z)| ≤ 1, where y' = λy stays bounded.\n", style: muted },
    Run { text: "R(z) = {polynomial_text(stability)}" },
  ]

  area.wrap_or_hide(ranges) + step_sizes.runs() + area.wrap_or_hide(explanation)
}

fn ranges_text(ranges: [StepRange]) -> Text {
  if ranges.is_empty() { return "no step size h > 0" }
  ranges.map(range => range_text(range)).join(" and for\n")
}

fn range_text(range: StepRange) -> Text {
  if range.to is some(to) {
    if range.from == 0.0 { "0 < h ≤ {to}" } else { "{range.from} ≤ h ≤ {to}" }
  } else {
    if range.from == 0.0 { "every step size h" } else { "h ≥ {range.from}" }
  }
}

fn polynomial_text(stability: Stability) -> Text {
  var text = "1"
  for power, coefficient in stability.coefficients {
    if power == 0 or coefficient.numerator.is_zero() { continue }
    (top, bottom) = ("{coefficient.numerator.abs()}", "{coefficient.denominator}")
    text.add(if coefficient.numerator.negative { " - " } else { " + " })
    if top != "1" { text.add(top) }
    text.add(if power == 1 { "z" } else { "z^{power}" })
    if bottom != "1" { text.add("/{bottom}") }
  }

  text
}
