// The page that shows where the method is stable.
import extra/term_ui as ui
import extra/tui { Style }
import ./plot
import ./stability { Stability, StepRange }

const muted = Style { dim: true }

pub fn show(stability: Stability, zoom: Int) {
  ui.row(height: :fill, gap: 2, padding: (1, 0), () => {
    ui.canvas(width: :weighted(5), (edit frame) => plot.draw_region(edit frame, stability, zoom))
    ui.column(width: :weighted(4), () => {
      ui.text("y' = -y stays bounded for")
      ui.text(ranges_text(stability.ranges), style: Style { bold: true })
      ui.canvas(
        height: :fixed(2),
        (edit frame) => plot.draw_step_sizes(edit frame, stability, zoom),
      )
      ui.label("")
      ui.text("Shaded: z = hλ with |R(z)| ≤ 1, where y' = λy stays bounded.", style: muted)
      ui.text("R(z) = {polynomial_text(stability)}")
    })
  })
}

fn ranges_text(ranges: [StepRange]) -> Text {
  if ranges.is_empty() { return "no step size h > 0" }
  ranges.map(range => range_text(range)).join(" and for\n")
}

fn range_text(range: StepRange) -> Text {
  if range.to is some(to) {
    if range.from == 0.0 { "0 < h ≤ {to}" } else { "{range.from} ≤ h ≤ {to}" }
  } else {
    if range.from == 0.0 { "every step size h" } else { "h ≥ {range.from}" }
  }
}

fn polynomial_text(stability: Stability) -> Text {
  var text = "1"
  for power, coefficient in stability.coefficients {
    if power == 0 or coefficient.numerator.is_zero() { continue }
    (top, bottom) = ("{coefficient.numerator.abs()}", "{coefficient.denominator}")
    text.add(if coefficient.numerator.negative { " - " } else { " + " })
    if top != "1" { text.add(top) }
    text.add(if power == 1 { "z" } else { "z^{power}" })
    if bottom != "1" { text.add("/{bottom}") }
  }

  text
}
