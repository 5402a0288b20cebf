// The page that shows the measured errors.
import printf
import extra/term_ui as ui
import extra/tui { Run, Style }
import ./experiments { Measurement, end_time, step_counts, step_size }
import ./styles { muted }

const equation_width = 15
const column_width = 11

pub fn show(measurements: [Measurement]) {
  ui.column(height: :fill, padding: (1, 0), () => {
    sizes = step_counts.map(steps => "h = {step_size(steps)}".pad_start(column_width)).join("")
    ui.label("{"equation".pad_end(equation_width)}{sizes}  observed order", style: muted)
    for measurement in measurements { ui.styled_text(row_of(measurement), wraps: false) }
    ui.label("")
    ui.text(
      "The largest error from t = 0 to {end_time}, in floating point. With order p, halving h "
        + "divides it by about 2^p. The last equation is stable only if 25h is a stable step size.",
      style: muted,
    )
  })
}

fn row_of(measurement: Measurement) -> List<Run> {
  var runs: List<Run> = [Run { text: measurement.equation.formula.pad_end(equation_width) }]
  for error in measurement.errors {
    text: Text = if error is some(size) { printf.format_double(size, 'e', 2) } else { "overflow" }
    style = Style { color: if error is none { :yellow } else { :usual } }
    runs.push(Run { text: text.pad_start(column_width), style })
  }

  order: Text = if measurement.observed_order() is some(found) {
    found.round_to(2).to_fixed(2)
  } else {
    "-"
  }

  runs.push(Run { text: order.pad_start(16), style: Style { bold: true } })
  runs
}
