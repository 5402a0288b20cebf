// The page that lists the order conditions.
import extra/term_ui as ui
import extra/tui { Run, Style }
import ./analysis { Analysis }
import ./conditions { Condition, Outcome, Verdict }
import ./explain
import ./tableau { Tableau }
import ./trees { Tree }

const muted = Style { dim: true }

// A narrower page leaves the tree out.
const columns_for_tree = 76

pub fn order_text(verdict: Verdict) -> Text {
  order = verdict.order
  awarded: Text = if order == 0 { "No order" } else { "Order {order}" }
  if verdict.is_undecided() {
    return "{awarded} (overflow: order {order + 1} is undecided)"
  }

  if order == conditions.max_order { "{awarded} (the highest checked)" } else { awarded }
}

pub table color_of(outcome: Outcome) -> tui.Color {
  :holds      => :green
  :differs(_) => :red
  :overflow   => :yellow
}

table mark_of(outcome: Outcome) -> Str {
  :holds      => "✓"
  :differs(_) => "✗"
  :overflow   => "!"
}

// Returns the position of the selected condition, which the list's own keys and the mouse change.
pub fn show(analysis: Analysis, selected: Size) -> Size {
  listed = analysis.verdict.conditions
  var now_selected = selected
  ui.with_size((columns, _) => ui.row(height: :fill, gap: 1, padding: (1, 0), () => {
    ui.column(width: :fill, () => {
      ui.label("  order  {"condition".pad_end(21)}required  actual", style: muted)
      now_selected = ui.list(
        "conditions",
        listed.size,
        selected,
        takes_focus: false,
        position => show_condition(analysis, listed[position]),
      )
    })

    if columns >= columns_for_tree { show_tree(listed[selected].tree) }
  }))

  now_selected
}

fn show_condition(analysis: Analysis, condition: Condition) {
  Condition { tree, required, outcome } = condition
  actual: Text = match outcome {
    :holds => "{required}"
    :differs(value) => "{value}"
    :overflow => "overflow, so not checked"
  }

  // A value that doesn't fit wraps, since part of a fraction would mislead.
  color = Style { color: color_of(outcome) }
  formula = explain.formula(tree).pad_end(21)
  ui.styled_text([
    Run { text: mark_of(outcome), style: color },
    Run { text: "   {tree.order()}    {formula}{"{required}".pad_end(10)}" },
    Run { text: actual, style: color },
  ])

  if outcome is not :holds {
    ui.row(() => {
      ui.label("cells: ", style: muted, align: :right, width: :fixed(16))
      ui.text(cells_text(analysis.tableau, tree), width: :fill)
    })
  }
}

// A row's cells are always side by side, so a long run of them is written as a range.
pub fn cells_text(tableau: Tableau, tree: Tree) -> Text {
  cells = explain.cells_involved(tree, tableau.stages())
  if cells.is_empty() {
    return "none, since this sum needs {tree.height() + 1} stages"
  }

  var parts = List<Text>()
  for row in cells.chunks_by(cell => cell.row) {
    names = row.map(cell => tableau.name_of(cell))
    parts.push(if names.size > 6 { "{names[0]}…{names[names.size - 1]}" } else { names.join(" ") })
  }

  parts.join(" ")
}

fn show_tree(tree: Tree) {
  ui.column(width: :fixed(8), () => {
    ui.label("tree", style: muted)
    for line in explain.picture(tree) { ui.label(line, style: Style { color: :cyan }) }
  })
}
