// The page that lists the order conditions, and its keys.
import extra/term_ui as ui
import extra/tui { Run, Style }
import ./app { App }
import ./conditions { Condition, Outcome, Verdict }
import ./decimals
import ./explain
import ./notation { Notation }
import ./parts { Part, part_of }
import ./styles { muted }
import ./tableau { Tableau }
import ./text_area { TextArea }
import ./trees { Tree }

pub const key_help = " j/k select  n next failure "

// A narrower page leaves the tree out.
const columns_for_tree = 76
const tree_width = 8

// The longest formula is Σ bi aij ajk akl cl, and two spaces follow it.
const formula_width = 21

// The cells start at this column, after their label.
const cells_column = 16

// This ends each line of cells but the last, so that a list that's cut short never looks complete.
const continues = " ↓"

pub fn order_text(verdict: Verdict) -> Text {
  order = verdict.order
  awarded: Text = if order == 0 { "No order" } else { "Order {order}" }
  if verdict.is_undecided() {
    return "{awarded} (overflow: order {order + 1} is undecided)"
  }

  if order == conditions.max_order { "{awarded} (the highest checked)" } else { awarded }
}

pub table color_of(outcome: Outcome) -> tui.Color {
  :holds      => :green
  :differs(_) => :red
  :overflow   => :yellow
}

table mark_of(outcome: Outcome) -> Str {
  :holds      => "✓"
  :differs(_) => "✗"
  :overflow   => "!"
}

// The longest required decimal is ~0.00833333, and two spaces follow it.
table required_width(notation: Notation) -> Size {
  :fractions => 10
  :decimals  => 13
}

pub fn show(edit app: App) {
  ui.with_size((columns, rows) => ui.row(height: :fill, gap: 1, padding: (1, 0), () => {
    // This leaves out the padding, the list's scrollbar, and the tree with its gap.
    has_tree = columns >= columns_for_tree
    width = max(columns - 3 - if has_tree { tree_width + 1 } else { 0 }, 1)
    ui.column(width: :fill, () => {
      show_heading(app.notation)
      show_list(edit app, TextArea.new(app, width, rows: max(rows - 1, 0)))
    })

    if has_tree { show_tree(app.selected_condition().tree) }
  }))
}

fn show_heading(notation: Notation) {
  required = "required".pad_end(required_width(notation))
  ui.label("  order  {"condition".pad_end(formula_width)}{required}actual", style: muted)
}

fn show_list(edit app: App, area: TextArea) {
  var selected_parts = 1
  count = app.analysis.verdict.conditions.size
  chosen = ui.list("conditions", count, app.selected, takes_focus: false, position => {
    parts = show_condition(app, position, area)
    if position == app.selected { selected_parts = parts }
  })

  // The list has keys of its own, and takes the mouse.
  app.select(chosen)
  if app.mode is :browsing { page_keys(edit app, selected_parts) }
}

// j and k go through the parts of the selected condition's cells before they leave it.
fn page_keys(edit app: App, parts: Size) {
  if ui.is_pressed(:char('j')) and not app.turn_part(1, parts) { app.select(app.selected + 1) }
  if ui.is_pressed(:char('k')) and not app.turn_part(-1, parts) { app.select(app.selected - 1) }
  if ui.is_pressed(:char('n')) { app.select_next_failure() }
}

// Returns how many parts its cells are shown in. A part has the rows that its values leave.
fn show_condition(app: App, position: Size, area: TextArea) -> Size {
  condition = app.analysis.verdict.conditions[position]
  values = area.wrap_or_hide(value_runs(condition, app.notation))
  for line in values { ui.styled_text(line, width: :fixed(area.width)) }
  if condition.outcome is :holds { return 1 }

  lines = cell_lines(app.analysis.tableau, condition.tree, area.width - cells_column)
  wanted = if position == app.selected { app.part } else { 0 }
  part = part_of(lines, room: max(area.rows - values.size, 1), wanted)
  show_cells(part)
  part.count
}

// These are wrapped if they don't fit, since part of a fraction would mislead.
fn value_runs(condition: Condition, notation: Notation) -> List<Run> {
  Condition { tree, required, outcome } = condition

  // Decimals can't show a miss that's lost in their rounding.
  is_near_miss = outcome is :differs(missed) and decimals.round_alike(required, missed)
  used: Notation = if is_near_miss { :fractions } else { notation }
  actual = condition.actual().map(value => used.write(value)) else "overflow, so not checked"
  color = Style { color: color_of(outcome) }
  formula = explain.formula(tree).pad_end(formula_width)
  required_text = used.write(required).pad_end(required_width(notation))
  [
    Run { text: mark_of(outcome), style: color },
    Run { text: "   {tree.order()}    {formula}{required_text}" },
    Run { text: actual, style: color },
  ]
}

// Lines break only at spaces, so no cell's name is split into another's.
fn cell_lines(tableau: Tableau, tree: Tree, width: Int) -> List<Text> {
  var lines = List<Text>(), line = ""
  for word in cells_text(tableau, tree).words() {
    if not line.is_empty() and "{line} {word}{continues}".char_count() > width {
      lines.push(replace(edit line, "") + continues)
    }

    line.add(if line.is_empty() { "{word}" } else { " {word}" })
  }

  lines + [line]
}

fn show_cells(part: Part<Text>) {
  label: Text = if part.count == 1 { "cells: " } else { "cells {part.number}/{part.count}: " }
  ui.row(() => {
    ui.label(label, style: muted, align: :right, width: :fixed(cells_column))
    ui.column(width: :fill, () => {
      for line in part.lines { ui.label(line) }
    })
  })
}

// A row's cells are always side by side, so a long run of them is written as a range.
pub fn cells_text(tableau: Tableau, tree: Tree) -> Text {
  cells = explain.cells_involved(tree, tableau.stages())
  if cells.is_empty() {
    return "none, since this sum needs {tree.height() + 1} stages"
  }

  var parts = List<Text>()
  for row in cells.chunks_by(cell => cell.row) {
    names = row.map(cell => tableau.name_of(cell))
    parts.push(if names.size > 6 { "{names[0]}…{names[names.size - 1]}" } else { names.join(" ") })
  }

  parts.join(" ")
}

fn show_tree(tree: Tree) {
  ui.column(width: :fixed(tree_width), () => {
    ui.label("tree", style: muted)
    for line in explain.picture(tree) { ui.label(line, style: Style { color: :cyan }) }
  })
}
