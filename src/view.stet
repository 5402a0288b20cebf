// What the screen shows around the open page, and the keys that work on every page.
import extra/term_ui as ui
import extra/tui { Style }
import ./app { App, Page }
import ./conditions { max_order }
import ./conditions_view
import ./errors_view
import ./explain
import ./fraction
import ./grid_view
import ./methods { Method }
import ./solver_messages
import ./stability_view
import ./styles { muted }
import ./tableau { Cell }

// This runs again after every key, so it changes the state only inside a handler.
pub fn show(edit app: App) {
  ui.intercept_keys(event => intercept(edit app, event))
  ui.with_size((_, rows) => {
    title_line(app)
    grid(app, max_rows: max(rows * 2 / 5, 1))

    // These come before the page, so that the arrows move the cursor and not the page's list.
    if app.mode is :browsing { editing_keys(edit app) }
    page_titles(edit app)
    match app.page {
      :conditions => conditions_view.show(edit app)
      :stability => stability_view.show(edit app)
      :errors => errors_view.show(app.analysis.measurements)
    }

    bottom_lines(edit app)
  })

  match app.mode {
    :browsing | :typing => {}
    :choosing_method(highlighted) => method_dialog(edit app, highlighted)
    :choosing_order => order_dialog(edit app)
    :confirming_quit => quit_dialog(edit app)
    :confirming_overwrite => overwrite_dialog(edit app)
  }
}

// Sees each key before any widget or dialog does, and returns true to keep it from them.
fn intercept(edit app: App, event: tui.Event) -> Bool {
  if event is :key(_, _) { app.notice = none }

  // A Ctrl-C that's passed on ends the program, so none is while there are unsaved changes.
  asks = event is :key(:char('c'), :ctrl) and app.has_unsaved_changes()
  if asks { app.mode = :confirming_quit }
  asks
}

fn title_line(app: App) {
  tableau = app.analysis.tableau
  stages = tableau.stages().with_noun("stage", "stages")
  name: Text = if methods.recognize(tableau) is some(known) {
    "{known.title}, {stages}"
  } else {
    stages
  }

  ui.row(gap: 3, padding: (1, 0), () => {
    ui.label(conditions_view.order_text(app.analysis.verdict), style: Style { bold: true })
    ui.label(name, width: :fill)
    ui.label(file_status(app), style: muted, width: :at_most(26))
  })
}

fn file_status(app: App) -> Text {
  name = app.document.name()
  if app.has_unsaved_changes() { return "unsaved: {name}" }
  if app.document.is_new() { "new: {name}" } else { name }
}

// While the conditions are shown, the cells that the selected one involves are underlined.
fn grid(app: App, max_rows: Size) {
  (tableau, condition) = (app.analysis.tableau, app.selected_condition())
  var involved = Set<Cell>()
  if app.page is :conditions {
    involved.extend(explain.cells_involved(condition.tree, tableau.stages()))
  }

  color = conditions_view.color_of(condition.outcome)
  ui.canvas(
    height: :fixed(min(grid_view.height(tableau), max_rows)),
    (edit frame) => grid_view.draw(
      edit frame,
      tableau,
      app.notation,
      app.cursor,
      app.marks,
      involved,
      color,
    ),
  )
}

fn page_titles(edit app: App) {
  ui.row(() => {
    for page in Page.all {
      ui.label("─", style: muted)
      ui.row(() => {
        ui.label(" {page.title} ", style: Style { reverse: page == app.page })
        if ui.is_clicked() { app.open_page(page) }
      })
    }

    ui.canvas(height: :fixed(1), (edit frame) => {
      frame.put(0, 0, "─".repeat(frame.columns), muted)
      help = page_help(app.page)
      start = max(frame.columns - help.size - 1, 1)
      frame.put(start, 0, help, muted)

      // This mustn't show behind the dialog for quitting, where d discards the changes.
      switch = " d {app.notation.other().name} "
      if app.mode is :browsing and switch.size < start {
        frame.put(start - switch.size, 0, switch, muted)
      }
    })
  })
}

table page_help(page: Page) -> Str {
  :conditions => conditions_view.key_help
  :stability  => stability_view.key_help
  :errors     => ""
}

fn editing_keys(edit app: App) {
  if ui.is_pressed(:up) { app.move_cursor(-1, 0) }
  if ui.is_pressed(:down) { app.move_cursor(1, 0) }
  if ui.is_pressed(:left) { app.move_cursor(0, -1) }
  if ui.is_pressed(:right) { app.move_cursor(0, 1) }
  if ui.is_pressed(:enter) { app.start_typing("{app.analysis.tableau.at(app.cursor)}") }
  if ui.is_pressed(:delete) or ui.is_pressed(:backspace) { app.set_cell(fraction.zero) }
  for first in "0123456789+-.".chars {
    if ui.is_pressed(:char(first)) { app.start_typing("{first}") }
  }

  if ui.is_pressed(:char(' ')) { app.toggle_mark() }
  if ui.is_pressed(:escape) { app.clear_marks() }
  if ui.is_pressed(:char('=')) { app.mode = :choosing_order }
  if ui.is_pressed(:tab) { app.turn_page(1) }
  if ui.is_pressed(:tab, mods: :shift) { app.turn_page(-1) }
  if ui.is_pressed(:char('d')) { app.switch_notation() }
  if ui.is_pressed(:char('a')) { app.add_stage() }
  if ui.is_pressed(:char('x')) { app.remove_stage() }
  if ui.is_pressed(:char('u')) { app.undo() }
  if ui.is_pressed(:char('r')) { app.redo() }
  if ui.is_pressed(:char('m')) { app.mode = :choosing_method(0) }
  if ui.is_pressed(:char('s')) { _ = app.save() }
  if ui.is_pressed(:char('q')) {
    if app.has_unsaved_changes() { app.mode = :confirming_quit } else { ui.quit() }
  }
}

fn bottom_lines(edit app: App) {
  name = app.analysis.tableau.name_of(app.cursor)
  if app.mode is :typing {
    ui.row(() => {
      ui.label(" {name} = ", style: Style { bold: true })
      ui.autofocus("cell")
      if ui.text_input("cell", edit app.draft) { app.finish_typing() }
    })

    if ui.is_pressed(:escape) { app.mode = :browsing }
  } else {
    ui.styled_text(
      runs: [
        tui.Run {
          text: " {name} = {app.analysis.tableau.at(app.cursor)}",
          style: Style { bold: true },
        },
        tui.Run { text: "   {cell_help(app)}", style: muted },
      ],
      wraps: false,
    )
  }

  match app.notice {
    some(:news(text)) => ui.text(" {text}", style: Style { color: :green })
    some(:problem(text)) => ui.text(" {text}", style: Style { color: :red, bold: true })
    none => ui.label(key_help(app), style: muted)
  }
}

// The keys for marks come first, since a long value leaves little room.
fn cell_help(app: App) -> Str {
  if app.marks.is_empty() {
    return "Space marks, = solves. Arrows move. Type a fraction to change it."
  }

  "Space marks, = solves, Esc unmarks all. Arrows move."
}

fn key_help(app: App) -> Str {
  if app.mode is :typing { return " Enter accept  Esc cancel" }
  " Tab page  m methods  a/x add/remove stage  u/r undo/redo  s save  q quit"
}

// A number that's partly covered would read as another, so every dialog covers whole lines.
fn dialog(name: Str, title: Str, gap: Size, children: fn()) {
  ui.dialog(name, title, width: :fill, gap: gap, children)
}

fn method_dialog(edit app: App, highlighted: Size) {
  dialog("methods", "Start from a well-known method", gap: 0, () => {
    count = Method.all.size
    chosen = ui.list(
      "methods",
      count,
      highlighted,
      height: :fixed(count),
      position => ui.label(" {Method.all[position].title}"),
    )
    app.mode = :choosing_method(chosen)
    if ui.is_pressed(:enter, help: "load") {
      app.load(Method.all[chosen])
      app.mode = :browsing
    }

    if ui.is_pressed(:escape, help: "cancel") { app.mode = :browsing }
    ui.key_help()
  })
}

// This opens even with nothing marked, or the digit of a quick "=4" would start to replace a cell.
fn order_dialog(edit app: App) {
  dialog("order", "Solve for the marked cells", gap: 1, () => {
    if app.marks.is_empty() {
      ui.text(solver_messages.nothing_marked, style: Style { bold: true })
    }

    ui.text("Press the order that you want, from 1 to {max_order}.")
    for order in 1..=max_order {
      if ui.is_pressed(:char(Char(u8('0' + order)))) { app.solve(order) }
    }

    if ui.is_pressed(:escape, help: "cancel") { app.mode = :browsing }
    ui.key_help()
  })
}

fn quit_dialog(edit app: App) {
  dialog("quit", "Save your changes?", gap: 1, () => {
    ui.text("The table has changes that aren't in {app.document.name()}.")
    if ui.is_pressed(:char('s'), help: "save and quit") and app.save() { ui.quit() }
    if ui.is_pressed(:char('d'), help: "discard") { ui.quit() }
    if ui.is_pressed(:escape, help: "go back") { app.mode = :browsing }
    ui.key_help()
  })
}

fn overwrite_dialog(edit app: App) {
  dialog("overwrite", "Not saved", gap: 1, () => {
    ui.text("Something else has changed {app.document.name()} since it was opened or saved here.")
    if ui.is_pressed(:char('y'), help: "overwrite it") { _ = app.save(overwrites: true) }
    if ui.is_pressed(:escape, help: "go back") { app.mode = :browsing }
    ui.key_help()
  })
}
