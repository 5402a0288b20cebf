// What holds after any keys at all.
import sim
import system { FakeDisk }
import ../analysis { Analysis }
import ../methods { Method }
import ../saved
import ../tableau { Tableau }
import ./editor { delete, down, escape, open, right, saved_tableau, up }

with Fs, Disk, FileInfo, FileControl = FakeDisk.new()

table Keys    | typed: Str {
  go_up       | up
  go_down     | down
  go_right    | right
  half        | "1/2\r"
  negative    | "-3\r"
  huge        | "9223372036854775807\r"
  tiny        | "1/9223372036854775807\r"
  digit       | "7"
  enter       | "\r"
  cancel      | escape
  erase       | delete
  next_page   | "\t"
  next_failed | "n"
  read_on     | "j"
  read_back   | "k"
  zoom_out    | "o"
  add_stage   | "a"
  cut_stage   | "x"
  undo        | "u"
  redo        | "r"
  menu        | "m"
  save        | "s"
  mark        | " "
  solve       | "=2"
  switch      | "d"
}

// Returns the table, its order, the marks and the file after each step.
fn work_done(steps: [Keys], keeps_switching: Bool) -> List<(Tableau, Int, Text, List<u8>?)> {
  Fs.files.clear()
  var editor = open(Method.kutta.tableau())
  steps.map(step => {
    if keeps_switching and editor.app.mode is :browsing { editor.press("d") }
    editor.press(step.typed)
    shown = editor.app.analysis
    file: List<u8>? = Fs.files.get("method.json")
    (shown.tableau, shown.verdict.order, editor.marked(), file)
  })
}

// Leaves the editor in each of its modes, with or without changes, or with a save that has failed.
const last_keys = ["", "7", "m", "=", "q", "s", "qs", "\x03"]

// A panic in the view would fail this too, since a Session doesn't recover from one.
test "after any keys, on any screen, the results are those of the table" (
  steps: [Keys; 16],
  columns: u8,
  rows: u8,
) {
  set_time_limit(120s)
  var editor = open(Method.kutta.tableau(), (columns / 2, rows / 8))
  for step in steps {
    editor.press(step.typed)
    shown = editor.app.analysis
    expect shown == Analysis.of(shown.tableau)
    expect editor.app.marks.all(cell => cell.column < cell.row <= shown.tableau.stages())
    if not editor.app.document.is_new() and not editor.app.has_unsaved_changes() {
      expect Fs.files["method.json"] == saved.encode(shown)
    }
  }
}

test "any keys do the same work with switches between them" (steps: [Keys; 10]) {
  set_time_limit(120s)
  expect work_done(steps, keeps_switching: true) == work_done(steps, keeps_switching: false)
}

test "after any keys, Ctrl-C ends the program only if no work would be lost" (
  steps: [Keys; 4],
  is_file_taken: Bool,
  columns: u8,
  rows: u8,
) {
  set_time_limit(120s)
  var editor = open(Method.midpoint.tableau(), (columns / 2, rows / 8))
  if is_file_taken {
    Fs.files["method.json"] = copy `{"a": [[]], "b": ["5"]}`.bytes
  }

  editor.press(steps.map(step => step.typed).join("") + sim.one_of(last_keys))
  if editor.session.has_quit() { return }

  work = copy editor.app.analysis.tableau
  has_saved = not editor.app.document.is_new()
  is_safe = work == if has_saved { saved_tableau() } else { Method.midpoint.tableau() }
  for presses in 1..=3 {
    editor.press("\x03".repeat(presses))
    expect editor.session.has_quit() == is_safe
    if is_safe { return }
    expect editor.app.mode is :confirming_quit and editor.app.analysis.tableau == work
  }
}
