import sim { Sim }
import system { FakeDisk }
import ./analysis { Analysis }
import ./helpers { filled_tableau, with_marks }
import ./methods { Method, written }
import ./saved
import ./tableau { Tableau }
import ./view_tests/editor {
  Editor, PageArea, after, delete, down, escape, left, open, right, saved_tableau, up,
}

with Fs, Disk, FileInfo, FileControl = FakeDisk.new()

test "the table is laid out as in a textbook" {
  expect after(:classic, "").frame.text().lines()[1..7].map(line => line.trim_end()) == [
    "   0 │",
    " 1/2 │ 1/2",
    " 1/2 │   0  1/2",
    "   1 │   0    0    1",
    " ────┼────────────────────",
    "     │ 1/6  1/3  1/3  1/6",
  ]
}

test "the cursor stays inside the triangle" {
  expect after(:classic, up + left + right).shows("a21 = 1/2")
  expect after(:classic, down.repeat(9) + right.repeat(9)).shows("b4 = 1/6")
  expect after(:classic, down.repeat(9) + right.repeat(9) + up).shows("a43 = 1")
}

test "a whole table can be typed in one go, and the nodes and the order follow" {
  editor = after(:kutta, "1\r.25\r1/4\r1/6\r1/6\r4/6\r")
  expect editor.app.analysis.tableau == Method.shu_osher.tableau()
  expect editor.shows("1/2 │ 1/4 1/4") and editor.shows("Order 3")
  expect after(:classic, "1/3\r").shows("Order 1")
}

test "Enter edits the value that's there, Delete zeroes it and Esc changes nothing" {
  expect after(:midpoint, "\r5\r").app.analysis.tableau == written(["1/25", "0 1"])
  expect after(:midpoint, delete).app.analysis.tableau == written(["0", "0 1"])
  expect after(:midpoint, "7" + escape).app.analysis.tableau == Method.midpoint.tableau()
}

test "text that's refused stays on the screen, to be corrected" {
  var editor = after(:midpoint, "1/0\r")
  expect editor.shows("a21 = 1/0") and editor.shows("A denominator can't be 0.")
  expect editor.app.analysis.tableau == Method.midpoint.tableau()
  editor.press("\x7f3\r")
  expect editor.app.analysis.tableau == written(["1/3", "0 1"]) and not editor.shows("denominator")
  expect after(:midpoint, "99999999999999999999\r").shows("Overflow")
  expect not after(:midpoint, "1q").session.has_quit()
}

test "a node that overflows says so" {
  expect open(written(["0", "9223372036854775807 1", "1 0 0"])).shows("overflow │")
}

test "a table that doesn't fit scrolls to the cursor" {
  var editor = open(Method.dormand_prince.tableau(), (40, 12))
  expect editor.shows("↓") and editor.shows("→") and not editor.shows("11/84")
  editor.press(down.repeat(5) + right.repeat(5))
  expect editor.shows("↑") and editor.shows("←")
  expect ui.highlighted_text(editor.frame).contains("11/84")
}

test "the right edge doesn't cut a fraction into another number" {
  typed = "0.4 0.29697761 0.15875964 0.21810040 -3.05096516 3.83286476 "
    + "0.17476028 -0.55148066 1.20553560 0.17118478 "
  var editor = after(:classic, typed.replace(" ", "\r") + up.repeat(3))
  expect editor.frame.text().lines()[6].ends_with(" 3013839/2500000  …")
  editor.press(down.repeat(3) + right.repeat(3))
  expect editor.frame.text().lines()[6].ends_with(" 3013839/2500000  8559239/50000000")
}

test "the left edge doesn't cut a node down to 0" {
  var editor = open(filled_tableau(3, (_, _) => "0.1234567890123457"))
  editor.press(down)
  expect editor.frame.text().lines()[2].words().list()
    == ["…", "│", "1234567890123457/10000000000000000"]
}

test "stages are added and removed, down to one" {
  editor = after(:heun, "a1/4\r1/4\r1/6\r1/6\r2/3\r")
  expect editor.shows("Order 3 Shu-Osher, 3 stages")
  expect after(:heun, down + right + "x").shows("b1 = 1/2")
  expect after(:heun, "xx").shows("A method needs at least one stage.")
}

test "a well-known method is loaded from the menu" {
  expect after(:classic, "m" + down + "\r").shows("Order 2 Midpoint, 2 stages")
  expect after(:classic, "m" + down + escape).shows("Order 4 Classic Runge-Kutta, 4 stages")
}

test "every kind of change can be undone and redone" {
  keys = each("7\r", delete, "a", "x", "m\r")
  changed = after(:classic, keys).app.analysis.tableau
  expect changed != Method.classic.tableau()
  expect after(:classic, keys + "u").app.analysis.tableau == Method.classic.tableau()
  expect after(:classic, keys + "ur").app.analysis.tableau == changed
}

test "undo returns to the cell that changed, and skips what changed nothing" {
  expect after(:classic, "7\r0\r" + down + "u").shows("a21 = 1/2")
  expect after(:classic, "u").shows("nothing to undo")
  expect after(:classic, "7\ru8\rr").shows("nothing to redo")
}

test "the errors page shows each run, and an overflow as one" {
  expect after(:euler, "\t\t").shows("y' = -y 4.02e-02 1.92e-02 9.39e-03 4.65e-03 1.02")
  expect after(:euler, "\t\t9223372036854775807\r").shows("overflow overflow overflow -")
}

test "Tab and Shift-Tab go round the pages" {
  expect after(:euler, "\t\t\t").app.page is :conditions
  expect after(:euler, "\x1b[Z").app.page is :errors
}

table Keys    | typed: Str {
  go_up       | up
  go_down     | down
  go_right    | right
  half        | "1/2\r"
  negative    | "-3\r"
  huge        | "9223372036854775807\r"
  tiny        | "1/9223372036854775807\r"
  digit       | "7"
  enter       | "\r"
  cancel      | escape
  erase       | delete
  next_page   | "\t"
  next_failed | "n"
  read_on     | "j"
  read_back   | "k"
  zoom_out    | "o"
  add_stage   | "a"
  cut_stage   | "x"
  undo        | "u"
  redo        | "r"
  menu        | "m"
  save        | "s"
  mark        | " "
  solve       | "=2"
  switch      | "d"
}

// A panic in the view would fail this too, since a Session doesn't recover from one.
test "after any keys, on any screen, the results are those of the table" (
  steps: [Keys; 16],
  columns: u8,
  rows: u8,
) {
  set_time_limit(120s)
  var editor = open(Method.kutta.tableau(), (columns / 2, rows / 8))
  for step in steps {
    editor.press(step.typed)
    shown = editor.app.analysis
    expect shown == Analysis.of(shown.tableau)
    expect editor.app.marks.all(cell => cell.column < cell.row <= shown.tableau.stages())
    if not editor.app.document.is_new() and not editor.app.has_unsaved_changes() {
      expect Fs.files["method.json"] == saved.encode(shown)
    }
  }
}

// Returns the table, its order, the marks and the file after each step.
fn work_done(steps: [Keys], keeps_switching: Bool) -> List<(Tableau, Int, Text, List<u8>?)> {
  Fs.files.clear()
  var editor = open(Method.kutta.tableau())
  steps.map(step => {
    if keeps_switching and editor.app.mode is :browsing { editor.press("d") }
    editor.press(step.typed)
    shown = editor.app.analysis
    file: List<u8>? = Fs.files.get("method.json")
    (shown.tableau, shown.verdict.order, editor.marked(), file)
  })
}

test "any keys do the same work with switches between them" (steps: [Keys; 10]) {
  set_time_limit(120s)
  expect work_done(steps, keeps_switching: true) == work_done(steps, keeps_switching: false)
}

// Leaves the editor in each of its modes, with or without changes, or with a save that has failed.
const last_keys = ["", "7", "m", "=", "q", "s", "qs", "\x03"]

test "after any keys, Ctrl-C ends the program only if no work would be lost" (
  steps: [Keys; 4],
  is_file_taken: Bool,
  columns: u8,
  rows: u8,
) {
  set_time_limit(120s)
  var editor = open(Method.midpoint.tableau(), (columns / 2, rows / 8))
  if is_file_taken {
    Fs.files["method.json"] = copy `{"a": [[]], "b": ["5"]}`.bytes
  }

  editor.press(steps.map(step => step.typed).join("") + sim.one_of(last_keys))
  if editor.session.has_quit() { return }

  work = copy editor.app.analysis.tableau
  has_saved = not editor.app.document.is_new()
  is_safe = work == if has_saved { saved_tableau() } else { Method.midpoint.tableau() }
  for presses in 1..=3 {
    editor.press("\x03".repeat(presses))
    expect editor.session.has_quit() == is_safe
    if is_safe { return }
    expect editor.app.mode is :confirming_quit and editor.app.analysis.tableau == work
  }
}
