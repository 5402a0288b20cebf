import sim { Sim }
import system { FakeDisk }
import ./analysis { Analysis }
import ./helpers { filled_tableau, with_marks }
import ./methods { Method, written }
import ./saved
import ./tableau { Tableau }
import ./view_tests/editor {
  Editor, PageArea, after, delete, down, escape, left, open, right, saved_tableau, up,
}

with Fs, Disk, FileInfo, FileControl = FakeDisk.new()

test "the table is laid out as in a textbook" {
  expect after(:classic, "").frame.text().lines()[1..7].map(line => line.trim_end()) == [
    "   0 │",
    " 1/2 │ 1/2",
    " 1/2 │   0  1/2",
    "   1 │   0    0    1",
    " ────┼────────────────────",
    "     │ 1/6  1/3  1/3  1/6",
  ]
}

test "the cursor stays inside the triangle" {
  expect after(:classic, up + left + right).shows("a21 = 1/2")
  expect after(:classic, down.repeat(9) + right.repeat(9)).shows("b4 = 1/6")
  expect after(:classic, down.repeat(9) + right.repeat(9) + up).shows("a43 = 1")
}

test "a whole table can be typed in one go, and the nodes and the order follow" {
  editor = after(:kutta, "1\r.25\r1/4\r1/6\r1/6\r4/6\r")
  expect editor.app.analysis.tableau == Method.shu_osher.tableau()
  expect editor.shows("1/2 │ 1/4 1/4") and editor.shows("Order 3")
  expect after(:classic, "1/3\r").shows("Order 1")
}

test "Enter edits the value that's there, Delete zeroes it and Esc changes nothing" {
  expect after(:midpoint, "\r5\r").app.analysis.tableau == written(["1/25", "0 1"])
  expect after(:midpoint, delete).app.analysis.tableau == written(["0", "0 1"])
  expect after(:midpoint, "7" + escape).app.analysis.tableau == Method.midpoint.tableau()
}

test "text that's refused stays on the screen, to be corrected" {
  var editor = after(:midpoint, "1/0\r")
  expect editor.shows("a21 = 1/0") and editor.shows("A denominator can't be 0.")
  expect editor.app.analysis.tableau == Method.midpoint.tableau()
  editor.press("\x7f3\r")
  expect editor.app.analysis.tableau == written(["1/3", "0 1"]) and not editor.shows("denominator")
  expect after(:midpoint, "99999999999999999999\r").shows("Overflow")
  expect not after(:midpoint, "1q").session.has_quit()
}

test "a node that overflows says so" {
  expect open(written(["0", "9223372036854775807 1", "1 0 0"])).shows("overflow │")
}

test "a table that doesn't fit scrolls to the cursor" {
  var editor = open(Method.dormand_prince.tableau(), (40, 12))
  expect editor.shows("↓") and editor.shows("→") and not editor.shows("11/84")
  editor.press(down.repeat(5) + right.repeat(5))
  expect editor.shows("↑") and editor.shows("←")
  expect ui.highlighted_text(editor.frame).contains("11/84")
}

test "the right edge doesn't cut a fraction into another number" {
  typed = "0.4 0.29697761 0.15875964 0.21810040 -3.05096516 3.83286476 "
    + "0.17476028 -0.55148066 1.20553560 0.17118478 "
  var editor = after(:classic, typed.replace(" ", "\r") + up.repeat(3))
  expect editor.frame.text().lines()[6].ends_with(" 3013839/2500000  …")
  editor.press(down.repeat(3) + right.repeat(3))
  expect editor.frame.text().lines()[6].ends_with(" 3013839/2500000  8559239/50000000")
}

test "the left edge doesn't cut a node down to 0" {
  var editor = open(filled_tableau(3, (_, _) => "0.1234567890123457"))
  editor.press(down)
  expect editor.frame.text().lines()[2].words().list()
    == ["…", "│", "1234567890123457/10000000000000000"]
}

test "stages are added and removed, down to one" {
  editor = after(:heun, "a1/4\r1/4\r1/6\r1/6\r2/3\r")
  expect editor.shows("Order 3 Shu-Osher, 3 stages")
  expect after(:heun, down + right + "x").shows("b1 = 1/2")
  expect after(:heun, "xx").shows("A method needs at least one stage.")
}

test "a well-known method is loaded from the menu" {
  expect after(:classic, "m" + down + "\r").shows("Order 2 Midpoint, 2 stages")
  expect after(:classic, "m" + down + escape).shows("Order 4 Classic Runge-Kutta, 4 stages")
}

test "every kind of change can be undone and redone" {
  keys = each("7\r", delete, "a", "x", "m\r")
  changed = after(:classic, keys).app.analysis.tableau
  expect changed != Method.classic.tableau()
  expect after(:classic, keys + "u").app.analysis.tableau == Method.classic.tableau()
  expect after(:classic, keys + "ur").app.analysis.tableau == changed
}

test "undo returns to the cell that changed, and skips what changed nothing" {
  expect after(:classic, "7\r0\r" + down + "u").shows("a21 = 1/2")
  expect after(:classic, "u").shows("nothing to undo")
  expect after(:classic, "7\ru8\rr").shows("nothing to redo")
}

test "the errors page shows each run, and an overflow as one" {
  expect after(:euler, "\t\t").shows("y' = -y 4.02e-02 1.92e-02 9.39e-03 4.65e-03 1.02")
  expect after(:euler, "\t\t9223372036854775807\r").shows("overflow overflow overflow -")
}

test "Tab and Shift-Tab go round the pages" {
  expect after(:euler, "\t\t\t").app.page is :conditions
  expect after(:euler, "\x1b[Z").app.page is :errors
}

test "d switches the table to decimals and back, on any page" {
  var editor = after(:classic, "s" + "\t".repeat(each(3..6)))
  fractions = editor.frame.text()
  editor.press("d")
  expect editor.frame.text().lines()[1..7].map(line => line.trim_end()) == [
    "   0 │",
    " 0.5 │       0.5",
    " 0.5 │         0       0.5",
    "   1 │         0         0         1",
    " ────┼─────────────────────────────────────────",
    "     │ ~0.166667 ~0.333333 ~0.333333 ~0.166667",
  ]
  expect editor.shows("Order 4") and not editor.shows("unsaved")
  editor.press("u")
  expect editor.shows("nothing to undo") and editor.shows("│ ~0.166667")
  editor.press("d")
  expect editor.frame.text() == fractions
}

test "every page shows the d key beside the others" {
  (turns, keys) = each((0, "j/k select n next failure ─"), (1, "i/o zoom in/out f fit ─"), (2, "─"))
  (switch, key) = each(("", "d decimals"), ("d", "d fractions"))
  editor = after(:classic, "\t".repeat(turns) + switch)
  expect editor.shows("Conditions ─ Stability ─ Errors ─") and editor.shows("─ {key} {keys}")
  expect editor.shows("Space marks, = solves. Arrows move. Type a fraction to change it.")
  expect editor.shows("Tab page m methods a/x add/remove stage u/r undo/redo s save q quit")
}

test "d switches, and is offered, only while browsing" {
  editor = after(:classic, each("7", "m", "=", "7\rq") + each("", "d"))
  expect editor.app.notation is :fractions and not editor.shows("d decimals")
}

test "in decimals, the cursor's line, Enter and the file keep their fractions" {
  var editor = after(:classic, "dm" + down.repeat(Int(Method.dormand_prince)) + "\r")
  editor.press(down.repeat(3) + right.repeat(2))
  expect editor.shows("~0.888889 │ ~2.9526 ~-11.5958 ~9.82289 ~-0.290809 ")
  expect editor.shows("a53 = 64448/6561 ")
  editor.press("\r")
  expect editor.shows("a53 = 64448/6561 Enter accept")
  editor.press("\rs")
  expect editor.shows("Order 5") and saved_tableau() == Method.dormand_prince.tableau()
  first = copy Fs.files["method.json"]
  editor.press("ds")
  expect editor.shows("Saved the method") and Fs.files["method.json"] == first
}

test "a typed cell is shown as a decimal" {
  (typed, shown) = each(
    ("1/512", "~0.00195313"),
    ("-1/1024", "~-0.000976563"),
    ("2500000", "2.5e+06"),
    ("1/9223372036854775807", "~1.0842e-19"),
  )
  expect after(:classic, "d{typed}\r").shows(" {shown} │ {shown} ")
}

test "the conditions' values switch too, and stay under their headings" {
  var editor = after(:classic, "sd")
  expect editor.shows("✓ 3 Σ bi ci² ~0.333333 ~0.333333 ")
  expect editor.shows("✗ 5 Σ bi ci⁴ 0.2 ~0.208333 ")
  editor.press("j".repeat(16))
  expect editor.frame.text().contains("\n   order  condition            required     actual ")
  expect editor.frame.text().contains("\n ✗   5    Σ bi aij ajk akl cl  ~0.00833333  0 ")
  editor.press("d")
  expect editor.shows("Σ bi aij ajk akl cl 1/120 0 ")
}

test "a narrow page doesn't part a decimal from its ~ or its exponent" {
  var editor = open(written(["-1/30000"]), (each(16..60), 24))
  editor.press("d")
  expect editor.frame.text().count("~-3.33333e-05") == 2
}

test "marks, solving, undo and redo work across a switch" {
  var editor = after(:classic, "d1/3\r")
  expect editor.shows("Σ bi ci 0.5 ~0.444444 ")
  editor.press(down.repeat(2) + "    ")
  expect editor.shows("│ ~0.166667? ")
  editor.press("=4")
  expect editor.shows("One condition in the conflict is Σ bi ci³ = 1/4.")
  editor.press("=3")
  expect editor.shows("│ 0.1? 0.3? 0.4? 0.2? ")
  editor.press("udr")
  expect editor.shows("│ 1/10? 3/10? 2/5? 1/5? ")
}

test "in decimals, an overflow and the other pages read as before" {
  var editor = open(written(["0", "9000000000000000000 9000000000000000000", "0 0 1"]))
  turns = each(1, 2)
  editor.press("\t".repeat(turns))
  before = editor.page_lines()
  editor.press("d")
  expect editor.shows("overflow │ 9e+18 9e+18 ") and editor.page_lines() == before
  editor.press("\t".repeat(3 - turns))
  expect editor.shows("! 2 Σ bi ci 0.5 overflow, so not checked")
}

test "a dialog doesn't cut a decimal into another number" {
  var editor = open(Method.dormand_prince.tableau(), (each(80, 100, 120), each(16, 24)))
  editor.press("d1/7\r")
  page = editor.find_page()
  whole = editor.numbers_shown(page)
  editor.press(each("m", "=", "q"))
  expect whole.has("~-0.273531")
  expect editor.numbers_shown(page).filter(number => not whole.has(number)) == []
}

fn Editor.has_full_width_dialog(self) -> Bool {
  @frame.text().lines().any(line => line.starts_with("╭") and line.ends_with("╮"))
}

test "a dialog doesn't cut a fraction into another number" {
  var editor = after(:classic, "m" + down.repeat(Int(Method.dormand_prince)) + "\rm")
  expect not editor.shows("784") and not editor.shows("8656") and editor.has_full_width_dialog()
  editor.press(escape)
  expect editor.shows(" -5103/18656 ") and editor.shows(" -2187/6784 ")

  Fs.files["method.json"] = copy "something else".bytes
  (keys, title) = each(("q", "Save your changes?"), (" =", "Solve for"), ("s", "Not saved"))
  editor.press(keys)
  expect editor.shows(title) and editor.has_full_width_dialog()
}

test "a dialog doesn't leave the end of a number that takes two lines" {
  weights = "-1234567890123456789/9223372036854775807 0 0 0 0"
  var editor = open(written(["1", "0 1", "0 0 1", "0 0 0 1", weights]))
  editor.press("\td")
  before = editor.frame.text()
  expect editor.shows("R(z) = 1 - 1234567890123456789z/ ") and editor.shows(" 9223372036854775807 ")
  editor.press("m")
  expect not editor.shows("9223372036854775807")
  editor.press(escape)
  expect editor.frame.text() == before
}

// Returns the words of the table and the page that hold a number, each with its minus sign. The
// plots' labels and the counts of parts are left out, since they depend on the screen's size.
fn Editor.numbers_shown(self, page: PageArea) -> List<Text> {
  // A line that starts with a border is the dialog's own.
  screen = @lines().map(line => if line.starts_with("│") { Text() } else { line })
  var lines = screen[1..page.top] + page.text_in(screen)

  // The step sizes' labels are the only line beside the plot that's just numbers, and starts
  // with 0.
  if @app.page is :stability {
    lines.retain(line => not line.starts_with("0  ") and not line.contains("Part "))
  }

  // A short page can end just after the formula 2^p in the note on errors, which cuts no number.
  var text = lines.join(" ").replace("2^p.…", "2^p.").replace("2^p…", "2^p.")
  for border in "│─╭╮╰╯←→↑↓┃".chars { text = text.replace("{border}", " ") }
  signed = text.words().list().join(" ").replace(" - ", " -")
  words = signed.words().filter(word => word[0] is not 'a' | 'b' and not word.ends_with(":"))
  words.filter(word => word.bytes.any(byte => byte.is_digit())).map(word => "{word}")
}

test "a short page that cuts the note on errors cuts no number" {
  var roomy = open(Method.euler.tableau(), (300, 50))
  var short = open(Method.euler.tableau(), (each(104, 105), 15))
  roomy.press("\t\t")
  short.press("\t\t")
  whole = roomy.numbers_shown(roomy.find_page())
  expect short.shows("about 2^p") and not short.shows("The last equation")
  expect short.numbers_shown(short.find_page()).filter(number => not whole.has(number)) == []
}

test "any number that shows beside any dialog is whole" (stages: u8, page: Page) {
  set_time_limit(120s)
  cells = ["0", "1", "-5103/18656", "0.1234567891", "-1234567890123456789/9223372036854775807"]
  tableau = filled_tableau(1 + stages % 4, (_, _) => sim.one_of(cells))
  (keys, dialog) = ("7\r" + sim.one_of(["", "d"]), sim.one_of(["m", "=", "q", "s"]))
  keys_to_page = keys + "\t".repeat(Int(page))

  // This screen is so large that it cuts and wraps no number.
  var roomy = open(tableau, (300, 50))
  roomy.press(keys_to_page)
  whole = roomy.numbers_shown(roomy.find_page())

  // The errors aren't wrapped, so on a narrow screen it's the edge that would cut them.
  narrowest = if page is :errors { 80 } else { 30 }
  var editor = open(tableau, (narrowest + Sim.below(60), 14 + Sim.below(20)))
  Fs.files["method.json"] = copy "something else".bytes
  editor.press(keys_to_page)
  area = editor.find_page()
  editor.press(dialog)
  expect editor.app.mode is not :browsing
  expect editor.numbers_shown(area).filter(number => not whole.has(number)) == []
}

table Keys    | typed: Str {
  go_up       | up
  go_down     | down
  go_right    | right
  half        | "1/2\r"
  negative    | "-3\r"
  huge        | "9223372036854775807\r"
  tiny        | "1/9223372036854775807\r"
  digit       | "7"
  enter       | "\r"
  cancel      | escape
  erase       | delete
  next_page   | "\t"
  next_failed | "n"
  read_on     | "j"
  read_back   | "k"
  zoom_out    | "o"
  add_stage   | "a"
  cut_stage   | "x"
  undo        | "u"
  redo        | "r"
  menu        | "m"
  save        | "s"
  mark        | " "
  solve       | "=2"
  switch      | "d"
}

// A panic in the view would fail this too, since a Session doesn't recover from one.
test "after any keys, on any screen, the results are those of the table" (
  steps: [Keys; 16],
  columns: u8,
  rows: u8,
) {
  set_time_limit(120s)
  var editor = open(Method.kutta.tableau(), (columns / 2, rows / 8))
  for step in steps {
    editor.press(step.typed)
    shown = editor.app.analysis
    expect shown == Analysis.of(shown.tableau)
    expect editor.app.marks.all(cell => cell.column < cell.row <= shown.tableau.stages())
    if not editor.app.document.is_new() and not editor.app.has_unsaved_changes() {
      expect Fs.files["method.json"] == saved.encode(shown)
    }
  }
}

// Returns the table, its order, the marks and the file after each step.
fn work_done(steps: [Keys], keeps_switching: Bool) -> List<(Tableau, Int, Text, List<u8>?)> {
  Fs.files.clear()
  var editor = open(Method.kutta.tableau())
  steps.map(step => {
    if keeps_switching and editor.app.mode is :browsing { editor.press("d") }
    editor.press(step.typed)
    shown = editor.app.analysis
    file: List<u8>? = Fs.files.get("method.json")
    (shown.tableau, shown.verdict.order, editor.marked(), file)
  })
}

test "any keys do the same work with switches between them" (steps: [Keys; 10]) {
  set_time_limit(120s)
  expect work_done(steps, keeps_switching: true) == work_done(steps, keeps_switching: false)
}

// Leaves the editor in each of its modes, with or without changes, or with a save that has failed.
const last_keys = ["", "7", "m", "=", "q", "s", "qs", "\x03"]

test "after any keys, Ctrl-C ends the program only if no work would be lost" (
  steps: [Keys; 4],
  is_file_taken: Bool,
  columns: u8,
  rows: u8,
) {
  set_time_limit(120s)
  var editor = open(Method.midpoint.tableau(), (columns / 2, rows / 8))
  if is_file_taken {
    Fs.files["method.json"] = copy `{"a": [[]], "b": ["5"]}`.bytes
  }

  editor.press(steps.map(step => step.typed).join("") + sim.one_of(last_keys))
  if editor.session.has_quit() { return }

  work = copy editor.app.analysis.tableau
  has_saved = not editor.app.document.is_new()
  is_safe = work == if has_saved { saved_tableau() } else { Method.midpoint.tableau() }
  for presses in 1..=3 {
    editor.press("\x03".repeat(presses))
    expect editor.session.has_quit() == is_safe
    if is_safe { return }
    expect editor.app.mode is :confirming_quit and editor.app.analysis.tableau == work
  }
}
