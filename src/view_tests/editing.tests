// Moving about, and editing the table.
import system { FakeDisk }
import extra/term_ui as ui
import ../helpers { filled_tableau }
import ../methods { Method, written }
import ./editor { after, delete, down, escape, left, open, open_saved, right, up }

with Fs, Disk, FileInfo, FileControl = FakeDisk.new()

test "the table is laid out as in a textbook" {
  expect after(:classic, "").frame.text().lines()[1..7].map(line => line.trim_end()) == [
    "   0 │",
    " 1/2 │ 1/2",
    " 1/2 │   0  1/2",
    "   1 │   0    0    1",
    " ────┼────────────────────",
    "     │ 1/6  1/3  1/3  1/6",
  ]
}

test "the cursor stays inside the triangle" {
  expect after(:classic, up + left + right).shows("a21 = 1/2")
  expect after(:classic, down.repeat(9) + right.repeat(9)).shows("b4 = 1/6")
  expect after(:classic, down.repeat(9) + right.repeat(9) + up).shows("a43 = 1")
}

test "a whole table can be typed in one go, and the nodes and the order follow" {
  editor = after(:kutta, "1\r.25\r1/4\r1/6\r1/6\r4/6\r")
  expect editor.app.analysis.tableau == Method.shu_osher.tableau()
  expect editor.shows("1/2 │ 1/4 1/4") and editor.shows("Order 3")
  expect after(:classic, "1/3\r").shows("Order 1")
}

test "Enter edits the value that's there, Delete zeroes it and Esc changes nothing" {
  expect after(:midpoint, "\r5\r").app.analysis.tableau == written(["1/25", "0 1"])
  expect after(:midpoint, delete).app.analysis.tableau == written(["0", "0 1"])
  expect after(:midpoint, "7" + escape).app.analysis.tableau == Method.midpoint.tableau()
}

test "text that's refused stays on the screen, to be corrected" {
  var editor = after(:midpoint, "1/0\r")
  expect editor.shows("a21 = 1/0") and editor.shows("A denominator can't be 0.")
  expect editor.app.analysis.tableau == Method.midpoint.tableau()
  editor.press("\x7f3\r")
  expect editor.app.analysis.tableau == written(["1/3", "0 1"]) and not editor.shows("denominator")
  expect after(:midpoint, "99999999999999999999\r").shows("Overflow")
  expect not after(:midpoint, "1q").session.has_quit()
}

test "a paste is taken only while a value is being typed" {
  var editor = open_saved(written(["1/2", "0 1"]))
  before = editor.frame.text()
  editor.paste("x1/3")
  expect editor.frame.text() == before
  editor.press("1")
  editor.paste("/3")
  editor.press("\r")
  expect editor.app.analysis.tableau == written(["1/3", "0 1"])
  expect editor.shows("✗ 2 Σ bi ci 1/2 1/3 ")
}

test "a node that overflows says so" {
  expect open(written(["0", "9223372036854775807 1", "1 0 0"])).shows("overflow │")
}

test "a table that doesn't fit scrolls to the cursor" {
  var editor = open(Method.dormand_prince.tableau(), (40, 12))
  expect editor.shows("↓") and editor.shows("→") and not editor.shows("11/84")
  editor.press(down.repeat(5) + right.repeat(5))
  expect editor.shows("↑") and editor.shows("←")
  expect ui.highlighted_text(editor.frame).contains("11/84")
}

test "the right edge doesn't cut a fraction into another number" {
  typed = "0.4 0.29697761 0.15875964 0.21810040 -3.05096516 3.83286476 "
    + "0.17476028 -0.55148066 1.20553560 0.17118478 "
  var editor = after(:classic, typed.replace(" ", "\r") + up.repeat(3))
  expect editor.frame.text().lines()[6].ends_with(" 3013839/2500000  …")
  editor.press(down.repeat(3) + right.repeat(3))
  expect editor.frame.text().lines()[6].ends_with(" 3013839/2500000  8559239/50000000")
}

test "the left edge doesn't cut a node down to 0" {
  var editor = open(filled_tableau(3, (_, _) => "0.1234567890123457"))
  editor.press(down)
  expect editor.frame.text().lines()[2].words().list()
    == ["…", "│", "1234567890123457/10000000000000000"]
}

test "stages are added and removed, down to one" {
  editor = after(:heun, "a1/4\r1/4\r1/6\r1/6\r2/3\r")
  expect editor.shows("Order 3 Shu-Osher, 3 stages")
  expect after(:heun, down + right + "x").shows("b1 = 1/2")
  expect after(:heun, "xx").shows("A method needs at least one stage.")
}

test "a well-known method is loaded from the menu" {
  expect after(:classic, "m" + down + "\r").shows("Order 2 Midpoint, 2 stages")
  expect after(:classic, "m" + down + escape).shows("Order 4 Classic Runge-Kutta, 4 stages")
}

test "every kind of change can be undone and redone" {
  keys = each("7\r", delete, "a", "x", "m\r")
  changed = after(:classic, keys).app.analysis.tableau
  expect changed != Method.classic.tableau()
  expect after(:classic, keys + "u").app.analysis.tableau == Method.classic.tableau()
  expect after(:classic, keys + "ur").app.analysis.tableau == changed
}

test "undo returns to the cell that changed, and skips what changed nothing" {
  expect after(:classic, "7\r0\r" + down + "u").shows("a21 = 1/2")
  expect after(:classic, "u").shows("nothing to undo")
  expect after(:classic, "7\ru8\rr").shows("nothing to redo")
}

test "Tab and Shift-Tab go round the pages" {
  expect after(:euler, "\t\t\t").app.page is :conditions
  expect after(:euler, "\x1b[Z").app.page is :errors
}
