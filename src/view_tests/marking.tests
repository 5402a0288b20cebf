// Marking cells, and solving for them.
import system { FakeDisk }
import ../helpers { filled_tableau, with_marks }
import ../methods { Method }
import ../tableau { Cell }
import ./editor { Editor, after, down, escape, left, open, right, up }

with Fs, Disk, FileInfo, FileControl = FakeDisk.new()

// Opens a table whose marked cells end in ?, and marks them.
fn marking(text: Str) -> Editor {
  (tableau, marks) = with_marks(text)
  var editor = open(tableau)
  for row in 1..=tableau.stages() {
    for column in 0..row {
      // Enter twice accepts the value that's there, and moves on.
      editor.press(if marks.has(Cell { row, column }) { " " } else { "\r\r" })
    }
  }

  editor
}

fn Editor.has_table(self, text: Str) -> Bool { @app.analysis.tableau == with_marks(text).0 }

test "Space marks or unmarks a cell, and moves on" {
  var editor = after(:kutta, "  " + down + " ")
  expect editor.marked() == "a21 a31 b2" and editor.shows("b3 = 1/6")
  expect editor.shows("1/2 │ 1/2? 1 │ -1? 2 ─") and editor.shows("│ 1/6 2/3? 1/6 ─")
  editor.press("   " + up.repeat(2) + " ")
  expect editor.marked() == "a31 b2 b3" and editor.shows("a31 = -1")
}

test "a mark outlasts a new value, and isn't undone" {
  var editor = after(:kutta, " " + up + "1/3\r ")
  expect editor.shows("1/3?")
  editor.press("u")
  expect editor.shows("1/2?") and editor.marked() == "a21 a31"
  editor.press("u")
  expect editor.shows("nothing to undo") and editor.marked() == "a21 a31"
}

test "Esc while browsing, or loading a method, clears the marks" {
  expect after(:euler, " ").shows("Esc unmarks all")
  expect after(:kutta, "  " + escape).marked() == ""
  expect after(:kutta, "  m\ru").marked() == ""
  expect after(:euler, " m\r").marked() == ""
  expect after(:kutta, "  " + each("7", "m", "7\rq") + escape).marked() == "a21 a31"
}

test "a mark stays with its cell until that's removed, and isn't saved" {
  var editor = after(:classic, "s " + down + right.repeat(2) + "  " + right.repeat(2) + " ")
  expect editor.marked() == "a21 a43 b1 b4" and not editor.shows("unsaved")
  editor.press("a")
  expect editor.marked() == "a21 a43 b1 b4"
  editor.press("xx")
  expect editor.marked() == "a21 b1"
  editor.press("u")
  expect editor.shows("4 stages") and editor.marked() == "a21 b1"
  editor.press("s")
  expect after(:euler, "").shows("4 stages") and after(:euler, "").marked() == ""
}

test "a mark on a stage that's undone doesn't come back with it" {
  expect after(:euler, "a   ").marked() == "a21 b1 b2"
  expect after(:euler, "a   ur").marked() == "b1"
}

test "= asks for an order on any page, and takes only that or Esc" {
  var editor = after(:heun, "1/3\r" + up + " " + "\t".repeat(each(0..3)))
  expect editor.shows("Space marks, = solves")
  editor.press("=06xq \r" + down)
  expect editor.shows("from 1 to 5") and editor.has_table("1/3; 1/2 1/2")
  editor.press(escape)
  expect not editor.shows("from 1 to 5") and editor.marked() == "a21" and editor.app.selected == 0
  editor.press("=2")
  expect editor.shows("Solved for order 2.") and editor.has_table("1; 1/2 1/2")
}

test "with nothing marked, = says so" {
  expect after(:euler, "").shows("Space marks, = solves")
  editor = after(:euler, each("=", "=2"))
  expect editor.shows("Nothing is marked.") and editor.has_table("1")
}

test "a mistyped cell is mended, and one undo takes that back" {
  var editor = after(:dormand_prince, down.repeat(3) + right.repeat(2) + "64484/6561\r" + left)
  expect editor.shows("Order 1")
  editor.press(" =5")
  expect editor.app.analysis.tableau == Method.dormand_prince.tableau()
  expect editor.shows("8/9 │ 19372/6561 -25360/2187 64448/6561?") and editor.shows("Order 5")
  expect editor.shows("Solved for order 5.") and not editor.shows("kept")
  editor.press(each("=5", "=4"))
  expect editor.shows("The table has order 5 already.")
  editor.press("u")
  expect editor.shows("64484/6561?")
}

test "the new values are one change" {
  typed = "2/5; 3/5? 0?; 1? 0? 0?; 1/6? 1/3? 1/3? 1/6?"
  var editor = marking(typed)
  editor.press("=4")
  expect editor.has_table("2/5; -3/20 3/4; 19/44 -15/44 10/11; 11/72 25/72 25/72 11/72")
  editor.press("u")
  expect editor.has_table(typed)
  editor.press(up.repeat(3) + " =4")
  expect editor.shows("Solved for order 4. a21 kept its value, and other choices can give another")
}

test "the message says if the answer has a higher order than was asked for" {
  var editor = marking("1; 0? 1/2")
  editor.press("=1")
  expect editor.shows("Solved for order 1. It even has order 2.")
}

test "what's impossible leaves redo as it was" {
  var editor = after(:classic, "1/3\r" + down.repeat(2) + "    =4")
  expect editor.shows(
    "Impossible: no values of the marked cells give order 4 with these nodes. "
      + "One condition in the conflict is Σ bi ci³ = 1/4."
  )
  editor.press("=3u=4r")
  expect editor.has_table("1/3; 0 1/2; 0 0 1; 1/10 3/10 2/5 1/5")
  editor.press("u=2")
  expect editor.has_table("1/3; 0 1/2; 0 0 1; 1/6 1/3 2/9 5/18")
  expect editor.shows("b1 and b2 kept their values")
}

test "not found and overflow say so, and leave the table, undo and redo as they were" {
  (text, message) = each(
    (
      "0?; 1/2? 1/2?",
      "Not found: the conditions for order 2 conflict after a21 kept its value. "
        + "Other values there may work.",
    ),
    ("9000000000000000000; 1/2? 1/2?", "Overflow: the answer for order 2"),
  )
  var editor = marking(text)
  editor.press("7\ru=2")
  expect editor.shows(message) and editor.has_table(text)
  editor.press("u")
  expect editor.shows("nothing to undo")
  editor.press("r")
  expect editor.shows("b2 = 7")
}

test "a long list of kept cells ends in a count, and can be read whole on any page" {
  // Only the last two rows of a are marked, since their cells have the longest names.
  var editor = open(filled_tableau(13, (row, _) => if row == 13 { "1/13" } else { "0" }))
  editor.press(down.repeat(10) + " ".repeat(23) + "\t".repeat(each(0..3)) + "=1")
  expect editor.shows("The table has order 1 already.")
  editor.press("0\r" + left + " =1")
  names = List.filled_by(10, at => "a12,{at + 1}") + List.filled_by(10, at => "a13,{at + 1}")
  expect editor.shows(
    "Solved for order 1. {names.join(", ")} and 1 more kept their values, "
      + "and other choices can give another method."
  )
}
