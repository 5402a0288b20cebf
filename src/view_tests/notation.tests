// Switching between fractions and decimals.
import system { FakeDisk }
import ../methods { Method, written }
import ./editor { after, down, open, right, saved_tableau }

with Fs, Disk, FileInfo, FileControl = FakeDisk.new()

test "d switches the table to decimals and back, on any page" {
  var editor = after(:classic, "s" + "\t".repeat(each(3..6)))
  fractions = editor.frame.text()
  editor.press("d")
  expect editor.frame.text().lines()[1..7].map(line => line.trim_end()) == [
    "   0 │",
    " 0.5 │       0.5",
    " 0.5 │         0       0.5",
    "   1 │         0         0         1",
    " ────┼─────────────────────────────────────────",
    "     │ ~0.166667 ~0.333333 ~0.333333 ~0.166667",
  ]
  expect editor.shows("Order 4") and not editor.shows("unsaved")
  editor.press("u")
  expect editor.shows("nothing to undo") and editor.shows("│ ~0.166667")
  editor.press("d")
  expect editor.frame.text() == fractions
}

test "every page shows the d key beside the others" {
  (turns, keys) = each((0, "j/k select n next failure ─"), (1, "i/o zoom in/out f fit ─"), (2, "─"))
  (switch, key) = each(("", "d decimals"), ("d", "d fractions"))
  editor = after(:classic, "\t".repeat(turns) + switch)
  expect editor.shows("Conditions ─ Stability ─ Errors ─") and editor.shows("─ {key} {keys}")
  expect editor.shows("Space marks, = solves. Arrows move. Type a fraction to change it.")
  expect editor.shows("Tab page m methods a/x add/remove stage u/r undo/redo s save q quit")
}

test "d switches, and is offered, only while browsing" {
  editor = after(:classic, each("7", "m", "=", "7\rq") + each("", "d"))
  expect editor.app.notation is :fractions and not editor.shows("d decimals")
}

test "in decimals, the cursor's line, Enter and the file keep their fractions" {
  var editor = after(:classic, "dm" + down.repeat(Int(Method.dormand_prince)) + "\r")
  editor.press(down.repeat(3) + right.repeat(2))
  expect editor.shows("~0.888889 │ ~2.9526 ~-11.5958 ~9.82289 ~-0.290809 ")
  expect editor.shows("a53 = 64448/6561 ")
  editor.press("\r")
  expect editor.shows("a53 = 64448/6561 Enter accept")
  editor.press("\rs")
  expect editor.shows("Order 5") and saved_tableau() == Method.dormand_prince.tableau()
  first = copy Fs.files["method.json"]
  editor.press("ds")
  expect editor.shows("Saved the method") and Fs.files["method.json"] == first
}

test "a typed cell is shown as a decimal" {
  (typed, shown) = each(
    ("1/512", "~0.00195313"),
    ("-1/1024", "~-0.000976563"),
    ("2500000", "2.5e+06"),
    ("1/9223372036854775807", "~1.0842e-19"),
  )
  expect after(:classic, "d{typed}\r").shows(" {shown} │ {shown} ")
}

test "the conditions' values switch too, and stay under their headings" {
  var editor = after(:classic, "sd")
  expect editor.shows("✓ 3 Σ bi ci² ~0.333333 ~0.333333 ")
  expect editor.shows("✗ 5 Σ bi ci⁴ 0.2 ~0.208333 ")
  editor.press("j".repeat(16))
  expect editor.frame.text().contains("\n   order  condition            required     actual ")
  expect editor.frame.text().contains("\n ✗   5    Σ bi aij ajk akl cl  ~0.00833333  0 ")
  editor.press("d")
  expect editor.shows("Σ bi aij ajk akl cl 1/120 0 ")
}

test "a narrow page doesn't part a decimal from its ~ or its exponent" {
  var editor = open(written(["-1/30000"]), (each(16..60), 24))
  editor.press("d")
  expect editor.frame.text().count("~-3.33333e-05") == 2
}

test "marks, solving, undo and redo work across a switch" {
  var editor = after(:classic, "d1/3\r")
  expect editor.shows("Σ bi ci 0.5 ~0.444444 ")
  editor.press(down.repeat(2) + "    ")
  expect editor.shows("│ ~0.166667? ")
  editor.press("=4")
  expect editor.shows("One condition in the conflict is Σ bi ci³ = 1/4.")
  editor.press("=3")
  expect editor.shows("│ 0.1? 0.3? 0.4? 0.2? ")
  editor.press("udr")
  expect editor.shows("│ 1/10? 3/10? 2/5? 1/5? ")
}

test "in decimals, an overflow and the other pages read as before" {
  var editor = open(written(["0", "9000000000000000000 9000000000000000000", "0 0 1"]))
  turns = each(1, 2)
  editor.press("\t".repeat(turns))
  before = editor.page_lines()
  editor.press("d")
  expect editor.shows("overflow │ 9e+18 9e+18 ") and editor.page_lines() == before
  editor.press("\t".repeat(3 - turns))
  expect editor.shows("! 2 Σ bi ci 0.5 overflow, so not checked")
}
