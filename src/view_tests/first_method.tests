// The example in README.md, key for key.
import system { FakeDisk }
import ../methods { written }
import ./editor { after, down, saved_tableau }

with Fs, Disk, FileInfo, FileControl = FakeDisk.new()

test "a first method is edited, solved, found stable and saved" {
  var editor = after(:classic, "")
  expect editor.shows("Order 4") and editor.shows("a21 = 1/2")
  editor.press("1/3\rn")
  expect editor.shows("Order 1") and editor.app.selected == 1
  expect editor.shows("✗ 2 Σ bi ci 1/2 4/9 ┃ │ cells: a21 a31 a32 a41 a42 a43 b2 b3 b4 ")
  editor.press(down.repeat(2) + "    =4")
  expect editor.shows("Impossible")
  editor.press("=3")
  expect editor.shows("Solved for order 3.") and editor.shows("│ 1/10? 3/10? 2/5? 1/5? ")
  editor.press("\t")
  expect editor.shows("0 < h ≤ 3.231 ")
  editor.press("\tsq")
  expect editor.session.has_quit()
  expect saved_tableau() == written(["1/3", "0 1/2", "0 0 1", "1/10 3/10 2/5 1/5"])
}
