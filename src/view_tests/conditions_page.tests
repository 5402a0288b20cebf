// The Conditions page: reading what fails, its cells, overflows and near misses.
import json
import sim { Sim }
import system { FakeDisk }
import ../conditions { Condition }
import ../explain
import ../fraction
import ../grid_view
import ../helpers { filled_tableau }
import ../methods { Method, written }
import ../notation { Notation }
import ./editor { Editor, PageArea, after, down, open, right }

with Fs, Disk, FileInfo, FileControl = FakeDisk.new()

fn Editor.underlined(self) -> List<Text> {
  runs = @frame.runs()[1..=grid_view.height(@app.analysis.tableau)].flat_map(line => line)
  runs.filter(run => run.style.underline).map(run => run.text)
}

// Reads the selected condition as a user would, by pressing j until the next one is selected.
// Returns what follows its required and actual values, with each range of cells written out.
fn Editor.read_cells(edit self, values: Str) -> List<Text> {
  (selected, tree) = (@app.selected, @app.selected_condition().tree)
  start = " {tree.order()} {explain.formula(tree)} {values} cells"
  var names = List<Text>()
  loop {
    listed = " {@listed_words().join(" ")}"
    (_, some(rest)) = listed.cut_text(start) else panic("{start} isn't in {listed}")
    words = rest.cut(':').1 else panic("the label has no end")
    var continues = false
    for word in words.words() {
      if ["✓", "✗", "!"].has(word) { break }
      continues = word == "↓"
      if not continues { names.append(written_out(word)) }
    }

    @press("j")
    if not continues { return names }
    expect @app.selected == selected
  }
}

// Turns "a40,1…a40,39" or "b2…b9" into the names that it stands for.
fn written_out(word: Str) -> List<Text> {
  (first, some(last)) = word.cut_text("…") else return [word]
  shared = first.find(',').map(comma => comma + 1) else if first.starts_with("b") { 1 } else { 2 }
  [low, high] = [first, last].filter_map(name => name[shared..].to_int()) else panic("no range")
  expect first[..shared] == last[..shared]
  List.filled_by(high - low + 1, offset => "{first[..shared]}{low + offset}")
}

// Returns the required and actual values that a condition's line should have.
fn expected_values(condition: Condition, notation: Notation) -> (Text, Text) {
  required = notation.write(condition.required)
  match condition.outcome {
    :holds => (required, required)
    :differs(value) => {
      actual = notation.write(value)
      is_near_miss = required.replace("~", "") == actual.replace("~", "")
      if is_near_miss { ("{condition.required}", "{value}") } else { (required, actual) }
    }
    :overflow => (required, "overflow, so not checked")
  }
}

fn read_every_failure(edit editor: Editor) {
  (tableau, verdict) = (editor.app.analysis.tableau, editor.app.analysis.verdict)
  for position, condition in verdict.conditions {
    expect editor.app.selected == position
    if condition.outcome is :holds {
      editor.press("j")
      continue
    }

    (required, actual) = expected_values(condition, editor.app.notation)
    expect editor.read_cells("{required} {actual}") == explain.cell_names(tableau, condition.tree)
  }
}

// Selects the condition with this formula, so that it's on the screen.
fn Editor.go_to(edit self, formula: Str) {
  while explain.formula(@app.selected_condition().tree) != formula { @press("j") }
}

fn classic_in_decimals(weights: Str) -> Editor {
  var editor = open(written(["1/2", "0 1/2", "0 0 1", weights]))
  editor.press("d")
  editor
}

// Returns what's drawn to the right of the list, with its heading.
fn Editor.tree_lines(self) -> List<Text> {
  page = @find_page()
  beside = PageArea { ..page, start: page.end, end: @frame.columns }
  beside.text_in(@lines()).map(line => "{line.trim()}").filter(line => not line.is_empty())
}

// Returns the selected condition's required and actual values, as the screen has them.
fn Editor.read_values(self) -> (Text, Text) {
  tree = @app.selected_condition().tree
  words = @listed_words()
  name = "{tree.order()} {explain.formula(tree)}".words().map(word => "{word}")
  for at in name.size..words.size - 1 {
    is_value = words[at][0] is '~' | '0'..='9'
    if is_value and words[at - name.size..at] == name { return (words[at], words[at + 1]) }
  }

  panic("{name} isn't in {words}")
}

test "a failed condition shows its required value, its actual value and its cells" {
  editor = after(:kutta, "n")
  lines = editor.frame.text().lines()
  at = lines.find_where(line => line.contains("✗")) else panic("nothing failed")
  expect lines[at].starts_with(" ✗   4    Σ bi ci aij cj       1/8       1/6 ")
  expect lines[at + 1].starts_with("          cells: a21 a31 a32 b3  ")
  expect editor.underlined() == ["1/2", "-1", "2", "1/6"]
  expect after(:euler, "").shows("cells: none, since this sum needs 2 stages")
}

test "every failed condition can be read in full, however long its value" {
  var editor = open(Method.dormand_prince.tableau(), (each(60, 80), 24))
  editor.press("1/10007\r" + each("", "d"))
  read_every_failure(edit editor)
}

test "every failed condition can be read in full, however near it is to holding" {
  var editor = after(:butcher, down.repeat(5) + right.repeat(5) + "0.0777778\rd")
  expect editor.shows("✗ 1 Σ bi 1 45000001/45000000 ")
  read_every_failure(edit editor)
}

test "every failed condition can be read in full, however many cells it has" {
  set_time_limit(120s)
  (stages, size) = each((40, (80, 24)), (14, (50, 14)))
  var editor = open(filled_tableau(stages, (_, _) => "1/40"), size)
  read_every_failure(edit editor)
}

test "a list of cells that's cut short is marked, and j and k go through its parts" {
  var editor = open(filled_tableau(40, (_, _) => "1/40"))
  expect editor.listed_words().last() == "↓"
  editor.press("j")
  expect editor.shows("cells 1/2: a21") and not editor.shows("b2…b40")
  editor.press("j")
  expect editor.shows("cells 2/2:") and editor.shows("b2…b40")
  editor.press("k")
  expect editor.shows("cells 1/2: a21") and editor.app.selected == 1
  editor.press("jn")
  expect editor.app.selected == 2 and editor.app.part == 0
}

test "an overflow is reported in the title and on its condition" {
  editor = open(written(["1/2", "-1 2", "4294967296 0 0", "1/6 2/3 1/6 0"]))
  expect editor.shows("Order 2 (overflow: order 3 is undecided)")
  expect editor.shows("! 3 Σ bi ci² 1/3 overflow, so not checked")
}

test "a sum that needs more stages is 0, however long the cells are" {
  var editor = open(written(["0.1234567891", each("0 1", "1 0")]))
  expect editor.shows("Order 1 ") and editor.shows("! 3 Σ bi ci² 1/3 overflow, so not checked")
  editor.go_to("Σ bi aij cj²")
  expect editor.shows("✗ 4 Σ bi aij cj² 1/12 0 ")
  editor.go_to("Σ bi ci² aij cj")
  expect editor.shows("✗ 5 Σ bi ci² aij cj 1/10 0 ")
}

test "a long cell overflows only the conditions that list it, on the screen and in the file" {
  a31 = each("0.1234567891", "0")
  var editor = open(written(["1/2", "{a31} 1", "0 0 1"]))
  editor.go_to("Σ bi aij cj²")
  expect editor.listed_words().join(" ").contains("✗ 4 Σ bi aij cj² 1/12 1/4 cells: a21 a32 b3")
  editor.go_to("Σ bi ci² aij cj")
  expect editor.shows("Σ bi ci² aij cj 1/10 overflow") == (a31 != "0")

  editor.press("s")
  in_file = json.parse(Fs.files["method.json"]).at("results").at("conditions").item(6)
  expect in_file.at("sum").text() == "Σ bi aij cj²" and in_file.at("actual").text() == "1/4"
}

test "a node that overflows doesn't overflow a sum that it isn't in" {
  editor = open(written(["0", "9000000000000000000 9000000000000000000", "0 0 1"]))
  expect editor.shows("✗ 3 Σ bi aij cj 1/6 0 ")
  expect editor.shows("overflow │") and editor.shows("! 2 Σ bi ci 1/2 overflow, so not checked")
  expect editor.shows("Order 1 (overflow: order 2 is undecided)")
}

test "n goes round the conditions that don't hold" {
  expect after(:classic, "n").app.selected == 8
  expect after(:classic, "n".repeat(10)).app.selected == 8
  expect after(:classic, "nkk").app.selected == 6
  expect after(:classic, "k" + down).app.selected == 0
  expect after(:classic, "j".repeat(20)).app.selected == 16
  expect after(:butcher, "n").shows("All 17 conditions hold.")
}

test "a click selects a condition, and shows its tree" {
  var editor = after(:classic, "")
  editor.click("Errors")
  editor.click("Conditions")
  editor.click("Σ bi aij cj ")
  expect explain.formula(editor.app.selected_condition().tree) == "Σ bi aij cj"
  expect editor.tree_lines() == ["tree", "●", "│", "j", "│", "i"]
}

test "the tree is left out below 76 columns" {
  expect open(Method.classic.tableau(), (76, 24)).tree_lines() == ["tree", "i"]
  expect open(Method.classic.tableau(), (75, 24)).tree_lines() == []
}

test "a long row of cells is written as a range" {
  lines = List.filled_by(8, row => "1 ".repeat(row + 1))
  expect open(written(lines)).shows("cells: b1…b8")
}

test "a condition that fails by less than six digits show still fails" {
  editor = after(:euler, "d1.0000001\r")
  expect editor.shows("No order") and editor.shows("✗ 1 Σ bi 1 10000001/10000000 ")
  expect after(:euler, "d0.9999996\r").shows("✗ 1 Σ bi 1 2499999/2500000 ")
  expect after(:euler, "d-1\r").shows("✗ 1 Σ bi 1 -1 ")

  longest = "9223372036854775806/9223372036854775807"
  expect after(:euler, "d{longest}\r").listed_words().has(longest)
}

test "a failed condition whose values round alike shows both as fractions" {
  var editor = classic_in_decimals("0.1666667 0.3333333 0.3333333 0.1666667")
  expect editor.shows("│ ~0.166667 ~0.333333 ~0.333333 ~0.166667 ")
  expect editor.shows("✓ 2 Σ bi ci 0.5 0.5 ")
  expect editor.frame.text()
    .contains("\n ✗   3    Σ bi ci²             1/3          6666667/20000000 ")
  expect editor.shows("✗ 4 Σ bi ci³ 1/4 10000001/40000000 ")
  editor.press("j".repeat(8))
  expect editor.shows("✗ 5 Σ bi ci⁴ 0.2 ~0.208333 ")
}

test "a difference in the sixth digit is enough to stay in decimals" {
  editor = classic_in_decimals("0.166667 0.333333 0.333333 0.166667")
  expect editor.shows("✗ 3 Σ bi ci² ~0.333333 ~0.333334 ")
  expect editor.shows("✗ 3 Σ bi aij cj 1/6 666667/4000000 ")
}

test "however near a miss is, its values read as different numbers" (method: Method, places: u8) {
  set_time_limit(120s)
  tableau = method.tableau()
  cell = tableau.nearest_cell(Sim.below(8), Sim.below(7))
  nudge = fraction.parse("{sim.one_of([-5, -1, 1, 4])}/{10.pow(4 + places % 11)}")
  var editor = open(tableau.with_cell(cell, tableau.at(cell).add(nudge)), (100, 30))
  editor.press("d")
  for condition in copy editor.app.analysis.verdict.conditions {
    (required, actual) = editor.read_values()
    if condition.outcome is :differs(_) {
      expect required.trim_prefix("~") != actual.trim_prefix("~")
    }

    if condition.outcome is not :overflow {
      expect (required, actual) == expected_values(condition, :decimals)
    }

    editor.press("j")
  }
}
