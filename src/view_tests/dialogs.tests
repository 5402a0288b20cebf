// No dialog leaves part of a number showing.
import sim { Sim }
import system { FakeDisk }
import ../app { Page }
import ../helpers { filled_tableau }
import ../methods { Method, written }
import ./editor { Editor, PageArea, after, down, escape, open }

with Fs, Disk, FileInfo, FileControl = FakeDisk.new()

fn Editor.has_full_width_dialog(self) -> Bool {
  @frame.text().lines().any(line => line.starts_with("╭") and line.ends_with("╮"))
}

// Returns the words of the table and the page that hold a number, each with its minus sign. The
// plots' labels and the counts of parts are left out, since they depend on the screen's size.
fn Editor.numbers_shown(self, page: PageArea) -> List<Text> {
  // A line that starts with a border is the dialog's own.
  screen = @lines().map(line => if line.starts_with("│") { Text() } else { line })
  var lines = screen[1..page.top] + page.text_in(screen)

  // The step sizes' labels are the only line beside the plot that's just numbers, and starts
  // with 0.
  if @app.page is :stability {
    lines.retain(line => not line.starts_with("0  ") and not line.contains("Part "))
  }

  // A short page can end just after the formula 2^p in the note on errors, which cuts no number.
  var text = lines.join(" ").replace("2^p.…", "2^p.").replace("2^p…", "2^p.")
  for border in "│─╭╮╰╯←→↑↓┃".chars { text = text.replace("{border}", " ") }
  signed = text.words().list().join(" ").replace(" - ", " -")
  words = signed.words().filter(word => word[0] is not 'a' | 'b' and not word.ends_with(":"))
  words.filter(word => word.bytes.any(byte => byte.is_digit())).map(word => "{word}")
}

test "a dialog doesn't cut a decimal into another number" {
  var editor = open(Method.dormand_prince.tableau(), (each(80, 100, 120), each(16, 24)))
  editor.press("d1/7\r")
  page = editor.find_page()
  whole = editor.numbers_shown(page)
  editor.press(each("m", "=", "q"))
  expect whole.has("~-0.273531")
  expect editor.numbers_shown(page).filter(number => not whole.has(number)) == []
}

test "a dialog doesn't cut a fraction into another number" {
  var editor = after(:classic, "m" + down.repeat(Int(Method.dormand_prince)) + "\rm")
  expect not editor.shows("784") and not editor.shows("8656") and editor.has_full_width_dialog()
  editor.press(escape)
  expect editor.shows(" -5103/18656 ") and editor.shows(" -2187/6784 ")

  Fs.files["method.json"] = copy "something else".bytes
  (keys, title) = each(("q", "Save your changes?"), (" =", "Solve for"), ("s", "Not saved"))
  editor.press(keys)
  expect editor.shows(title) and editor.has_full_width_dialog()
}

test "a dialog doesn't leave the end of a number that takes two lines" {
  weights = "-1234567890123456789/9223372036854775807 0 0 0 0"
  var editor = open(written(["1", "0 1", "0 0 1", "0 0 0 1", weights]))
  editor.press("\td")
  before = editor.frame.text()
  expect editor.shows("R(z) = 1 - 1234567890123456789z/ ") and editor.shows(" 9223372036854775807 ")
  editor.press("m")
  expect not editor.shows("9223372036854775807")
  editor.press(escape)
  expect editor.frame.text() == before
}

test "a short page that cuts the note on errors cuts no number" {
  var roomy = open(Method.euler.tableau(), (300, 50))
  var short = open(Method.euler.tableau(), (each(104, 105), 15))
  roomy.press("\t\t")
  short.press("\t\t")
  whole = roomy.numbers_shown(roomy.find_page())
  expect short.shows("about 2^p") and not short.shows("The last equation")
  expect short.numbers_shown(short.find_page()).filter(number => not whole.has(number)) == []
}

test "any number that shows beside any dialog is whole" (stages: u8, page: Page) {
  set_time_limit(120s)
  cells = ["0", "1", "-5103/18656", "0.1234567891", "-1234567890123456789/9223372036854775807"]
  tableau = filled_tableau(1 + stages % 4, (_, _) => sim.one_of(cells))
  (keys, dialog) = ("7\r" + sim.one_of(["", "d"]), sim.one_of(["m", "=", "q", "s"]))
  keys_to_page = keys + "\t".repeat(Int(page))

  // This screen is so large that it cuts and wraps no number.
  var roomy = open(tableau, (300, 50))
  roomy.press(keys_to_page)
  whole = roomy.numbers_shown(roomy.find_page())

  // The errors aren't wrapped, so on a narrow screen it's the edge that would cut them.
  narrowest = if page is :errors { 80 } else { 30 }
  var editor = open(tableau, (narrowest + Sim.below(60), 14 + Sim.below(20)))
  Fs.files["method.json"] = copy "something else".bytes
  editor.press(keys_to_page)
  area = editor.find_page()
  editor.press(dialog)
  expect editor.app.mode is not :browsing
  expect editor.numbers_shown(area).filter(number => not whole.has(number)) == []
}
