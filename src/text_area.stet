// The room that a page has for its text. It knows whether a dialog may cover some of the lines, so
// that the pages don't have to.
import extra/tui { Run }
import ./app { App }

pub type TextArea { pub readonly width: Size, pub readonly rows: Size, is_behind_dialog: Bool }

pub fn TextArea.new(app: App, width: Size, rows: Size) -> TextArea {
  TextArea { width, rows, is_behind_dialog: app.has_dialog() }
}

// Wraps the text into lines. Behind a dialog, it also hides each number that a line break splits,
// which would read as a different one if just some of its lines showed.
pub fn TextArea.wrap_or_hide(self, runs: [Run]) -> List<List<Run>> {
  wrapped = tui.wrap(runs, @width)
  if @is_behind_dialog { hide_split_numbers(wrapped) } else { wrapped }
}

// Each piece of such a number becomes an ellipsis. All else stays on its own line.
fn hide_split_numbers(wrapped: [List<Run>]) -> List<List<Run>> {
  var lines = copy wrapped
  for below in 1..lines.size {
    last = wrapped[below - 1].size - 1
    if not is_unfinished(wrapped[below - 1][last].text) { continue }
    hide_last_word(edit lines[below - 1][last].text)
    hide_first_word(edit lines[below][0].text)
  }

  lines
}

// A minus sign belongs to the number after it.
fn is_unfinished(text: Str) -> Bool {
  text.ends_with("- ") or not (text.ends_with(" ") or text.ends_with("\n"))
}

fn hide_last_word(edit text: Text) {
  text.truncate(text.find_last(' ').map(space => space + 1) else 0)
  text.add("…")
}

fn hide_first_word(edit text: Text) { text = "…{text[text.find_or_end(' ')..]}" }
