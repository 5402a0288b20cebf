// Wraps a page's text, when a dialog may cover some of its lines.
import extra/tui { Run }

// A number that goes on to another line would read as a different one, if just some of its lines
// showed. So behind a dialog, each of its pieces is an ellipsis. All else stays on its own line.
pub fn wrap(runs: [Run], width: Size, is_behind_dialog: Bool) -> List<List<Run>> {
  wrapped = tui.wrap(runs, width)
  if not is_behind_dialog { return wrapped }

  var lines = copy wrapped
  for below in 1..lines.size {
    last = wrapped[below - 1].size - 1
    if not is_unfinished(wrapped[below - 1][last].text) { continue }
    hide_last_word(edit lines[below - 1][last].text)
    hide_first_word(edit lines[below][0].text)
  }

  lines
}

// A minus sign belongs to the number after it.
fn is_unfinished(text: Str) -> Bool {
  text.ends_with("- ") or not (text.ends_with(" ") or text.ends_with("\n"))
}

fn hide_last_word(edit text: Text) {
  text.truncate(text.find_last(' ').map(space => space + 1) else 0)
  text.add("…")
}

fn hide_first_word(edit text: Text) { text = "…{text[text.find_or_end(' ')..]}" }
