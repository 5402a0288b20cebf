// Runs the view with no terminal, for the tests in this folder.
import system { FakeDisk }
import extra/term_ui as ui
import extra/tui { Frame }
import ../analysis { Analysis }
import ../app { App }
import ../document
import ../methods { Method }
import ../saved
import ../tableau { Tableau }
import ../view

pub const up = "\x1b[A"
pub const down = "\x1b[B"
pub const right = "\x1b[C"
pub const left = "\x1b[D"
pub const delete = "\x1b[3~"
pub const escape = "\x1b"

with Fs, Disk, FileInfo, FileControl = FakeDisk.new()

pub fn saved_tableau() -> Tableau { saved.decode(Fs.files["method.json"]) }

// Writes the editor's file, as something else might.
pub fn write_file(tableau: Tableau) {
  Fs.files["method.json"] = saved.encode(Analysis.of(tableau)).into_bytes()
}

pub data Editor { app: App, session: ui.Session, frame: Frame }

pub fn open(tableau: Tableau, size: (Int, Int) = (80, 24), path: Path = "method.json") -> Editor {
  var editor = Editor {
    app: App.new(document.open(path, if_missing: tableau)),
    session: ui.Session.new(size),
    frame: Frame.new(size),
  }

  editor.press("")
  editor
}

// Opens a file that already has this table.
pub fn open_saved(tableau: Tableau) -> Editor {
  write_file(tableau)
  open(Method.classic.tableau())
}

pub fn after(method: Method, keys: Str) -> Editor {
  var editor = open(method.tableau())
  editor.press(keys)
  editor
}

pub fn Editor.press(edit self, keys: Str) {
  @session.send_keys(keys, uses_alt: false)
  @frame = @session.render((edit provider) => with ui.View = edit provider { view.show(edit @app) })
}

pub fn Editor.paste(edit self, text: Str) { @press("\x1b[200~{text}\x1b[201~") }

// Clicks the first place where the screen has this text.
pub fn Editor.click(edit self, text: Str) {
  for row, line in @lines() {
    column = column_of(line, text) else continue
    @press("\x1b[<0;{column + 1};{row + 1}M\x1b[<0;{column + 1};{row + 1}m")
    return
  }

  panic("{text} isn't on the screen")
}

// Wherever the screen has a run of spaces or a line break, `text` has one space.
pub fn Editor.shows(self, text: Str) -> Bool {
  @frame.text().words().list().join(" ").contains(text)
}

// Returns the names of the marked cells, in reading order.
pub fn Editor.marked(self) -> Text {
  cells = @app.marks.keys().sorted_by(cell => (cell.row, cell.column))
  cells.map(cell => @app.analysis.tableau.name_of(cell)).join(" ")
}

pub fn Editor.lines(self) -> List<Text> { @frame.text().lines().map(line => "{line}") }

// The open page has the rows from `top` to just before `bottom`. Its text has the columns from
// `start` to just before `end`, which leave out the plot or the tree beside it.
pub data PageArea { top: Size, bottom: Size, start: Size, end: Size }

// This goes by what the screen shows, so call it before opening a dialog or turning to a later
// part.
pub fn Editor.find_page(self) -> PageArea {
  lines = @lines()
  cursor_line = " {@app.analysis.tableau.name_of(@app.cursor)} = "
  titles = lines.find_where(line => line.starts_with("─ Conditions")) else panic("no titles")
  bottom = lines.find_last_where(line => line.starts_with(cursor_line)) else panic("no cursor")
  whole = PageArea { top: titles + 1, bottom, start: 0, end: @frame.columns }
  heading = lines[whole.top]
  match @app.page {
    :conditions => PageArea { ..whole, end: column_of(heading, "tree") else whole.end }
    :stability => PageArea { ..whole, start: column_of(heading, "y' = -y") else panic("no text") }
    :errors => whole
  }
}

fn column_of(line: Str, text: Str) -> Size? {
  (before, some(_)) = line.cut_text(text) else return none
  before.char_count()
}

// Returns the page's text, given all the lines of the screen.
pub fn PageArea.text_in(self, lines: [Text]) -> List<Text> {
  lines[@top..@bottom].map(
    line => line.pad_end(@end).char_list()[@start..@end].map(char => "{char}").join("")
  )
}

// Returns all that's below the titles of the pages.
pub fn Editor.page_lines(self) -> List<Text> { @lines()[@find_page().top..] }

// Returns the words of the list of conditions, without its heading and its scrollbar.
pub fn Editor.listed_words(self) -> List<Text> {
  rows = @find_page().text_in(@lines())[1..].join(" ")
  rows.replace("┃", " ").words().map(word => "{word}")
}
