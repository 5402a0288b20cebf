// Runs the view with no terminal, for the tests in this folder.
import system { FakeDisk }
import extra/term_ui as ui
import extra/tui { Frame }
import ../app { App }
import ../document
import ../methods { Method }
import ../saved
import ../tableau { Tableau }
import ../view

pub const up = "\x1b[A"
pub const down = "\x1b[B"
pub const right = "\x1b[C"
pub const left = "\x1b[D"
pub const delete = "\x1b[3~"
pub const escape = "\x1b"

with Fs, Disk, FileInfo, FileControl = FakeDisk.new()

pub data Editor { app: App, session: ui.Session, frame: Frame }

pub fn open(tableau: Tableau, size: (Int, Int) = (80, 24)) -> Editor {
  var editor = Editor {
    app: App.new(document.open("method.json", if_missing: tableau)),
    session: ui.Session.new(size),
    frame: Frame.new(size),
  }

  editor.press("")
  editor
}

pub fn after(method: Method, keys: Str) -> Editor {
  var editor = open(method.tableau())
  editor.press(keys)
  editor
}

pub fn Editor.press(edit self, keys: Str) {
  @session.send_keys(keys, uses_alt: false)
  @frame = @session.render((edit provider) => with ui.View = edit provider { view.show(edit @app) })
}

// Wherever the screen has a run of spaces or a line break, `text` has one space.
pub fn Editor.shows(self, text: Str) -> Bool {
  @frame.text().words().list().join(" ").contains(text)
}

// Returns the names of the marked cells, in reading order.
pub fn Editor.marked(self) -> Text {
  cells = @app.marks.keys().sorted_by(cell => (cell.row, cell.column))
  cells.map(cell => @app.analysis.tableau.name_of(cell)).join(" ")
}

pub fn saved_tableau() -> Tableau { saved.decode(Fs.files["method.json"]) }
