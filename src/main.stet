// butcher [FILE]
//
// Edits the Butcher tableau of a Runge-Kutta method on the terminal.
import cli
import file_changes
import io
import screen_io { ScreenIo }
import terminal
import extra/term_ui as ui
import ./app { App }
import ./document
import ./methods { Method }
import ./saved
import ./view

// Edits a Runge-Kutta method's coefficients, checks its order and plots its stability.
data Options {
  file: cli.File?,  // the method to open and save, which is method.json if none is given
}

Options is cli.Cli { file as "FILE" }

// The one way to write a file replaces all of it at once, so a failed save can't leave a part.
claim never uses files except [file_changes.snapshot, file_changes.Snapshot.replace_if_unchanged]

// And only a save does that.
claim never uses files except [file_changes.snapshot, document.Document.save]

// How long the program has to finish after a signal such as SIGTERM.
const time_to_stop = 5s

// Takes over the terminal, runs the view until it ends, and then puts the terminal back.
fn run_on_screen(edit app: App) -> ui.Ending {
  (ending, received) = terminal.full_screen(time_to_stop, screen => with ScreenIo = screen.io() {
    // No key uses Alt, so a key that quickly follows Esc is a key of its own.
    options = ui.Options { uses_alt: false }
    ui.run(edit app, options, (edit draft, edit provider) => with ui.View = edit provider {
      view.show(edit draft)
    })
  })

  // If a signal stopped the program, it exits by that signal once main has returned.
  if received is some(signal) { Signals.exit_with_signal(signal) }
  ending
}

fn main() -> u8 {
  options = cli.read<Options>("butcher") catch e { return cli.report(e) }
  path: Path = if options.file is some(file) { file.path() } else { "method.json" }
  opened = document.open(path, if_missing: Method.classic.tableau()) catch e {
    return match e {
      io.Error(problem) => io.report(1, "butcher: can't read {problem}")
      saved.Unreadable(problem) =>
        io.report(1, "butcher: {path.display()} isn't a method: {problem}")
    }
  }

  var app = App.new(opened)
  ending = run_on_screen(edit app) catch e {
    return io.report(1, "butcher: can't use the terminal: {e}")
  }

  match ending {
    :quit => 0
    :interrupted => 130  // as a shell reports Ctrl-C
  }
}
