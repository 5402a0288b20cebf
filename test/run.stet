// Types into the built program, PROGRAM, on a terminal of its own, and checks what it draws and
// saves.
import exec
import io
import json
import net
import settings
import tasks
import extra/tui

// Plays the program's output on `screen`, which is a terminal emulator, until that shows `text`.
fn wait_for(terminal: net.Conn, edit screen: tui.Pane, text: Str) {
  while not screen.frame(0).text().contains(text) {
    output = tasks.limit_waits(30s, () => terminal.next()) catch _ { none }
    _ = screen.push(output else panic("it didn't show {text}, but {screen.frame(0).text()}"))
  }
}

// Starts the program, and for each step types the keys and waits for the text. Then quits.
// A step that solves has two seconds.
fn play(steps: [(Str, Str)]) {
  program = settings.program("PROGRAM") else panic("PROGRAM isn't set")
  options = exec.Start {
    input: :terminal,
    output: :terminal,
    rows: 24,
    columns: 80,
    input_permit: exec.any_input(),
  }

  :started(child) = exec.start(program, options) else panic("it didn't start")
  terminal = Exec.stream(child, :input) else panic("it has no terminal")
  var screen = tui.Pane.new(80, 24, 0)
  for (keys, text) in steps {
    start = Clock.monotonic()
    terminal.add(keys.bytes)
    wait_for(terminal, edit screen, text)
    if keys.starts_with("=") and Clock.monotonic() - start > 2s { panic("{keys} took too long") }
  }

  terminal.add("q".bytes)

  // Read to the end, since it can't end while the terminal's buffer is full.
  while tasks.limit_waits(30s, () => terminal.next()) is not none {}
  if not exec.wait_for_end(child) is :exited(0) { panic("it didn't end cleanly") }
}

fn method_file(stages: Size, cell: fn(Size, Size) -> Text) -> Text {
  rows = List.filled_by(stages + 1, row => List.filled_by(row, column => cell(row, column)))
  "\{\"a\": {json.encode(rows[..stages])}, \"b\": {json.encode(rows[stages])}}"
}

// This has as many stages as the largest methods in use, and fills every cell with 16 digits.
fn large_method() -> Text {
  method_file(
    35,
    (row, column) => "0.{1_000_000_000_000_001 + 7919 * row * row + 104_729 * column}",
  )
}

fn main() {
  play([("", "Order 4"), ("\t", "h ≤ 2.785"), ("1/3\r", "Order 1"), ("s", "Saved the method")])
  saved = json.parse(io.read("method.json"))
  if saved.at("results").at("order").int() != 1 { panic("it saved the wrong order") }
  play([("", "a21 = 1/3")])

  io.save("method.json", method_file(13, (row, column) => "1/{1 + (row * row + column) % 7}"))
  play([
    ("", "13 stages"),
    (" ".repeat(91), "b13 ="),
    ("=5", "Not found"),
    ("=4", "Overflow"),
    ("=2", "Solved for order 2"),
    ("=5\x03\x03\x03", "Save your changes?"),
    ("\x1bs", "Saved the method"),
  ])

  io.save("method.json", large_method())
  play([
    ("", "35 stages"),
    ("\x1b[B", "a31 ="),
    ("1/7\r", "a32 ="),
    ("nn", "overflow"),
    ("d", "~0.142857"),
    ("d", "1/7"),
    ("\t", "stays bounded"),
    ("\t", "observed order"),
    ("s", "Saved the method"),
  ])
}
