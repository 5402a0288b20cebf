// These tests run the real main on a fake terminal. Time is simulated, so waiting takes no time.
import sockets { FakeSignals }
import system { FakeDisk, FakeEnv, FakeLog, FakeStdin, FakeStdout }
import tasks
import unix { FakeTerminal }

with Env = FakeEnv.new(),
  Fs, Disk, FileInfo, FileControl = FakeDisk.new(),
  Log = FakeLog.new(),
  Signals = FakeSignals.new(),
  Stdin = FakeStdin { input: [], stays_open: true },
  Stdout, Console = FakeStdout.new(),
  Terminal = FakeTerminal.new()

test "q quits, and the terminal is put back" {
  // If the q were lost, the program would rightly keep running.
  run_as_written()
  Stdin.after(2s, "q")
  expect main() == 0 and Terminal.mode is :normal
  expect Stdout.out.contains("1/6")
}

test "Ctrl-C isn't a success" {
  run_as_written()
  Stdin.after(1s, "\x03")
  expect main() == 130
}

test "Ctrl-C waits for an answer about unsaved work, however often it's pressed" {
  run_as_written()
  Fs.files["method.json"] = copy `{"a": [[], ["1/2"]], "b": ["0", "1"]}`.bytes
  Stdin.after(1s, "1\r\x03\x03\x03")
  Stdin.after(2s, "\x1bq\x03")
  Stdin.after(3s, "s")
  expect main() == 0 and Stdout.out.contains("Save your changes?")
  expect saved.decode(Fs.files["method.json"]) == methods.written(["1", "0 1"])

  Stdin.after(1s, "\x03")
  expect main() == 130
}

test "the terminal is put back after SIGTERM" {
  run_as_written()  // If the signal were lost, the program would rightly keep running.
  Signals.after(1s, :term)
  _ = main()
  expect Terminal.mode is :normal and Signals.exit_signal == :term
}

test "it says so if there's no terminal" {
  Terminal.attached = false
  expect main() == 1 and Log.lines.any(line => line.contains("can't use the terminal"))
}

test "a saved method is there at the next start" {
  run_as_written()
  Env.arguments = ["mine.json"]
  Stdin.after(1s, "17/19\rsq")
  expect main() == 0 and Fs.files.keys() == ["mine.json"]

  Stdout.out.clear()
  Stdin.after(1s, "q")
  expect main() == 0 and Stdout.out.contains("17/19")
}

test "it starts in fractions, even if it was saved and left in decimals" {
  run_as_written()
  Stdin.after(1s, "d")
  Stdin.after(2s, "sq")
  expect main() == 0 and Stdout.out.contains("~0.166667")

  Stdout.out.clear()
  Stdin.after(1s, "q")
  expect main() == 0 and Stdout.out.contains("1/6") and not Stdout.out.contains("0.166667")
}

test "a file that isn't a method is left alone" {
  run_as_written()
  Fs.files["method.json"] = copy "shopping list".bytes
  expect main() == 1 and Fs.files["method.json"] == "shopping list"
  expect Log.lines.any(line => line.contains("isn't a method"))
}

test "a folder is refused" {
  run_as_written()
  io.make_folders("f")
  Env.arguments = ["f"]
  expect main() == 1 and Log.lines == [`butcher: can't read "f": it's a folder`]
}

test "a file in a missing folder opens as the classic method" {
  run_as_written()
  Env.arguments = ["no/m.json"]
  Stdin.after(1s, "q")
  expect main() == 0 and Stdout.out.contains("Classic")
  expect Stdout.out.contains("new: no/m.json")
}

test "after overwriting someone else's change, q ends it with success" {
  run_as_written()
  Fs.files["method.json"] = copy `{"a": [[], ["1/2"]], "b": ["0", "1"]}`.bytes
  Stdin.after(1s, "1\r")
  Stdin.after(3s, "qs")
  Stdin.after(4s, "y")
  Stdin.after(5s, "q")
  (code, _) = tasks.all(
    () => main(),
    () => {
      _ = tasks.sleep(2s)
      io.save("method.json", `{"a": [[]], "b": ["1"]}`)
    },
  )

  expect code == 0 and Stdout.out.contains("overwrite")
  expect saved.decode(Fs.files["method.json"]) == methods.written(["1", "0 1"])
}
