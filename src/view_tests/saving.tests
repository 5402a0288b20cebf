// Saving and quitting.
import system { FakeDisk }
import ../methods { Method, written }
import ./editor { after, escape, open, open_saved, saved_tableau, write_file }

with Fs, Disk, FileInfo, FileControl = FakeDisk.new()

test "s saves, and the title says whether there's anything to save" {
  var editor = after(:midpoint, "")
  expect editor.shows("new: method.json") and Fs.files.is_empty()
  editor.press("1/3\r")
  expect editor.shows("unsaved: method.json")
  editor.press("s")
  expect editor.shows("Saved the method") and not editor.shows("unsaved")
  expect saved_tableau() == written(["1/3", "0 1"])
  editor.press("u")
  expect editor.shows("unsaved: method.json")
  editor.press("s")
  expect saved_tableau() == Method.midpoint.tableau()
}

test "quitting asks first if there are unsaved changes" {
  key = each("q", "\x03")
  expect after(:midpoint, "1/3\ru" + key).session.has_quit()
  expect not after(:midpoint, "1/3\r" + key).session.has_quit()
  expect not after(:midpoint, "1/3\r{key}{escape}d").session.has_quit()
  expect after(:midpoint, "1/3\rm\x03").shows("Save your changes?")
  expect after(:midpoint, "1/3\r{key}d").session.has_quit() and Fs.files.is_empty()
  asked_twice = after(:midpoint, "1/3\r{key}\x03")
  expect not asked_twice.session.has_quit() and Fs.files.is_empty()
  expect asked_twice.frame.text() == after(:midpoint, "1/3\r{key}").frame.text()
  expect after(:midpoint, "1/3\r{key}s").session.has_quit()
  expect saved_tableau() == written(["1/3", "0 1"])
}

test "Ctrl-C drops a value that's still being typed, and keeps the changes before it" {
  var editor = open_saved(written(["1/2", "0 1"]))
  editor.press("1\r7\x03")
  expect editor.shows("Save your changes?")
  editor.press(escape)
  expect editor.app.mode is :browsing and editor.shows("b1 = 0 Space marks")
  expect editor.app.analysis.tableau == written(["1", "0 1"]) and editor.shows("unsaved")
}

test "a save that fails says so, keeps the old file and doesn't quit" {
  var editor = after(:midpoint, "s")
  Fs.free_bytes = 0
  editor.press("1/3\rqs")
  expect editor.shows("Not saved") and editor.shows("unsaved") and not editor.session.has_quit()
  expect saved_tableau() == Method.midpoint.tableau()
}

test "two editors of one file don't overwrite each other unasked" {
  var first = after(:midpoint, ""), second = after(:heun, "")
  first.press("s")
  second.press("s")
  expect second.shows("Something else has changed") and saved_tableau() == Method.midpoint.tableau()
  second.press(escape + "sy")
  expect second.shows("Saved the method") and saved_tableau() == Method.heun.tableau()
}

test "an overwrite that fails says so, and leaves the work unsaved" {
  var first = after(:midpoint, ""), second = after(:heun, "1/3\r")
  first.press("s")
  second.press("s")
  Fs.free_bytes = 0
  second.press("y")
  expect second.shows("Not saved") and second.shows("unsaved")
  expect saved_tableau() == Method.midpoint.tableau()
}

test "overwriting on the way to quitting saves, and doesn't quit" {
  var editor = open_saved(written(["1/2", "0 1"]))
  editor.press("1\r")
  write_file(Method.heun.tableau())
  editor.press("qs")
  expect editor.shows("Something else has changed method.json")
  editor.press("y")
  expect saved_tableau() == written(["1", "0 1"])
  expect editor.shows("Saved the method") and not editor.session.has_quit()
  editor.press("q")
  expect editor.session.has_quit()
}

test "saving asks first if the file has been removed" {
  var editor = open_saved(written(["1/2", "0 1"]))
  Fs.files.clear()
  editor.press("s")
  expect editor.shows("Something else has changed method.json") and Fs.files.is_empty()
  editor.press("y")
  expect saved_tableau() == written(["1/2", "0 1"])
}

test "a file in a missing folder opens as new, and can't be saved" {
  var editor = open(Method.classic.tableau(), path: "no/m.json")
  editor.press("s")
  expect editor.lines()[0].trim_end().ends_with(" new: no/m.json")
  expect editor.lines().any(line => line.starts_with(" Not saved")) and Fs.files.is_empty()
}
