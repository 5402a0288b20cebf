// Saving and quitting.
import system { FakeDisk }
import ../methods { Method, written }
import ./editor { after, escape, saved_tableau }

with Fs, Disk, FileInfo, FileControl = FakeDisk.new()

test "s saves, and the title says whether there's anything to save" {
  var editor = after(:midpoint, "")
  expect editor.shows("new: method.json") and Fs.files.is_empty()
  editor.press("1/3\r")
  expect editor.shows("unsaved: method.json")
  editor.press("s")
  expect editor.shows("Saved the method") and not editor.shows("unsaved")
  expect saved_tableau() == written(["1/3", "0 1"])
  editor.press("u")
  expect editor.shows("unsaved: method.json")
  editor.press("s")
  expect saved_tableau() == Method.midpoint.tableau()
}

test "quitting asks first if there are unsaved changes" {
  key = each("q", "\x03")
  expect after(:midpoint, "1/3\ru" + key).session.has_quit()
  expect not after(:midpoint, "1/3\r" + key).session.has_quit()
  expect not after(:midpoint, "1/3\r{key}{escape}d").session.has_quit()
  expect after(:midpoint, "1/3\rm\x03").shows("Save your changes?")
  expect after(:midpoint, "1/3\r{key}d").session.has_quit() and Fs.files.is_empty()
  asked_twice = after(:midpoint, "1/3\r{key}\x03")
  expect not asked_twice.session.has_quit() and Fs.files.is_empty()
  expect asked_twice.frame.text() == after(:midpoint, "1/3\r{key}").frame.text()
  expect after(:midpoint, "1/3\r{key}s").session.has_quit()
  expect saved_tableau() == written(["1/3", "0 1"])
}

test "a save that fails says so, keeps the old file and doesn't quit" {
  var editor = after(:midpoint, "s")
  Fs.free_bytes = 0
  editor.press("1/3\rqs")
  expect editor.shows("Not saved") and editor.shows("unsaved") and not editor.session.has_quit()
  expect saved_tableau() == Method.midpoint.tableau()
}

test "two editors of one file don't overwrite each other unasked" {
  var first = after(:midpoint, ""), second = after(:heun, "")
  first.press("s")
  second.press("s")
  expect second.shows("Something else has changed") and saved_tableau() == Method.midpoint.tableau()
  second.press(escape + "sy")
  expect second.shows("Saved the method") and saved_tableau() == Method.heun.tableau()
}

test "an overwrite that fails says so, and leaves the work unsaved" {
  var first = after(:midpoint, ""), second = after(:heun, "1/3\r")
  first.press("s")
  second.press("s")
  Fs.free_bytes = 0
  second.press("y")
  expect second.shows("Not saved") and second.shows("unsaved")
  expect saved_tableau() == Method.midpoint.tableau()
}
