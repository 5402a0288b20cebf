// The Errors page.
import system { FakeDisk }
import ./editor { after }

with Fs, Disk, FileInfo, FileControl = FakeDisk.new()

test "the errors page shows each run, and an overflow as one" {
  expect after(:euler, "\t\t").shows("y' = -y 4.02e-02 1.92e-02 9.39e-03 4.65e-03 1.02")
  expect after(:euler, "\t\t9223372036854775807\r").shows("overflow overflow overflow -")
}

test "a click on its title opens the page" {
  var editor = after(:classic, "")
  editor.click("Errors")
  expect editor.app.page is :errors and editor.shows("y' = -y 5.80e-06 3.33e-07 2.00e-08 1.22e-09 ")
}
