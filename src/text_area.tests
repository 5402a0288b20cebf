fn behind_dialog(text: Str, width: Size) -> List<Text> {
  lines = TextArea { width, rows: 4, is_behind_dialog: true }.wrap_or_hide([Run { text }])
  lines.map(line => line.map(run => run.text).join("").trim_end())
}

test "behind a dialog, only the numbers that a line break parts are hidden" {
  expect behind_dialog("1/2 3/4 5/6\n\n7/8", 8) == ["1/2 3/4", "5/6", "", "7/8"]
  expect behind_dialog("1 + 123456789/123456789 + 2", 8) == ["1 + …", "…", "…", "+ 2"]
  expect behind_dialog("1 + 234z/56789 + 7", 9) == ["1 + …", "… + 7"]
  expect behind_dialog("1 + z - z^2 + 7", 9) == ["1 + z - …", "… + 7"]
}
