fn part_text(room: Size, wanted: Size) -> Text {
  lines = ["a", "b", "c", "d", "e"]
  part = part_of(lines, room, wanted)
  "{part.number}/{part.count} {part.lines.join("")}"
}

test "each part fills the room, but for the last" {
  expect [0, 1, 2].map(wanted => part_text(2, wanted)) == ["1/3 ab", "2/3 cd", "3/3 e"]
}

test "a part that's past the end means the last" {
  expect part_text(3, 2) == "2/2 de" and part_text(each(5, 6), 2) == "1/1 abcde"
}
