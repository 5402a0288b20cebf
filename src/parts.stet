// Text that's too long for its page is shown in parts, which j and k go through.

// The lines to show now. They're part `number` of `count`, where the first is 1.
pub data Part<Line> { lines: [Line], number: Size, count: Size }

// Each part has up to `room` lines, and `wanted` counts from 0. There are fewer parts than there
// were if the terminal has grown, so one that's past the end means the last.
pub fn part_of<Line>(lines: [Line], room: Size, wanted: Size) -> Part<Line> {
  require not lines.is_empty(), room > 0

  count = lines.size.ceil_div(room)
  shown = min(wanted, count - 1)
  Part { lines: lines[shown * room..].first_items(room), number: shown + 1, count }
}
