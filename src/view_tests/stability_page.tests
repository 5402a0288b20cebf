// The Stability page: the stable ranges, R(z) and the plots.
import system { FakeDisk }
import ../fraction
import ../helpers { chebyshev, filled_tableau }
import ../methods { written }
import ../tableau { Cell }
import ./editor { Editor, after, open }

with Fs, Disk, FileInfo, FileControl = FakeDisk.new()

// Returns the text beside the plot, without its spaces, by pressing j until the last part.
fn Editor.read_stability(edit self) -> Text {
  page = @find_page()
  var text = ""
  loop {
    text.add(page.text_in(@lines()).filter(line => not line.contains("j/k for more")).join(""))
    before = @app.part
    @press("j")
    if @app.part == before { return text.replace(" ", "") }
  }
}

// Returns the real axis from just right of 0 to the edge of the plot.
fn Editor.positive_axis(self) -> Text {
  line = @page_lines().first_where(each => each.contains("┼")) else panic("there's no axis")
  (line.cut_text("┼").1 else panic("it has a ┼")).cut(' ').0
}

test "the stability page says which step sizes are stable, and follows an edit" {
  editor = after(:classic, "\t")
  expect editor.shows("0 < h ≤ 2.785") and editor.shows("R(z) = 1 + z + z^2/2 + z^3/6")
  gapped = after(:midpoint, "\t1/9\r")
  expect gapped.shows("0 < h ≤ 3 and for") and gapped.shows("6 ≤ h ≤ 9")
  expect after(:euler, "\t-2/3\r").shows("no step size h > 0")
  expect after(:euler, "\t-2/3\r").shows("R(z) = 1 - 2z/3")
  expect after(:euler, "\t0\r").shows("every step size h")
}

test "a long R(z) doesn't hide a stable range, and can be read to its end" {
  var editor = open(filled_tableau(13, (row, column) => "1/{1_000_003 + 10 * row + column}"))
  editor.press("\t")
  stability = copy editor.app.analysis.stability
  [range] = stability.ranges else panic("there should be one range")
  expect editor.shows("0 < h ≤ {range.to else 0.0}") and editor.shows("Part 1 of")

  terms = List.filled_by(12, above => {
    coefficient = stability.coefficients[above + 2]
    "+{coefficient.numerator}z^{above + 2}/{coefficient.denominator}".replace("+1z", "+z")
  })

  expect editor.read_stability().ends_with(terms.join(""))
  editor.press("k".repeat(editor.app.part))
  expect editor.shows("Part 1 of")
}

test "every stable range can be read, however many there are" {
  // With a last weight of 1.01 in place of 1, R(-h) is a little taller than Chebyshev's polynomial,
  // so it dips below -1 seven times.
  taller = chebyshev(14).with_cell(Cell { row: 14, column: 13 }, fraction.parse("1.01"))
  var editor = open(taller, (80, 16))
  editor.press("\t")
  ranges = copy editor.app.analysis.stability.ranges
  texts = ranges[1..].map(range => "andfor{range.from}≤h≤{range.to else 0.0}")
  expect ranges.size == 8 and editor.read_stability().contains(texts.join(""))
}

test "the plot zooms, and f fits it again" {
  fitted = after(:classic, "\t").frame.text()
  expect after(:classic, "\ti").frame.text() != fitted
  expect after(:classic, "\tio").frame.text() == fitted
  expect after(:classic, "\tooof").frame.text() == fitted
}

test "zooming in stops after 100 steps" {
  fitted = after(:classic, "\t").frame.text()
  var editor = after(:classic, "\t" + "i".repeat(105) + "o".repeat(99))
  expect editor.frame.text() != fitted
  editor.press("o")
  expect editor.frame.text() == fitted
}

test "the positive real axis is solid where it's stable" {
  var island = open(written(["1", "2 -1"]))
  island.press("\tooooo")
  expect island.positive_axis().starts_with("───━━━━─") and island.positive_axis().count("━") == 4
  expect island.shows("0 < h ≤ 1 ")

  backward = after(:euler, "\t-1\r")
  expect backward.positive_axis().char_list().all(mark => mark == '━')
  expect backward.shows("┼━━━") and backward.shows("no step size h > 0")
  expect after(:classic, "\t").positive_axis().char_list().all(mark => mark == '─')
}
