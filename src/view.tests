// A Session runs the view with no terminal.
import ./methods { Method }

test "the screen shows the table and the keys" {
  var app = App.new(Method.classic.tableau()), session = ui.Session.new((80, 24))
  frame = session.render((edit provider) => with ui.View = edit provider { show(edit app) })
  expect frame.text().contains("1/6   1/3   1/3   1/6") and frame.text().contains("quit")
}
