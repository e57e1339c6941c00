// A Session runs the view with no terminal.
import ./sample

test "the scale shows the known shades, then the unknown ones, then what's over the limit" {
  var session = ui.Session.new((80, 24))
  frame = session.render((edit provider) => with ui.View = edit provider { show(sample.indigo()) })
  expect frame.text().contains("█████████████████???!!!!!!")
  expect frame.text().contains("! over the limit of 200")
}
