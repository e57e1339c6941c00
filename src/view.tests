// A Session runs the view with no terminal.
import ./design
import ./laser
import ./fixtures { doll_design, flood }
import ./sample
import ./shape { Shape }

const left = "\x1b[D"
const right = "\x1b[C"
const shift_left = "\x1b[1;2D"
const up = "\x1b[A"

type Tester { state: App, session: ui.Session }

fn Tester.new(shapes: [Shape], size: (Int, Int) = (80, 24)) -> Tester {
  Tester { state: App.new(doll_design(shapes)), session: ui.Session.new(size) }
}

// Returns the text on the screen after these keys.
fn Tester.press(edit self, keys: Str) -> Text {
  @session.send_keys(keys)
  @session.render((edit provider) => with ui.View = edit provider { show(edit @state) }).text()
}

// Lets the other sizes be surveyed.
fn Tester.rest(edit self) -> Text {
  for _ in @state.design.sizes {
    _ = @press("")
    @session.advance(survey_interval)
  }

  @press("")
}

test "the scale shows the known shades, then the unknown ones, then what's over the limit" {
  var tester = Tester.new([])
  expect tester.press("").contains("█████████████████???!!!!!!")
}

test "the cursor reads out what's under it" {
  var tester = Tester.new([flood(:front_left, 80), flood(:front_right, 230)])
  screen = tester.press("")
  expect screen.contains("Exposure 80") and screen.contains("Shade #5f7fa8")
  expect tester.press(right.repeat(2)).contains("Off the cloth")

  weak = tester.press(shift_left)
  expect weak.contains("Exposure 230, held at 200") and weak.contains("Shade unknown")
  expect tester.press(left.repeat(2) + up.repeat(2)).contains("Rivet or label")
}

test "the cursor stays on the bed, and takes finer steps when it's zoomed in" {
  var tester = Tester.new([])
  expect tester.press(shift_left.repeat(3)).contains("At 0,30 mm")
  expect tester.press("zzzzz" + right).contains("At 1,30 mm")
  expect tester.press("ZZZZZ" + right.repeat(30)).contains("At 180,30 mm")
}

test "a weak spot in another size is flagged, and ! goes to it" {
  // The knee is 10 mm nearer to the hem in the short size, so only there do these two overlap.
  at_knee = Shape { ..flood(:back_left, 120), across: 2, down: 12, length: 6, width: 6 }
  var tester = Tester.new([at_knee, Shape { ..at_knee, landmark: :hem, down: -3 }])
  screen = tester.rest()
  expect screen.starts_with(" short ! doll") and screen.contains("Over limit: 0")

  found = tester.press("!")
  expect found.contains("Over limit: 1") and found.contains("Exposure 240, held at 200")
  expect tester.state.jeans().name == "short"
}

test "n and N go round the sizes" {
  var tester = Tester.new([])
  _ = tester.press("n")
  expect tester.state.jeans().name == "short"
  _ = tester.press("N")
  expect tester.state.jeans().name == "doll"
}

test "the shown size's tab is in view, however many there are" {
  var crowded = doll_design([])
  crowded.sizes = List.filled_by(60, n => garment.Garment { ..crowded.sizes[0], name: "size{n}" })
  var tester = Tester { state: App.new(crowded), session: ui.Session.new((80, 24)) }
  expect tester.press("").lines()[0].contains("size30 ")
}

type Characters = Int where 0 <= it <= 50

test "a screen of any size can be drawn" (columns: Characters, rows: Characters) {
  var tester = Tester.new([flood(:front_left, 80)], (columns, rows))
  _ = tester.press(each("", "zzz", "v"))
}

test "the sample design is within its fabric's limit and swatches, in every size" {
  var state = App.new(design.Design {
    ..sample.wash(),
    laser: laser.Laser { ..sample.machine(), cell_mm: 10 },
  })

  state.go_to_peak()
  expect 100 < state.survey().peak <= 170
}
