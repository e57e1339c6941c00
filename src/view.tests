// What the screen shows. The files view_*.tests have editing, exports and other fabrics.
import ./color { Color }
import ./design { Design }
import ./fabric { Swatch }
import ./fixtures { doll_design, flood, with_others }
import ./garment { Rivet }
import ./keyboard
import ./keys { left, right, shift_left, up }
import ./laser
import ./shape { Shape }
import ./tester { Tester }
import ./sample

// **The sidebar**

test "the scale shows the known shades, then the unknown ones, then what's over the limit" {
  var tester = Tester.new([])
  expect tester.press("").contains("█████████████████???!!!!!!")
}

test "the limit itself isn't over the limit on the scale" {
  var design = doll_design([])
  design.fabric.exposure_limit = 255
  var tester = Tester.of(design)
  expect tester.press("").contains("█████████████████?????????")
}

test "the sidebar has the size's peak, and each count by its own sign" {
  var tester = Tester.new([flood(:back_left, 255), flood(:back_left, 45), flood(:back_right, 171)])
  screen = tester.press("")
  expect screen.contains("Peak 300, limit 200")
  expect screen.contains("! Over limit: 96 cells") and screen.contains("? Unknown: 184 cells")
}

// Between two of these, a shade's red, green and blue are all its exposure.
fn gray_swatch(level: u8) -> Swatch {
  Swatch { exposure: level, color: Color { red: level, green: level, blue: level } }
}

test "the cursor's shade is that of what's exported, and is never a guess" (
  a: u8,
  b: u8,
  limit: u8,
) {
  var design = doll_design([flood(:front_left, a), flood(:front_left, b)])
  design.fabric.exposure_limit = limit
  design.fabric.swatches = [gray_swatch(20), gray_swatch(170)]
  var tester = Tester.of(design)
  level = min(Int(a) + b, limit)
  shade = if 20 <= level <= 170 { "#{level.hex(2).repeat(3)}" } else { "unknown" }
  expect tester.press("").contains("Shade {shade}")
}

test "the cursor reads out what's under it" {
  var tester = Tester.new([flood(:front_left, 80), flood(:front_right, 230)])
  screen = tester.press("")
  expect screen.contains("Exposure 80") and screen.contains("Shade #5f7fa8")
  expect tester.press(right.repeat(2)).contains("Off the cloth")

  over_limit = tester.press(shift_left)
  expect over_limit.contains("Exposure 230, held at 200") and over_limit.contains("Shade unknown")
  expect tester.press(left.repeat(2) + up.repeat(2)).contains("Rivet or label")
}

test "the cursor stays on the bed, and takes finer steps when it's zoomed in" {
  var tester = Tester.new([])
  expect tester.press(shift_left.repeat(3)).contains("At 0,30 mm")
  expect tester.press("zzzzz" + right).contains("At 1,30 mm")
  expect tester.press("ZZZZZ" + right.repeat(30)).contains("At 180,30 mm")
}

// **Sizes and their flags**

test "n and N go round the sizes" {
  var tester = Tester.new([])
  _ = tester.press("n")
  expect tester.state.jeans().name == "short"
  _ = tester.press("N")
  expect tester.state.jeans().name == "doll"
}

test "the shown size's tab is in view, however many there are" {
  var crowded = doll_design([])
  crowded.sizes = List.filled_by(60, n => garment.Garment { ..crowded.sizes[0], name: "size{n}" })
  var tester = Tester.of(crowded)
  expect tester.press("").lines()[0].contains("size30 ")
}

test "after an edit, another size's tab doesn't look safe until it has been surveyed" {
  var tester = Tester.new([flood(:back_left, 200)])
  expect tester.rest().lines()[0].trim_end() == " short   doll"
  expect tester.press("\ts").starts_with(" short … doll !")
  expect tester.rest().starts_with(" short ! doll !")
}

test "a spot over the limit in another size is flagged, and ! goes to it" {
  // The knee is 10 mm nearer to the hem in the short size, so only there do these two overlap.
  dot = Shape { ..flood(:back_left, 120), length: 10, width: 10, falloff: 50 }
  at_knee = Shape { ..dot, across: 2, down: 12 }
  var tester = Tester.new([at_knee, Shape { ..at_knee, landmark: :hem, down: -3 }])
  screen = tester.rest()
  expect screen.starts_with(" short ! doll") and screen.contains("Over limit: 0 cells")

  found = tester.press("!")
  expect found.contains("Over limit: 1 cell") and found.contains("Exposure 240, held at 200")
  expect tester.state.jeans().name == "short"
}

test "the sample design is within its fabric's limit and swatches, in every size" {
  var state = App.new(Design {
    ..sample.new_design(),
    laser: laser.Laser { ..sample.machine(), cell_mm: 10 },
  })

  state.go_to_peak()
  expect 100 < state.survey().peak <= 170
}

// **Fitting the screen**

test "the whole list of keys fits on a small terminal, and Esc closes it" {
  var tester = Tester.new([])
  screen = tester.press("?")
  expect keyboard.guide.all(((_, meaning)) => screen.contains(meaning))
  expect screen.contains("a       export a test strip")
  expect screen.contains("A capital does the opposite")
  expect not tester.press("\x1b").contains("A capital")
}

test "the help line fits in 80 columns, so the preview doesn't change its size" {
  var tester = Tester.new([])
  last_line = tester.press(each("", "c")).lines()[23]
  expect last_line.starts_with("? keys") and last_line.contains("q quit")
}

type Characters = Int where 0 <= it <= 50

test "a screen of any size can be drawn" (columns: Characters, rows: Characters) {
  var tester = Tester.of(doll_design([flood(:front_left, 80)]), (columns, rows))
  _ = tester.press(each("", "zzz", "v"))
}

// **Never out of date**

type Picks = List<u8> where it.size <= 30

// Presses the keys, and compares the preview and the surveys with ones that are made afresh.
fn expect_current_after(edit tester: Tester, keys: Str) {
  _ = tester.press(keys)
  tester.session.advance(survey_interval / 2)

  (current, choice) = (tester.state.design, tester.state.fabric_choice)
  expect tester.state.grid.value == current.expose(tester.state.jeans(), choice)
  for size, found in tester.state.surveys {
    expect found is none
      or found == current.survey(current.expose(current.sizes[size], choice), choice)
  }
}

fn expect_undo_leads_to(edit tester: Tester, opened: Design, steps: Size) {
  for _ in 0..steps { tester.state.undo() }
  expect tester.state.design == opened
}

test "after any keys, the preview and the surveys are current, and undo leads back" (picks: Picks) {
  opened = doll_design([flood(:back_left, 150)])
  var tester = Tester.of(opened, (40, 8))
  _ = tester.press("c")
  for pick in picks {
    events = tester.session.active_events()
    tester.session.send_event(events[pick % events.size])
    expect_current_after(edit tester, "")
  }

  expect_undo_leads_to(edit tester, opened, picks.size + 1)
}

test "after any keys on any fabric, the preview and the surveys are current, and undo leads back" (
  picks: Picks,
) {
  opened = with_others(doll_design([flood(:back_left, 115)]))
  var tester = Tester.of(opened, (40, 8))
  keys = ["g", "G", "k", "K", "=", "u", "U", "\t", "s", "c", "x", "n", "!", "ey", "n"]
  for pick in picks { expect_current_after(edit tester, keys[pick % keys.size]) }
  expect_undo_leads_to(edit tester, opened, picks.size)
}
