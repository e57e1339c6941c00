// A Session runs the view with no terminal.
import ./color { Color }
import ./design { Design }
import ./fabric { Swatch }
import ./garment { Rivet }
import ./keys { left, right, shift_left, up }
import ./laser
import ./fixtures { doll_design, flood, with_others }
import ./sample
import ./shape { Shape }
import ./tester { Tester, dialog_words, sidebar_of, table_column }

test "the scale shows the known shades, then the unknown ones, then what's over the limit" {
  var tester = Tester.new([])
  expect tester.press("").contains("█████████████████???!!!!!!")
}

test "the limit itself isn't over the limit on the scale" {
  var wash = doll_design([])
  wash.fabric.exposure_limit = 255
  var tester = Tester.of(wash)
  expect tester.press("").contains("█████████████████?????????")
}

test "the sidebar has the size's peak, and each count by its own sign" {
  var tester = Tester.new([flood(:back_left, 255), flood(:back_left, 45), flood(:back_right, 171)])
  screen = tester.press("")
  expect screen.contains("Peak 300, limit 200")
  expect screen.contains("! Over limit: 96 cells") and screen.contains("? Unknown: 184 cells")
}

test "the cursor's shade is that of what's exported, and is never a guess" (
  a: u8,
  b: u8,
  limit: u8,
) {
  var wash = doll_design([flood(:front_left, a), flood(:front_left, b)])
  wash.fabric.exposure_limit = limit
  wash.fabric.swatches = [gray_swatch(20), gray_swatch(170)]
  var tester = Tester.of(wash)
  level = min(Int(a) + b, limit)
  shade = if 20 <= level <= 170 { "#{level.hex(2).repeat(3)}" } else { "unknown" }
  expect tester.press("").contains("Shade {shade}")
}

// Between two of these, a shade's red, green and blue are all its exposure.
fn gray_swatch(level: u8) -> Swatch {
  Swatch { exposure: level, color: Color { red: level, green: level, blue: level } }
}

test "after an edit, another size's tab doesn't look safe until it has been surveyed" {
  var tester = Tester.new([flood(:back_left, 200)])
  expect tester.rest().lines()[0].trim_end() == " short   doll"
  expect tester.press("\ts").starts_with(" short … doll !")
  expect tester.rest().starts_with(" short ! doll !")
}

test "the cursor reads out what's under it" {
  var tester = Tester.new([flood(:front_left, 80), flood(:front_right, 230)])
  screen = tester.press("")
  expect screen.contains("Exposure 80") and screen.contains("Shade #5f7fa8")
  expect tester.press(right.repeat(2)).contains("Off the cloth")

  weak = tester.press(shift_left)
  expect weak.contains("Exposure 230, held at 200") and weak.contains("Shade unknown")
  expect tester.press(left.repeat(2) + up.repeat(2)).contains("Rivet or label")
}

test "the cursor stays on the bed, and takes finer steps when it's zoomed in" {
  var tester = Tester.new([])
  expect tester.press(shift_left.repeat(3)).contains("At 0,30 mm")
  expect tester.press("zzzzz" + right).contains("At 1,30 mm")
  expect tester.press("ZZZZZ" + right.repeat(30)).contains("At 180,30 mm")
}

test "a weak spot in another size is flagged, and ! goes to it" {
  // The knee is 10 mm nearer to the hem in the short size, so only there do these two overlap.
  dot = Shape { ..flood(:back_left, 120), length: 10, width: 10, falloff: 50 }
  at_knee = Shape { ..dot, across: 2, down: 12 }
  var tester = Tester.new([at_knee, Shape { ..at_knee, landmark: :hem, down: -3 }])
  screen = tester.rest()
  expect screen.starts_with(" short ! doll") and screen.contains("Over limit: 0 cells")

  found = tester.press("!")
  expect found.contains("Over limit: 1 cell") and found.contains("Exposure 240, held at 200")
  expect tester.state.jeans().name == "short"
}

test "n and N go round the sizes" {
  var tester = Tester.new([])
  _ = tester.press("n")
  expect tester.state.jeans().name == "short"
  _ = tester.press("N")
  expect tester.state.jeans().name == "doll"
}

test "the shown size's tab is in view, however many there are" {
  var crowded = doll_design([])
  crowded.sizes = List.filled_by(60, n => garment.Garment { ..crowded.sizes[0], name: "size{n}" })
  var tester = Tester.of(crowded)
  expect tester.press("").lines()[0].contains("size30 ")
}

test "the whole list of keys fits on a small terminal, and Esc closes it" {
  var tester = Tester.new([])
  screen = tester.press("?")
  expect keyboard.guide.all(((_, meaning)) => screen.contains(meaning))
  expect screen.contains("a       export a test strip")
  expect screen.contains("A capital does the opposite")
  expect not tester.press("\x1b").contains("A capital")
}

test "the help line fits in 80 columns, so the preview doesn't change its size" {
  var tester = Tester.new([])
  last_line = tester.press(each("", "c")).lines()[23]
  expect last_line.starts_with("? keys") and last_line.contains("q quit")
}

type Choices = List<u8> where it.size <= 30

// Presses the keys, and compares the preview and the surveys with ones that are made afresh.
fn expect_current_after(edit tester: Tester, keys: Str) {
  _ = tester.press(keys)
  tester.session.advance(survey_interval / 2)

  (current, denim) = (tester.state.design, tester.state.denim)
  expect tester.state.grid.value == current.expose(tester.state.jeans(), denim)
  for size, found in tester.state.surveys {
    expect found is none
      or found == current.survey(current.expose(current.sizes[size], denim), denim)
  }
}

fn expect_undo_leads_to(edit tester: Tester, opened: Design, steps: Size) {
  for _ in 0..steps { tester.state.undo() }
  expect tester.state.design == opened
}

test "after any keys, the preview and the surveys are current, and undo leads back" (
  choices: Choices,
) {
  opened = doll_design([flood(:back_left, 150)])
  var tester = Tester.of(opened, (40, 8))
  _ = tester.press("c")
  for choice in choices {
    events = tester.session.active_events()
    tester.session.send_event(events[choice % events.size])
    expect_current_after(edit tester, "")
  }

  expect_undo_leads_to(edit tester, opened, choices.size + 1)
}

type Characters = Int where 0 <= it <= 50

test "a screen of any size can be drawn" (columns: Characters, rows: Characters) {
  var tester = Tester.of(doll_design([flood(:front_left, 80)]), (columns, rows))
  _ = tester.press(each("", "zzz", "v"))
}

test "the sample design is within its fabric's limit and swatches, in every size" {
  var state =
    App.new(Design { ..sample.wash(), laser: laser.Laser { ..sample.machine(), cell_mm: 10 } })

  state.go_to_peak()
  expect 100 < state.survey().peak <= 170
}

test "g and G go round the fabrics, from the master" {
  var tester = Tester.of(with_others(doll_design([])))
  master = sample.indigo().name
  expect ["", "g", "g", "g", "g", "G", "G", "G", "G"].map(key => sidebar_of(tester.press(key))[0])
    == [master, "raw", "stretch", "black", master, "black", "stretch", "raw", master]
}

test "with no other fabrics, g and G say so" {
  var tester = Tester.new([])
  expect tester.press(each("g", "G")).contains("This design has no other fabrics.")
}

test "the sidebar is of the fabric shown, and fits with a held shape" {
  var tester = Tester.of(with_others(sample.wash()))
  expect not tester.press("\t").contains("Depth")
  lines = sidebar_of(tester.press("g"))
  expect lines[..7] == [
    "raw",
    "██████████████████████!!!!",
    "Marking time 1 min 29 s",
    "Peak 187, limit 220",
    "! Over limit: 0 cells",
    "? Unmatched: 0 cells",
    "Depth 100%",
  ]
  expect lines[9..11] == ["Exposure 158", "█ Shade #7089ab"]
  expect lines.has("s S  strength  100") and lines.has("d copy  m mirror  x remove")
}

test "a fabric that's over its own limit flags every tab, and its export waits for h" {
  var tester = Tester.of(with_others(sample.wash()))
  expect not tester.rest().lines()[0].contains("!")
  expect tester.press("gg").contains("Peak 85, limit 70")
  expect tester.rest().lines()[0] == " W28 ! W30 ! W32 ! W34 ! W36 !"

  question = tester.press("ey")
  expect question.contains("Export every size on stretch? h: yes and hold at the limit, Esc: no")
  expect dialog_words(question).contains("Those cells will be held at 70.")
  expect table_column(question, 1) == ["210", "234", "256", "254", "282"]
  expect table_column(question, 0) == ["0", "0", "0", "0", "0"]
  expect not question.contains("Sent.") and tester.press("h").contains("Sent.")
}

test "unmatched cells are counted in the question, which takes y" {
  var tester = Tester.of(with_others(sample.wash()))
  screen = tester.press("\tG")
  expect screen.contains("Exposure 160") and screen.contains("Shade #66666a")
  expect screen.contains("? Unmatched: 5,282 cells")

  question = tester.press("e")
  expect question.contains("Export every size on black? y: yes, Esc: no")
  expect dialog_words(question).starts_with("Size Marking time Held at limit Unmatched W28")
  expect table_column(question, 0) == ["4,480", "4,834", "5,282", "5,528", "5,944"]
  expect table_column(question, 1) == ["0", "0", "0", "0", "0"]
  expect tester.press("y").contains("Sent.")
}

test "a cell whose shade on the master is unknown is unmatched" {
  var wash = with_others(sample.wash())
  wash.fabric.swatches.retain(swatch => swatch.exposure != 170)
  var tester = Tester.of(wash)
  expect tester.press("g").contains("Peak 183, limit 220")
  expect table_column(tester.press("e"), 0) == ["26", "32", "38", "36", "38"]
}

test "the master's limit gives no warning on another fabric" {
  var wash = with_others(sample.wash())
  wash.fabric.exposure_limit = 110
  var tester = Tester.of(wash)
  expect tester.press("e").contains("Export every size? h:") and tester.press("h").contains("Sent.")
  expect tester.press("g").contains("Peak 170, limit 220")
  expect tester.rest().lines()[0].trim_end() == " W28   W30   W32   W34   W36"
  expect tester.press("ey").contains("Sent.")
}

// Returns the middle row of the doll's preview, with each run of one character shown once.
fn preview_row(screen: Text) -> Text {
  var row = screen.lines()[13].char_list()
  row.truncate(53)
  row.dedup()
  row.map(c => "{c}").join("").trim()
}

test "both previews have the shown fabric's levels and warnings" {
  // The last has no known shade on the master. On raw and stretch it's over the limit as well.
  shapes = [
    flood(:front_right, 40),
    flood(:front_left, 100),
    flood(:back_left, 116),
    flood(:back_right, 171),
  ]
  var tester = Tester.of(with_others(doll_design(shapes)))
  expect ["v", "g", "g", "g"].map(key => preview_row(tester.press(key)))
    == ["-* % ?", "=% # !", "-@ ! !", "=? ? ?"]
  expect ["v", "G", "G"].map(key => preview_row(tester.press(key))) == ["▀?▀?▀?▀", "▀!▀!▀", "▀!▀"]
}

test "! goes to the highest match, which needn't be the highest total" {
  var wash = with_others(doll_design([flood(:front_left, 170), flood(:back_left, 100)]))
  wash.fabric.swatches[4].color = wash.fabric.swatches[1].color
  var tester = Tester.of(wash)
  expect tester.press("!").contains("Exposure 170")
  expect tester.press("g!").contains("Exposure 158")
}

test "a shape is edited on any fabric, in the master's numbers" {
  var tester = Tester.of(with_others(doll_design([flood(:front_left, 95)])))
  expect tester.press("g\ts").contains("Exposure 158") and tester.held().strength == 100
  expect sidebar_of(tester.press("gu"))[0] == "stretch" and tester.held().strength == 95
}

test "k and K step the shown fabric's depth by 5, and stop at the ends" {
  var wash = with_others(doll_design([flood(:front_left, 100)]))
  wash.other_fabrics[1].depth = 88
  var tester = Tester.of(wash)
  expect tester.press("ggk").contains("Depth 93%") and tester.depths() == [100, 93, 100]
  expect tester.press("k".repeat(22)).contains("Depth 200%")
  expect tester.press("K".repeat(23)).contains("Exposure 53")
  expect tester.press("K".repeat(30)).contains("Depth 10%") and tester.depths() == [100, 10, 100]
}

test "on the master, the keys for depth only say that it has none" {
  plain = doll_design([flood(:front_left, 100)])
  wash = each(plain, with_others(plain))
  var tester = Tester.of(wash)
  expect tester.press(each("k", "K", "=")).contains("Depth is for other fabrics.")
  expect tester.state.design == wash and tester.press("u").contains("nothing to undo")
}

test "a run of steps of one depth is undone at once, and that shows its fabric" {
  var tester = Tester.of(with_others(doll_design([])))
  _ = tester.press("gkkgKKKgkKg")
  expect tester.depths() == [110, 85, 100]
  for (key, name, depths) in [
    ("u", "black", [110, 85, 100]),
    ("u", "stretch", [110, 100, 100]),
    ("u", "raw", [100, 100, 100]),
    ("GU", "raw", [110, 100, 100]),
    ("U", "stretch", [110, 85, 100]),
  ] {
    expect sidebar_of(tester.press(key))[0] == name and tester.depths() == depths
  }
}

test "depths and shapes are undone in turn, and undoing a depth picks up no shape" {
  var tester = Tester.of(with_others(doll_design([flood(:front_left, 10)])))
  _ = tester.press("g\tsksk\ru")
  expect tester.depths()[0] == 105 and tester.shapes()[0].strength == 20
  expect tester.state.held is none
  _ = tester.press("uu")
  expect tester.depths()[0] == 100 and tester.held().strength == 15
  expect tester.press("KU").contains("nothing to redo")
}

test "a step that leaves a depth at its end isn't a step to undo" {
  var wash = with_others(doll_design([]))
  wash.other_fabrics[0].depth = 200
  var tester = Tester.of(wash)
  expect tester.press("gku").contains("nothing to undo")
}

test "after any keys on any fabric, the preview and the surveys are current, and undo leads back" (
  choices: Choices,
) {
  opened = with_others(doll_design([flood(:back_left, 115)]))
  var tester = Tester.of(opened, (40, 8))
  keys = ["g", "G", "k", "K", "=", "u", "U", "\t", "s", "c", "x", "n", "!", "ey", "n"]
  for choice in choices { expect_current_after(edit tester, keys[choice % keys.size]) }
  expect_undo_leads_to(edit tester, opened, choices.size)
}

test "= finds the depth at which black has no unmatched cell" {
  var tester = Tester.of(with_others(sample.wash()))
  screen = tester.press("\tG=")
  expect screen.contains("Depth 59%") and screen.contains("Exposure 129")
  expect table_column(tester.press("e"), 0) == ["0", "0", "0", "0", "0"]
  expect tester.press("nk").contains("Depth 64%")
  expect tester.press("K".repeat(30)).contains("Depth 10%")
}

test "one percent past the depth that fits, stretch is over its limit" {
  var wash = with_others(sample.wash())
  wash.other_fabrics[1].depth = 86
  var tester = Tester.of(wash)
  expect tester.press("gg").contains("Over limit: 12 cells")
}

test "if no depth fits, = says so and changes nothing" {
  var wash = with_others(sample.wash())
  wash.fabric.swatches.retain(swatch => swatch.exposure != 170)
  var tester = Tester.of(wash)
  screen = tester.press("g=")
  expect screen.contains("No depth fits.") and screen.contains("Depth 100%")
  expect tester.state.design == wash and tester.press("u").contains("nothing to undo")
}

test "= is a step of its own, unless it changes nothing" {
  var tester = Tester.of(with_others(doll_design([flood(:front_left, 100)])))
  expect tester.press("gk==k").contains("Depth 105%")
  for depth in [100, 105, 100] { expect tester.press("u").contains("Depth {depth}%") }
  expect tester.press("u").contains("nothing to undo")
}
