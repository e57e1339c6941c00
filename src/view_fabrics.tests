// Showing other fabrics, and setting their depths.
import ./fixtures { doll_design, flood, with_others }
import ./sample
import ./tester { Tester, dialog_words, sidebar_of, table_column }

// **The fabric shown**

test "g and G go round the fabrics, from the master" {
  var tester = Tester.of(with_others(doll_design([])))
  master = sample.indigo().name
  expect ["", "g", "g", "g", "g", "G", "G", "G", "G"].map(key => sidebar_of(tester.press(key))[0])
    == [master, "raw", "stretch", "black", master, "black", "stretch", "raw", master]
}

test "with no other fabrics, g and G say so" {
  var tester = Tester.new([])
  expect tester.press(each("g", "G")).contains("This design has no other fabrics.")
}

test "the sidebar is of the fabric shown, and fits with a held shape" {
  var tester = Tester.of(with_others(sample.new_design()))
  expect not tester.press("\t").contains("Depth")
  lines = sidebar_of(tester.press("g"))
  expect lines[..7] == [
    "raw",
    "██████████████████████!!!!",
    "Marking time 1 min 29 s",
    "Peak 187, limit 220",
    "! Over limit: 0 cells",
    "? Unmatched: 0 cells",
    "Depth 100%",
  ]
  expect lines[9..11] == ["Exposure 158", "█ Shade #7089ab"]
  expect lines.has("s S  strength  100") and lines.has("d copy  m mirror  x remove")
}

// Returns the middle row of the doll's preview, with each run of one character shown once.
fn preview_row(screen: Text) -> Text {
  var row = screen.lines()[13].char_list()
  row.truncate(53)
  row.dedup()
  row.map(c => "{c}").join("").trim()
}

test "both previews have the shown fabric's levels and warnings" {
  // The last has no known shade on the master. On raw and stretch it's over the limit as well.
  shapes = [
    flood(:front_right, 40),
    flood(:front_left, 100),
    flood(:back_left, 116),
    flood(:back_right, 171),
  ]
  var tester = Tester.of(with_others(doll_design(shapes)))
  expect ["v", "g", "g", "g"].map(key => preview_row(tester.press(key)))
    == ["-* % ?", "=% # !", "-@ ! !", "=? ? ?"]
  expect ["v", "G", "G"].map(key => preview_row(tester.press(key))) == ["▀?▀?▀?▀", "▀!▀!▀", "▀!▀"]
}

test "! goes to the highest match, which needn't be the highest total" {
  var design = with_others(doll_design([flood(:front_left, 170), flood(:back_left, 100)]))
  design.fabric.swatches[4].color = design.fabric.swatches[1].color
  var tester = Tester.of(design)
  expect tester.press("!").contains("Exposure 170")
  expect tester.press("g!").contains("Exposure 158")
}

test "a shape is edited on any fabric, in the master's numbers" {
  var tester = Tester.of(with_others(doll_design([flood(:front_left, 95)])))
  expect tester.press("g\ts").contains("Exposure 158") and tester.held().strength == 100
  expect sidebar_of(tester.press("gu"))[0] == "stretch" and tester.held().strength == 95
}

// **Its warnings**

test "a fabric that's over its own limit flags every tab, and its export waits for h" {
  var tester = Tester.of(with_others(sample.new_design()))
  expect not tester.rest().lines()[0].contains("!")
  expect tester.press("gg").contains("Peak 85, limit 70")
  expect tester.rest().lines()[0] == " W28 ! W30 ! W32 ! W34 ! W36 !"

  question = tester.press("ey")
  expect question.contains("Export every size on stretch? h: yes and hold at the limit, Esc: no")
  expect dialog_words(question).contains("Those cells will be held at 70.")
  expect table_column(question, 1) == ["210", "234", "256", "254", "282"]
  expect table_column(question, 0) == ["0", "0", "0", "0", "0"]
  expect not question.contains("Sent.") and tester.press("h").contains("Sent.")
}

test "unmatched cells are counted in the question, which takes y" {
  var tester = Tester.of(with_others(sample.new_design()))
  screen = tester.press("\tG")
  expect screen.contains("Exposure 160") and screen.contains("Shade #66666a")
  expect screen.contains("? Unmatched: 5,282 cells")

  question = tester.press("e")
  expect question.contains("Export every size on black? y: yes, Esc: no")
  expect dialog_words(question).starts_with("Size Marking time Held at limit Unmatched W28")
  expect table_column(question, 0) == ["4,480", "4,834", "5,282", "5,528", "5,944"]
  expect table_column(question, 1) == ["0", "0", "0", "0", "0"]
  expect tester.press("y").contains("Sent.")
}

test "a cell whose shade on the master is unknown is unmatched" {
  var design = with_others(sample.new_design())
  design.fabric.swatches.retain(swatch => swatch.exposure != 170)
  var tester = Tester.of(design)
  expect tester.press("g").contains("Peak 183, limit 220")
  expect table_column(tester.press("e"), 0) == ["26", "32", "38", "36", "38"]
}

test "the master's limit gives no warning on another fabric" {
  var design = with_others(sample.new_design())
  design.fabric.exposure_limit = 110
  var tester = Tester.of(design)
  expect tester.press("e").contains("Export every size? h:") and tester.press("h").contains("Sent.")
  expect tester.press("g").contains("Peak 170, limit 220")
  expect tester.rest().lines()[0].trim_end() == " W28   W30   W32   W34   W36"
  expect tester.press("ey").contains("Sent.")
}

// **Depth**

test "k and K step the shown fabric's depth by 5, and stop at the ends" {
  var design = with_others(doll_design([flood(:front_left, 100)]))
  design.other_fabrics[1].depth = 88
  var tester = Tester.of(design)
  expect tester.press("ggk").contains("Depth 93%") and tester.depths() == [100, 93, 100]
  expect tester.press("k".repeat(22)).contains("Depth 200%")
  expect tester.press("K".repeat(23)).contains("Exposure 53")
  expect tester.press("K".repeat(30)).contains("Depth 10%") and tester.depths() == [100, 10, 100]
}

test "on the master, the keys for depth only say that it has none" {
  plain = doll_design([flood(:front_left, 100)])
  design = each(plain, with_others(plain))
  var tester = Tester.of(design)
  expect tester.press(each("k", "K", "=")).contains("Depth is for other fabrics.")
  expect tester.state.design == design and tester.press("u").contains("nothing to undo")
}

test "= finds the depth at which black has no unmatched cell" {
  var tester = Tester.of(with_others(sample.new_design()))
  screen = tester.press("\tG=")
  expect screen.contains("Depth 59%") and screen.contains("Exposure 129")
  expect table_column(tester.press("e"), 0) == ["0", "0", "0", "0", "0"]
  expect tester.press("nk").contains("Depth 64%")
  expect tester.press("K".repeat(30)).contains("Depth 10%")
}

test "one percent past the depth that fits, stretch is over its limit" {
  var design = with_others(sample.new_design())
  design.other_fabrics[1].depth = 86
  var tester = Tester.of(design)
  expect tester.press("gg").contains("Over limit: 12 cells")
}

test "if no depth fits, = says so and changes nothing" {
  var design = with_others(sample.new_design())
  design.fabric.swatches.retain(swatch => swatch.exposure != 170)
  var tester = Tester.of(design)
  screen = tester.press("g=")
  expect screen.contains("No depth fits.") and screen.contains("Depth 100%")
  expect tester.state.design == design and tester.press("u").contains("nothing to undo")
}

// **Undoing a depth**

test "a run of steps of one depth is undone at once, and that shows its fabric" {
  var tester = Tester.of(with_others(doll_design([])))
  _ = tester.press("gkkgKKKgkKg")
  expect tester.depths() == [110, 85, 100]
  for (key, name, depths) in [
    ("u", "black", [110, 85, 100]),
    ("u", "stretch", [110, 100, 100]),
    ("u", "raw", [100, 100, 100]),
    ("GU", "raw", [110, 100, 100]),
    ("U", "stretch", [110, 85, 100]),
  ] {
    expect sidebar_of(tester.press(key))[0] == name and tester.depths() == depths
  }
}

test "depths and shapes are undone in turn, and undoing a depth picks up no shape" {
  var tester = Tester.of(with_others(doll_design([flood(:front_left, 10)])))
  _ = tester.press("g\tsksk\ru")
  expect tester.depths()[0] == 105 and tester.shapes()[0].strength == 20
  expect tester.state.held is none
  _ = tester.press("uu")
  expect tester.depths()[0] == 100 and tester.held().strength == 15
  expect tester.press("KU").contains("nothing to redo")
}

test "a step that leaves a depth at its end isn't a step to undo" {
  var design = with_others(doll_design([]))
  design.other_fabrics[0].depth = 200
  var tester = Tester.of(design)
  expect tester.press("gku").contains("nothing to undo")
}

test "= is a step of its own, unless it changes nothing" {
  var tester = Tester.of(with_others(doll_design([flood(:front_left, 100)])))
  expect tester.press("gk==k").contains("Depth 105%")
  for depth in [100, 105, 100] { expect tester.press("u").contains("Depth {depth}%") }
  expect tester.press("u").contains("nothing to undo")
}
