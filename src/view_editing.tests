// The keys that add, change and move shapes, and undo.
import ./design { Design }
import ./fixtures { flood }
import ./keys { down, left, right, up }
import ./setting { Setting }
import ./shape { Shape }
import ./tester { Tester }
import ./sample

// **Adding and choosing shapes**

test "a new shape is at the cursor, tied to the nearest landmark, and shows at once" {
  var tester = Tester.new([])
  screen = tester.press(up + left + each("c", "p"))
  expect tester.held().landmark is :thigh and tester.held().center(tester.state.jeans()) == (50, 20)
  expect screen.contains("1/1") and screen.contains("front left") and screen.contains("◆")
  expect tester.state.survey().peak > 0
}

test "with no shapes, the keys for a shape do nothing" {
  var tester = Tester.new([])
  expect tester.press("\t\rsdmxot!").contains("At 60,30 mm") and tester.shapes().is_empty()
}

test "a shape can't be added off the cloth, and the notice lasts until the next key" {
  var tester = Tester.new([])
  expect tester.press(right.repeat(2) + "c").contains("Move the cursor onto the cloth first.")
  expect tester.shapes().is_empty() and tester.press(left).contains("quit")
}

test "Enter picks up a shape that marks the cursor, before one whose center is nearer" {
  speck = Shape { ..flood(:front_left, 9), down: 6, length: 2, width: 2 }
  wide = Shape { ..flood(:front_left, 9), down: 20 }
  var tester = Tester.new([speck, wide])
  _ = tester.press("\r")
  expect tester.held() == wide
  _ = tester.press("\t")
  expect tester.held() == speck
}

test "shapes can be mirrored, copied, reordered and removed" {
  var tester = Tester.new([])
  _ = tester.press("cmds")
  expect tester.shapes().map(shape => (shape.panel, shape.strength))
    == [(:front_left, 80), (:front_right, 80), (:front_right, 85)]

  before = tester.state.grid.value
  _ = tester.press("OOO")
  expect tester.shapes().map(shape => shape.strength) == [85, 80, 80]
  expect tester.state.grid.value == before

  _ = tester.press("o")
  expect tester.shapes().map(shape => shape.strength) == [80, 85, 80]

  _ = tester.press("x")
  expect tester.shapes().map(shape => shape.strength) == [80, 80] and tester.state.held is none
}

// **Settings and landmarks**

test "each setting goes up with its key, and down with the capital" {
  var tester = Tester.new([])
  _ = tester.press("csslwwwRbF")
  expect Setting.all.map(setting => setting.value(tester.held())) == [90, 170, 20, 357, 2, 90]
  _ = tester.press("S".repeat(20) + "W".repeat(12))
  expect tester.held().strength == 0 and tester.held().width == 1
}

test "tying a shape to another landmark leaves it in place here, and moves it in other sizes" {
  var tester = Tester.new([])
  expect tester.press("cn").contains("At 60,40 mm")
  expect tester.press("nt").contains("At 60,30 mm") and tester.held().landmark is :hem
  expect tester.press("n").contains("At 60,30 mm")
}

test "a patch that's centered above the bed doesn't drop onto the waist at t or a step sideways" {
  above = Shape { ..flood(:front_left, 90), landmark: :waist, down: -100, falloff: 100 }
  var tester = Tester.new([above])
  (key, x) = each(("t", 60), (right, 70))
  _ = tester.press("\t" + key)
  expect tester.held().center(tester.state.jeans()) == (x, -100)
}

// **Moving between panels**

test "a held shape moves with the arrows, and changes panel when it's carried to another" {
  var tester = Tester.new([])
  _ = tester.press("c" + right.repeat(2))
  expect tester.held().panel is :front_left and tester.held().across == 20
  _ = tester.press(right.repeat(2))
  expect tester.held().panel is :back_left and tester.held().across == -10
  _ = tester.press(up.repeat(9))
  expect tester.held().center(tester.state.jeans()) == (100, 0)
  _ = tester.press("\r" + right)
  expect tester.shapes()[0].across == -10
}

test "a crease that's carried to the other leg leaves the hem for the nearest landmark" {
  crease = Shape {
    kind: :crease,
    panel: :front_left,
    landmark: :hem,
    across: -60,
    down: -900,
    length: 160,
    width: 14,
    strength: 80,
  }

  design = Design { ..sample.new_design(), shapes: [crease] }
  var tester = Tester.of(design)
  _ = tester.press("\t" + left.repeat(12))
  expect tester.held()
    == Shape { ..crease, panel: :front_right, landmark: :crotch, across: 2, down: -97 }
}

fn blank_tester() -> Tester { Tester.of(Design { ..sample.new_design(), shapes: [] }) }

fn tester_at_fly() -> Tester {
  var tester = blank_tester()
  expect tester.press(up.repeat(48) + left.repeat(15) + "zz" + left.repeat(2))
    .contains("At 288,148")
  tester
}

test "a patch that's moved down the fly stays on its leg, until it's moved across" {
  var tester = tester_at_fly()
  screen = tester.press("pm" + down)
  expect screen.contains("At 288,150 mm") and screen.contains("2/2 patch, front right")
  expect screen.contains("Peak 60,")
  expect tester.press(right).contains("At 290,150 mm") and tester.held().panel is :front_left
}

test "a patch that's stretched over the fly stays on its leg, until it's moved farther over" {
  var tester = tester_at_fly()
  expect tester.press("pnn" + down).contains("At 312,163 mm") and tester.held().panel is :front_left
  expect tester.press(left).contains("1/1 patch, front right")
}

test "a patch that's stretched over the fly changes legs past the seam's end, until that's undone" {
  var tester = tester_at_fly()
  expect tester.press("pnn").contains("At 312,161 mm") and tester.state.jeans().name == "W36"
  expect tester.press(down.repeat(66)).contains("At 312,296 mm")
  expect tester.held().panel is :front_left
  expect tester.press(down).contains("At 312,298 mm") and tester.held().panel is :front_right
  expect tester.press("u").contains("At 312,161 mm") and tester.held().panel is :front_left
}

test "a crease that's carried above the waist and down onto the other leg is tied there" {
  var tester = blank_tester()
  expect tester.press("c" + up.repeat(61) + left.repeat(30) + down).contains("At 142,28 mm")
  expect tester.held().panel is :front_right and tester.held().landmark is :waist
}

// **Undo**

test "undo takes back a run of like changes at once, and redo brings it back" {
  var tester = Tester.new([])
  _ = tester.press("csss" + up + up + "x")
  _ = tester.press("u")
  expect tester.held().down == -20
  _ = tester.press("u")
  expect tester.held().down == 0 and tester.held().strength == 95
  _ = tester.press("u")
  expect tester.held().strength == 80
  expect tester.press("uu").contains("nothing to undo") and tester.shapes().is_empty()
  _ = tester.press("UU")
  expect tester.held().strength == 95
}

test "changes to two shapes are undone apart, and a new change ends redo" {
  var tester = Tester.new([flood(:front_left, 10), flood(:back_left, 10)])
  _ = tester.press("\ts\tsu")
  expect tester.shapes().map(shape => shape.strength) == [15, 10]
  expect tester.press("lU").contains("nothing to redo")
}

test "a key that changes nothing isn't a step to undo" {
  var tester = Tester.new([flood(:front_left, 255)])
  expect tester.press("\tsu").contains("nothing to undo")
}
