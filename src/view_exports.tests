// The question before a job's export, and the key for a strip.
import ./bed { Point }
import ./design { Design }
import ./fixtures { Sketch, doll_design, flood, sample_with, waistband_crease, with_others }
import ./garment { Rivet }
import ./grid
import ./keys { page_down }
import ./sample
import ./shape { Shape }
import ./tester { Tester, dialog_words }

// Returns the screen with the export's question on it.
fn question_for(design: Design) -> Text {
  var tester = Tester.of(design)
  tester.press("e")
}

// **The limit**

test "an export warns of a spot over the limit in a size that hasn't been looked at, and waits for h" {
  at_knee = Shape { ..flood(:back_left, 120), across: 2, down: 12, length: 6, width: 6 }
  var tester = Tester.new([at_knee, Shape { ..at_knee, landmark: :hem, down: -3 }])
  expect tester.press("e").contains("more than the cloth can take in 1 size.")
  expect not tester.press("c\r").contains("Sent.") and tester.shapes().size == 2
  expect not tester.press(each("ny", "nh")).contains("Sent.")
  expect tester.press("ey").contains("h: yes and hold at the limit, Esc: no")
  expect tester.press("h").contains("Sent.")
}

test "an export within the limit waits for y, and h is no shortcut to it" {
  var tester = Tester.new([flood(:back_left, 200)])
  expect tester.press("eh").contains("y: yes, Esc: no")
  expect tester.press("y").contains("Sent.")
}

test "the warning before an export names the fabric's own limit" {
  var design = sample.new_design()
  design.fabric.exposure_limit = 110
  var tester = Tester.of(design)
  expect tester.press("").contains("Peak 123, limit 110")
  expect dialog_words(tester.press("e")).contains("Those cells will be held at 110.")
}

test "the warning names the level that the export holds cells at, whatever the limit" (limit: u8) {
  var design = doll_design([flood(:back_left, 255), flood(:back_left, 1)])
  design.fabric.exposure_limit = limit
  expect dialog_words(question_for(design)).contains("Those cells will be held at {limit}.")
}

// **Long names and lists**

test "the export's question shows a size's counts, however long its name is" {
  name = "W".repeat(each(3, 18, 19, 34, 35, 70))
  var named = doll_design([flood(:back_left, 255), flood(:back_right, 171)])
  named.sizes = [garment.Garment { ..named.sizes[1], name }]
  var tester = Tester.of(named)
  expect dialog_words(tester.press("e")).ends_with("{name} 0 min 03 s 96 184")
}

test "the export's question opens on its warning, and scrolls to the last of many sizes" {
  var crowded = doll_design([flood(:back_left, 255)])
  crowded.sizes = List.filled_by(30, n => garment.Garment { ..crowded.sizes[0], name: "size{n}" })
  var tester = Tester.of(crowded)
  expect tester.press("e").contains("more than the cloth can take in 30 sizes.")
  expect dialog_words(tester.press(page_down)).ends_with("size29 0 min 02 s 96 96")
}

test "the question shows its keys, however long the fabric's name is" {
  name = "s".repeat(each(1, 15, 16, 17, 18, 50))
  var design = doll_design([flood(:front_left, 150)])
  design.other_fabrics = [fixtures.other_fabric(name, 9, [(0, "#000000"), (99, "#ffffff")])]
  var tester = Tester.of(design)
  screen = tester.press("ge")
  title = "Export every size on {name}? h: yes and hold at the limit, Esc: no"
  expect screen.contains(title) or dialog_words(screen).starts_with(title)
}

// **Missing shapes**

test "a patch on a rivet is missing only from the sizes in which it marks no cell at all" {
  on_rivet = Shape {
    kind: :patch,
    panel: :front_left,
    landmark: :pocket,
    across: 65,
    down: 2,
    length: 10,
    width: 10,
    strength: 120,
  }

  expect dialog_words(question_for(sample_with([waistband_crease, on_rivet]))).starts_with(
    "W28: no mark from shape 25 W32: no mark from shape 26 W34: no mark from shape 26 Size "
  )
}

test "every shape that's under another panel can be read in the question" {
  var design = sample.new_design()
  for edit jeans in design.sizes {
    jeans.back_left = jeans.front_right
    jeans.back_right = jeans.front_left
  }

  numbers = "7, 8, 9, 10, 11, 12, 19, 20, 21, 22, 23, 24"
  lines = design.sizes.map(jeans => "{jeans.name}: no mark from shapes {numbers}")
  expect dialog_words(question_for(design)).starts_with("{lines.join(" ")} Size ")
}

type Sketches = List<Sketch> where it.size <= 5
type Coarse = Int where 2 <= it <= 25

test "the question names a shape just if it has strength, and a size would be the same without it" (
  sketches: Sketches,
  grade: garment.Grade,
  cell_mm: Coarse,
  limit: u8,
) {
  var design = doll_design(sketches.map(sketch => sketch.shape()))
  design.laser.cell_mm = cell_mm
  design.fabric.exposure_limit = limit
  design.sizes[0].grade = grade
  design.sizes[0].back_left = design.sizes[0].front_left
  design.sizes[1].trims.push(:rivet(Rivet { center: Point { x: 110, y: 20 }, radius: 25 }))

  var expected = ""
  for jeans in design.sizes {
    var numbers = List<Text>()
    for index, shape in design.shapes {
      others = design.shapes[..index] + design.shapes[index + 1..]
      if shape.strength > 0
          and grid.expose(jeans, others, cell_mm) == design.expose(jeans, :master) {
        numbers.push("{index + 1}")
      }
    }

    if numbers.size == 1 {
      expected.add("{jeans.name}: no mark from shape {numbers[0]} ")
    }

    if numbers.size > 1 {
      expected.add("{jeans.name}: no mark from shapes {numbers.join(", ")} ")
    }
  }

  // They come between any warning about the limit and the table.
  words = dialog_words(question_for(design))
  expect (words.cut_text("and then !. ").1 else words).starts_with("{expected}Size ")
}

test "a line of missing shapes that's taller than the screen can be read by scrolling" {
  off_bed = Shape { ..flood(:front_left, 9), down: -1000 }
  var tester = Tester.new(List.filled(400, off_bed))
  var words = dialog_words(tester.press("e"))
  for _ in 0..4 { words.add(" {dialog_words(tester.press(page_down))}") }
  for number in 1..400 { expect words.count(" {number}, ") >= 2 }
  expect words.contains(" 400 doll: no mark") and words.contains(" 400 Size ")
}

// **Strips**

test "a exports a strip of the fabric shown at once, and leaves a held shape held" {
  var tester = Tester.of(with_others(doll_design([flood(:front_left, 255)])))
  expect tester.press("a").contains("A strip of Sample indigo")
  expect tester.press("\tga").contains("A strip of raw.")
  expect tester.state.held == 0 and tester.state.dialog is none
}

test "a does nothing while the list of keys or the export's question is open" {
  var tester = Tester.new([])
  _ = tester.press(each("?a", "ea"))
  expect tester.state.notices.shown.is_empty()
  expect tester.state.dialog is not none
}
