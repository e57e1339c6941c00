import ./fixtures { doll_jeans, flood }
import ./sample
import ./shape { Shape }

type Characters = Int where 1 <= it <= 40
type Near = Int where -9 <= it <= 9

const doll_corner = Point { x: 180, y: 60 }

// The sample fabric has swatches up to 170, and a limit of 200.
fn picture_of(shapes: [Shape], columns: Size, rows: Size) -> Picture {
  whole = viewport.fit(doll_corner, columns, rows, :whole, doll_corner)
  of(grid.expose(doll_jeans(), shapes, 2), sample.indigo(), whole, columns, rows)
}

fn drawn(picture: Picture, look: Look) -> Frame {
  var frame = Frame.new((picture.columns, picture.rows))
  picture.draw(edit frame, look)
  frame
}

test "the exposure look shows cloth, trims, levels and both warnings" {
  shapes = [flood(:front_left, 100), flood(:back_left, 171), flood(:back_right, 201)]
  expect drawn(picture_of(shapes, 19, 4), :exposure).text().lines()[..3]
    == ["oo..**** ???? !!!!", "....**** ???? !!!!", "....**** ???? !!!!"]
}

test "the washed look shows the predicted shade" {
  runs = drawn(picture_of([flood(:front_left, 80)], 19, 4), :washed).runs()[1]
  swatch = tui.Color.rgb(0x5f, 0x7f, 0xa8)
  expect runs[1] == tui.Run { text: "▀▀▀▀", style: Style { color: swatch, background: swatch } }
}

test "a pixel over two shades has their average" {
  exposed = grid.expose(doll_jeans(), [flood(:front_right, 120), flood(:front_left, 40)], 2)
  across_fly = Viewport { left: 30, top: 20, pixel_mm: 20 }
  expect of(exposed, sample.indigo(), across_fly, 1, 1).pixels[0].color
    == Color { red: 0x66, green: 0x7f, blue: 0xa2 }
}

test "one cell is enough for a warning, at any scale" (
  columns: Characters,
  rows: Characters,
  across: Near,
  down: Near,
  look: Look,
) {
  (strength, sign) = each((171, "?"), (201, "!"))
  dot = Shape {
    ..flood(:back_left, Level(strength)),
    across: 2 * across + 1,
    down: 2 * down + 1,
    length: 1,
    width: 1,
  }

  expect drawn(picture_of([dot], columns, rows), look).text().contains(sign)
}

test "a marker shows on plain cloth, but doesn't hide a warning" {
  picture = picture_of([flood(:back_left, 171)], 19, 4)
  var frame = drawn(picture, :exposure)
  for place in [(25, 30), (105, 30), (-50, 900)] {
    picture.mark(edit frame, :exposure, place, Glyph { text: "+", style: Style {} })
  }

  expect frame.text().lines()[1] == "..+..... ???? ...."
}

test "stitching tints the pixels that it crosses" {
  plain = picture_of([], 19, 4)
  var stitched = copy plain
  stitched.add_stitching([
    [Point { x: 45, y: 25 }, Point { x: 65, y: 25 }],
    [],
    [Point { x: 3000, y: 0 }, Point { x: 3000, y: 0 }],
  ])
  expect List
      .filled_by(plain.pixels.size, i => i)
      .filter(i => plain.pixels[i] != stitched.pixels[i])
    == [2 * 19 + 4, 2 * 19 + 5, 2 * 19 + 6]
}
