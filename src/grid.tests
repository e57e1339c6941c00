import random
import ./fixtures { Sketch, doll_jeans, flood }
import ./garment { Grade }
import ./sample

type Coarse = Int where 3 <= it <= 25

fn drawn(grid: Grid, row: Int) -> Text {
  grid.rows[row]
    .map(cell => match cell {
      :bare => "."
      :trim => "o"
      :cloth(total, _) => "{total}"
    })
    .join("")
}

test "overlapping shapes add up, on their own panels and around the trims" {
  shapes = [flood(:front_right, 1), flood(:front_right, 2), flood(:back_right, 7)]
  grid = expose(doll_jeans(), shapes, 10)
  expect grid.rows.size == 6
  expect drawn(grid, 0) == "oo330000.0000.7oo7"
  expect drawn(grid, 1) == "oo330000.0000.7777"
  expect drawn(grid, 5) == "33330000.0000.7777"
}

test "a total goes past 255 and doesn't wrap" {
  grid = expose(doll_jeans(), List.filled(300, flood(:front_left, 255)), 20)
  expect grid.rows[1][2] == :cloth(76_500, false)
}

test "a cell that's larger than the jeans still makes a grid" {
  expect expose(doll_jeans(), [], 3000).rows == [[:trim]]
}

test "shuffling the shapes changes no cell" (sketches: List<Sketch>, cell_mm: Coarse, seed: u32) {
  var shapes = sketches.map(sketch => sketch.shape()), rng = random.new(seed)
  before = expose(doll_jeans(), shapes, cell_mm)
  rng.shuffle(edit shapes)
  expect expose(doll_jeans(), shapes, cell_mm) == before
}

test "a fine crease is on the knee in every size" {
  crease = Shape { ..flood(:front_left, 80), kind: :crease, length: 160, width: 2, falloff: 100 }
  for jeans in sample.sizes() {
    knee = jeans.landmark(:front_left, :knee)
    expect expose(jeans, [crease], 2).cell_at(knee) is :cloth(total, _) and total >= 40
  }
}

test "a crease that's thinner than a cell is laid no more than two cells wide" {
  (down, expected) = each((5, "000800"), (2, "004700"), (0, "006600"))
  crease = Shape { ..flood(:front_left, 8), kind: :crease, down, width: 1 }
  grid = expose(doll_jeans(), [crease], 10)
  expect List.filled_by(6, row => "{drawn(grid, row)[5..6]}").join("") == expected
}

type Fine = Int where 1 <= it <= 10

test "a straight shape of any size marks the cell at its center, wherever the cells fall" (
  sketch: Sketch,
  width: Fine,
  grade: Grade,
  cell_mm: Fine,
) {
  jeans = Garment { ..doll_jeans(), grade, trims: [] }
  (across, down) = (sketch.across / 6, sketch.down / 6)  // This keeps that cell on the cloth.
  painted = Shape { ..sketch.shape(), landmark: :knee, across, down, width, bend: 0, strength: 100 }
  (x, y) = painted.center(jeans)
  expect expose(jeans, [painted], cell_mm).cell_at(Point { x, y }) is :cloth(total, _)
    and total >= 20
}

test "a crease that doesn't taper has no gaps, however thin it is and however it's turned" (
  width: Fine,
  angle: shape.Degrees,
  grade: Grade,
  cell_mm: Fine,
) {
  jeans = Garment { ..doll_jeans(), grade }
  crease = Shape { ..flood(:front_left, 100), kind: :crease, width, angle }
  exposed = expose(jeans, [crease], cell_mm)
  radians = F64(angle).to_radians()
  for along in -7..=7 {
    x = 60.0 + F64(along * grade.across) / 100.0 * radians.cos()
    y = 30.0 + F64(along * grade.down) / 100.0 * radians.sin()
    on_crease = Point { x: x.floor().to_int_clamped(), y: y.floor().to_int_clamped() }
    expect exposed.cell_at(on_crease) is :cloth(total, _) and total >= 50
  }
}
