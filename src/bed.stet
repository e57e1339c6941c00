// Places on the laser's bed, in millimeters from its top left corner.

pub const max_mm = 3000

pub type Mm = Int where 0 <= it <= max_mm

// The side of a square cell, in millimeters.
pub type CellSize = Int where 1 <= it <= max_mm

// This is written as "x,y".
pub data Point { x: Mm, y: Mm }

pub Point is Shown {
  fn text(self) -> Text { "{@x},{@y}" }
}

pub Point is FromText {
  misfit = "must be a point such as 120,45, in whole millimeters from 0 to 3000"

  fn read(text: Str) -> Point? {
    (x, y) = text.cut(',')
    Point { x: try read_mm(x), y: try read_mm(try y) }
  }
}

fn read_mm(text: Str) -> Mm? { Mm.of(try text.trim().to_int()) }

pub fn nearest_point(x: Int, y: Int) -> Point {
  Point { x: x.clamp(0, max_mm), y: y.clamp(0, max_mm) }
}

pub fn Point.squared_distance(self, other: Point) -> Int {
  (@x - other.x) * (@x - other.x) + (@y - other.y) * (@y - other.y)
}

// A rectangle, which includes its edges.
pub data Area { left: Int, top: Int, right: Int, bottom: Int }

pub spec fn Area.has(self, point: Point) -> Bool {
  @left <= point.x <= @right and @top <= point.y <= @bottom
}

pub spec fn Area.has_part_of_bed(self) -> Bool {
  max(@left, 0) <= min(@right, max_mm) and max(@top, 0) <= min(@bottom, max_mm)
}

// Returns the stretches of a level line that lie inside a closed outline, from left to right.
pub fn stretches_inside(outline: [Point], y: F64) -> List<(F64, F64)> {
  var crossings = List<F64>()
  for index, a in outline {
    b = outline[(index + 1) % outline.size]
    if (F64(a.y) <= y) != (F64(b.y) <= y) {
      crossings.push(F64(a.x) + (y - F64(a.y)) * F64(b.x - a.x) / F64(b.y - a.y))
    }
  }

  crossings.sort_by(x => x)
  List.filled_by(crossings.size / 2, pair => (crossings[2 * pair], crossings[2 * pair + 1]))
}
