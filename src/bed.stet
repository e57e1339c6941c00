// Places on the laser's bed, in millimeters from its top left corner.

pub const max_mm = 3000

pub type Mm = Int where 0 <= it <= max_mm

// The side of a square cell, in millimeters.
pub type CellSize = Int where 1 <= it <= max_mm

// This is written as "x,y".
pub data Point { x: Mm, y: Mm }

pub Point is Shown {
  fn text(self) -> Text { "{@x},{@y}" }
}

pub Point is FromText {
  misfit = "must be a point such as 120,45, in whole millimeters from 0 to 3000"

  fn read(text: Str) -> Point? {
    (x, y) = text.cut(',')
    Point { x: try read_mm(x), y: try read_mm(try y) }
  }
}

fn read_mm(text: Str) -> Mm? { Mm.of(try text.trim().to_int()) }

// An x and a y that may be off the bed, as a shape's center may. A Point never is.
pub type Place = (Int, Int)

// This is none for a place that's off the bed.
pub fn point_at(place: Place) -> Point? { Point { x: try Mm.of(place.0), y: try Mm.of(place.1) } }

pub fn nearest_point(x: Int, y: Int) -> Point {
  Point { x: x.clamp(0, max_mm), y: y.clamp(0, max_mm) }
}

pub fn Point.squared_distance(self, other: Point) -> Int {
  (@x - other.x) * (@x - other.x) + (@y - other.y) * (@y - other.y)
}

// A rectangle, which includes its edges.
pub data Area { left: Int, top: Int, right: Int, bottom: Int }

pub spec fn Area.has(self, point: Point) -> Bool {
  @left <= point.x <= @right and @top <= point.y <= @bottom
}

pub spec fn Area.has_part_of_bed(self) -> Bool {
  max(@left, 0) <= min(@right, max_mm) and max(@top, 0) <= min(@bottom, max_mm)
}

// The edges of a closed outline. Every row of every grid walks them, so they aren't put in a list.
type Edges { outline: [Point], index: Size = 0 }

Edges is Iterator {
  fn next(edit self) -> (Point, Point)? {
    start = try @outline.get(@index)
    @index += 1
    (start, @outline[if @index == @outline.size { 0 } else { @index }])
  }
}

fn edges(outline: [Point]) -> Edges { Edges { outline } }

// Returns the stretches of a level line that lie inside a closed outline, from left to right.
pub fn stretches_inside(outline: [Point], y: F64) -> List<(F64, F64)> {
  var crossings = List<F64>()
  for (a, b) in edges(outline) {
    if (F64(a.y) <= y) != (F64(b.y) <= y) {
      crossings.push(F64(a.x) + (y - F64(a.y)) * F64(b.x - a.x) / F64(b.y - a.y))
    }
  }

  crossings.sort_by(x => x)
  List.filled_by(crossings.size / 2, pair => (crossings[2 * pair], crossings[2 * pair + 1]))
}

fn is_inside(outline: [Point], point: Point) -> Bool {
  stretches_inside(outline, F64(point.y)).any(((from, to)) => from <= F64(point.x) < to)
}

// This is 0 for a point that's inside the closed outline, or on it. It's rounded only once, so
// distances that are equal come out equal.
pub fn Point.squared_distance_outside(self, outline: [Point]) -> F64 {
  if is_inside(outline, self) { return 0.0 }
  var least = F64.infinity()
  for (a, b) in edges(outline) { least = min(least, @squared_distance_to_edge(a, b)) }
  least
}

fn Point.squared_distance_to_edge(self, a: Point, b: Point) -> F64 {
  along = (@x - a.x) * (b.x - a.x) + (@y - a.y) * (b.y - a.y)
  if along <= 0 { return F64(@squared_distance(a)) }
  if along >= a.squared_distance(b) { return F64(@squared_distance(b)) }
  F64(@side_of(a, b) * @side_of(a, b)) / F64(a.squared_distance(b))
}

// Returns the point's distance from the line through `a` and `b`, times the distance between those.
// Its sign says which side of the line the point is on.
fn Point.side_of(self, a: Point, b: Point) -> Int {
  (b.x - a.x) * (@y - a.y) - (b.y - a.y) * (@x - a.x)
}

// Says whether any part of a rectangle is inside a closed outline, or on it.
pub fn rectangle_meets(outline: [Point], corner: Point, opposite: Point) -> Bool {
  corners = [corner, opposite, Point { ..corner, x: opposite.x }, Point { ..corner, y: opposite.y }]

  // An edge misses it only if they're apart across or down, or all of it is on one side of the
  // edge.
  is_inside(outline, corner) or edges(outline).any(((a, b)) => {
    spans_meet((a.x, b.x), (corner.x, opposite.x))
      and spans_meet((a.y, b.y), (corner.y, opposite.y))
      and corners.any(point => point.side_of(a, b) <= 0)
      and corners.any(point => point.side_of(a, b) >= 0)
  })
}

// A span's ends may be in either order.
fn spans_meet(a: (Mm, Mm), b: (Mm, Mm)) -> Bool {
  min(a.0, a.1) <= max(b.0, b.1) and min(b.0, b.1) <= max(a.0, a.1)
}
