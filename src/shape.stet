// The creases and patches that a designer paints, and where they land in each size.
import ./bed { CellSize, Place, Point }
import ./fabric { Level }
import ./garment { Garment, Grade, Landmark, Orientation, Panel }

pub type Kind = crease | patch

// This is enough to cross the bed in a size that's stretched least.
pub const max_offset = 2 * bed.max_mm

pub type Offset = Int where -max_offset <= it <= max_offset
pub type Extent = Int where 1 <= it <= bed.max_mm
pub type Degrees = Int where 0 <= it < 360
pub type Percent = Int where 0 <= it <= 100

// Distances are in millimeters, before a size's grade stretches them.
pub data Shape {
  kind: Kind,
  panel: Panel,
  landmark: Landmark,
  // From the landmark to the shape's center.
  across: Offset = 0,
  down: Offset = 0,
  length: Extent,
  width: Extent,
  // Clockwise from level.
  angle: Degrees = 0,
  // How far the two ends hang below the center, before the shape is turned.
  bend: Offset = 0,
  // How much of the way in from the edge the shape fades: along a crease, or all round a patch.
  falloff: Percent = 100,
  // The exposure at the center.
  strength: Level,
}

// Returns where the shape's center is in this size, which may be off the bed.
pub fn Shape.center(self, jeans: Garment) -> Place {
  // **Landmarks.** In every size, the center is the stretched offset from that size's landmark, to
  // within a millimeter.
  claim (
    100 * (result.0 - jeans.landmark(@panel, @landmark).x) - @across * jeans.grade.across
  ).abs() < 100
  claim (100 * (result.1 - jeans.landmark(@panel, @landmark).y) - @down * jeans.grade.down).abs()
    < 100

  anchor = jeans.landmark(@panel, @landmark)
  (anchor.x + @across * jeans.grade.across / 100, anchor.y + @down * jeans.grade.down / 100)
}

// Returns the shape tied to a landmark, so that its center is at `place` in this size. It's none if
// that's too far for an offset, which no place on the bed is.
pub fn Shape.tied(self, jeans: Garment, panel: Panel, landmark: Landmark, place: Place) -> Shape? {
  claim if 0 <= place.0 <= bed.max_mm and 0 <= place.1 <= bed.max_mm { result is not none }
  claim if result is some(shape) {
    (shape.center(jeans).0 - place.0).abs() <= 1 and (shape.center(jeans).1 - place.1).abs() <= 1
  }

  anchor = jeans.landmark(panel, landmark)
  across = try unstretched(place.0 - anchor.x, jeans.grade.across)
  down = try unstretched(place.1 - anchor.y, jeans.grade.down)
  Shape { ..self, panel, landmark, across, down }
}

// This rounds away from 0, since `center` rounds toward it.
fn unstretched(distance: Int, stretch: garment.Stretch) -> Offset? {
  Offset.of(distance.sign() * (distance.abs() * 100).ceil_div(stretch))
}

// Returns the shape's mirror image on the other leg.
pub fn Shape.mirrored(self, legs: Orientation) -> Shape {
  twin = Shape { ..self, panel: garment.twin(@panel), angle: (360 - @angle) % 360 }
  match legs {
    :upright => Shape { ..twin, across: -@across }
    :sideways => Shape { ..twin, down: -@down, bend: -@bend }
  }
}

// A shape as it lands on the bed in one size.
pub type Stamp {
  pub readonly shape: Shape,
  x: F64,
  y: F64,
  // These undo the size's stretch, and the shape's angle.
  shrink_x: F64,
  shrink_y: F64,
  cos: F64,
  sin: F64,
  // These are before the stretch.
  half_length: F64,
  half_width: F64,
  // The stamp gives no exposure this far from its center, or farther.
  reach_x: F64,
  reach_y: F64,
}

pub fn Shape.stamp(self, jeans: Garment, cell_mm: CellSize) -> Stamp {
  (x, y) = @center(jeans)
  (stretch_x, stretch_y) = (F64(jeans.grade.across) / 100.0, F64(jeans.grade.down) / 100.0)
  (cos, sin) = cos_and_sin(@angle)
  half_length = half_as_laid(@length, jeans.grade, cell_mm)
  half_width = half_as_laid(@width, jeans.grade, cell_mm)
  aside = half_width + F64(@bend).abs()
  Stamp {
    shape: self,
    x: F64(x),
    y: F64(y),
    shrink_x: 1.0 / stretch_x,
    shrink_y: 1.0 / stretch_y,
    cos,
    sin,
    half_length,
    half_width,
    reach_x: reach(half_length, aside, cos, sin, stretch_x),
    reach_y: reach(half_length, aside, sin, cos, stretch_y),
  }
}

// A cell gets the exposure at its middle, so a shape is laid at least two cells long and wide. A
// thinner one would be marked in some sizes, and fall between the cells in others.
fn half_as_laid(extent: Extent, grade: Grade, cell_mm: CellSize) -> F64 {
  claim 0.4 <= result <= 1e4

  one_cell = F64(100 * cell_mm) / F64(min(grade.across, grade.down))
  max(F64(extent) / 2.0, one_cell)
}

// Returns a millimeter more than a turned rectangle spans from its center, along one axis of the
// bed. The cosine and the sine are of its angle to that axis.
fn reach(along: F64, aside: F64, cos: F64, sin: F64, stretch: F64) -> F64 {
  proved require 0.0 <= along <= 1e5 and 0.0 <= aside <= 1e5 and 0.4 <= stretch <= 2.1
  proved require -1.0 <= cos <= 1.0 and -1.0 <= sin <= 1.0

  claim result >= 0.5

  (along * cos.abs() + aside * sin.abs()) * stretch + 1.0
}

fn cos_and_sin(angle: Degrees) -> (F64, F64) {
  claim -1.0 <= result.0 <= 1.0 and -1.0 <= result.1 <= 1.0

  radians = F64(angle).to_radians()
  (within_one(radians.cos()), within_one(radians.sin()))
}

// This changes no sine or cosine. It's how the proofs know their range.
fn within_one(x: F64) -> F64 {
  if x > 1.0 { 1.0 } else if x >= -1.0 { x } else { -1.0 }
}

// Returns where the shape's two ends are on the bed, to the nearest millimeter.
pub fn Stamp.tips(self) -> List<Place> {
  aside = F64(@shape.bend)
  [-@half_length, @half_length].map(along => {
    x = @x + (along * @cos - aside * @sin) / @shrink_x
    y = @y + (along * @sin + aside * @cos) / @shrink_y
    (x.round().to_int_clamped(), y.round().to_int_clamped())
  })
}

pub fn Stamp.reaches_row(self, y: F64) -> Bool { (y - @y).abs() < @reach_y }

// Returns the exposure that the stamp gives to a place on a panel. It gives none to other panels.
pub fn Stamp.exposure(self, panel: Panel, x: F64, y: F64) -> Level {
  claim result <= @shape.strength
  claim if not @reaches_row(y) or panel != @shape.panel { result == 0 }

  if panel != @shape.panel or not @reaches_row(y) or (x - @x).abs() >= @reach_x { return 0 }
  part_of(@shape.strength, @coverage(x, y))
}

fn part_of(strength: Level, part: F64) -> Level {
  claim if 0.9999 <= part <= 1.0001 { result == strength }

  Level((F64(strength) * part + 0.5).to_int_clamped(0, strength))
}

// Returns the part of its strength that the stamp has at a place, from 0 to 1.
fn Stamp.coverage(self, x: F64, y: F64) -> F64 {
  claim if x == @x and y == @y and @is_in_range() { 0.9999 <= result <= 1.0001 }

  (right, down) = ((x - @x) * @shrink_x, (y - @y) * @shrink_y)

  // In the shape's own frame, both of these run from -1 to 1.
  along = (right * @cos + down * @sin) / @half_length
  aside = (down * @cos - right * @sin - F64(@shape.bend) * along * along) / @half_width
  if along.abs() >= 1.0 or aside.abs() >= 1.0 { return 0.0 }

  match @shape.kind {
    :crease => {
      // Toward its ends, a crease gets both narrower and fainter.
      girth = fade_in(1.0 - along.abs(), @shape.falloff).sqrt()
      if aside.abs() >= girth { 0.0 } else { girth * (1.0 - (aside / girth) * (aside / girth)) }
    }
    :patch => fade_in(1.0 - (along * along + aside * aside).sqrt(), @shape.falloff)
  }
}

// This is true of every stamp, and rules out overflow and NaN.
spec fn Stamp.is_in_range(self) -> Bool {
  @x.abs() <= 1e5
    and @y.abs() <= 1e5
    and 0.4 <= @shrink_x <= 2.1
    and 0.4 <= @shrink_y <= 2.1
    and -1.0 <= @cos <= 1.0
    and -1.0 <= @sin <= 1.0
    and 0.4 <= @half_length <= 1e4
    and 0.4 <= @half_width <= 1e4
}

// Rises smoothly from 0 at the edge, where `depth` is 0, to 1 at `falloff` percent of the way in.
fn fade_in(depth: F64, falloff: Percent) -> F64 {
  if depth <= 0.0 { return 0.0 }
  if depth * 100.0 >= F64(falloff) { return 1.0 }
  t = depth * 100.0 / F64(falloff)
  t * t * (3.0 - 2.0 * t)
}

// **Around the center.** In every size, a shape has its whole strength at its center, and
// `Stamp.exposure` claims that it has no more anywhere.
pub proof fn is_strongest_at_center(shape: Shape, jeans: Garment, cell_mm: CellSize) {
  spec center = shape.center(jeans)
  claim shape.stamp(jeans, cell_mm).exposure(shape.panel, F64(center.0), F64(center.1))
    == shape.strength

  spec stamp = shape.stamp(jeans, cell_mm)
  prove F64(center.0) - stamp.x == 0.0 and F64(center.1) - stamp.y == 0.0
  prove 0.4 <= stamp.shrink_x <= 2.1 and 0.4 <= stamp.shrink_y <= 2.1
  prove 0.4 <= stamp.half_length <= 1e4 and 0.4 <= stamp.half_width <= 1e4
  prove stamp.reach_x >= 0.5 and stamp.reach_y >= 0.5
  prove 0.9999 <= stamp.coverage(F64(center.0), F64(center.1)) <= 1.0001
}

// What it gives to a place depends only on the size's stretch, and on where that place is from the
// center. So all of the shape moves with its landmark.
pub proof fn moves_with_center(
  shape: Shape,
  a: Garment,
  b: Garment,
  cell_mm: CellSize,
  in_a: (F64, F64),
  in_b: (F64, F64),
) {
  require a.grade == b.grade
  require identical(from_center(shape, a, in_a), from_center(shape, b, in_b))

  claim shape.stamp(a, cell_mm).exposure(shape.panel, in_a.0, in_a.1)
    == shape.stamp(b, cell_mm).exposure(shape.panel, in_b.0, in_b.1)
}

spec fn from_center(shape: Shape, jeans: Garment, place: (F64, F64)) -> (F64, F64) {
  (x, y) = shape.center(jeans)
  (place.0 - F64(x), place.1 - F64(y))
}
