// One size of jeans, as it lies on the laser's bed.
import json { Json }
import ./bed { Area, Mm, Point }

// Left and right are the wearer's.
pub table Panel | title: Str {
  front_right   | "front right"
  front_left    | "front left"
  back_left     | "back left"
  back_right    | "back right"
}

// Returns the same panel of the other leg.
pub table twin(panel: Panel) -> Panel {
  :front_right => :front_left
  :front_left  => :front_right
  :back_left   => :back_right
  :back_right  => :back_left
}

pub type Landmark = waist | pocket | crotch | thigh | knee | hem

// Every piece has every landmark, so a shape has its place in every size.
pub data Landmarks {
  waist: Point,
  pocket: Point,
  crotch: Point,
  thigh: Point,
  knee: Point,
  hem: Point,
}

// The cloth of one panel.
pub data Piece {
  outline: Outline,
  landmarks: Landmarks,
  // These lines are only drawn, to help the designer.
  stitching: List<List<Point>> = [],
}

pub type Outline = List<Point>
  where it.size >= 3, "must have at least three points",
    it.any(point => point.x != it[0].x) and it.any(point => point.y != it[0].y),
    "must have some width and some height"

// Something on the cloth that the laser must never hit.
pub type Trim = rivet(Rivet) | label(Label)
pub Trim is Json { tag = :member("kind") }

pub data Rivet { center: Point, radius: Mm }

// The corners are any two that are opposite each other.
pub data Label { corner: Point, opposite: Point }

// How far shapes are stretched in this size, in percent.
pub data Grade { across: Stretch = 100, down: Stretch = 100 }
pub type Stretch = Int where 50 <= it <= 200

// This also names the size's exported file.
pub type SizeName = Text where is_size_name(it), "must be made of A to Z, a to z, digits, - and _"

pub fn is_size_name(name: Str) -> Bool {
  not name.is_empty() and name.bytes.all(b => b.is_letter() or b.is_digit() or b is '-' | '_')
}

pub data Garment {
  name: SizeName,
  grade: Grade = Grade {},
  trims: List<Trim>,
  front_right: Piece,
  front_left: Piece,
  back_left: Piece,
  back_right: Piece,
}

pub fn Garment.piece(self, panel: Panel) -> read Piece {
  match panel {
    :front_right => @front_right
    :front_left => @front_left
    :back_left => @back_left
    :back_right => @back_right
  }
}

pub fn Garment.landmark(self, panel: Panel, landmark: Landmark) -> Point {
  landmarks = @piece(panel).landmarks
  match landmark {
    :waist => landmarks.waist
    :pocket => landmarks.pocket
    :crotch => landmarks.crotch
    :thigh => landmarks.thigh
    :knee => landmarks.knee
    :hem => landmarks.hem
  }
}

pub fn Garment.nearest_landmark(self, panel: Panel, point: Point) -> Landmark {
  Landmark.all.min_by(landmark => @landmark(panel, landmark).squared_distance(point))
    else panic("there are landmarks")
}

// Which way a leg lies on the bed. An upright one may have its waist at the top or the bottom.
pub type Orientation = upright | sideways

pub fn Garment.orientation(self, panel: Panel) -> Orientation {
  (waist, hem) = (@landmark(panel, :waist), @landmark(panel, :hem))
  if (hem.x - waist.x).abs() > (hem.y - waist.y).abs() { :sideways } else { :upright }
}

// Returns the bottom right corner of the part of the bed that the garment takes up.
pub fn Garment.far_corner(self) -> Point {
  // No outline goes beyond it, so a grid leaves out no cloth.
  claim every panel: Panel {
    every point in @piece(panel).outline { point.x <= result.x and point.y <= result.y }
  }

  var corner = Point { x: 0, y: 0 }
  for panel in Panel.all {
    for point in @piece(panel).outline {
      corner = Point { x: max(corner.x, point.x), y: max(corner.y, point.y) }
    }
  }

  corner
}

// The panels that a level line across the bed runs over.
pub type Section { stretches: List<(Panel, F64, F64)> }

pub fn Garment.section(self, y: F64) -> Section {
  stretches = Panel.all.flat_map(panel => {
    bed.stretches_inside(@piece(panel).outline, y).map(((from, to)) => (panel, from, to))
  })

  Section { stretches }
}

pub fn Section.panel_at(self, x: F64) -> Panel? {
  (try @stretches.first_where(((_, from, to)) => from <= x < to)).0
}

pub fn Garment.panel_at(self, point: Point) -> Panel? {
  @section(F64(point.y)).panel_at(F64(point.x))
}

// Says whether any part of the trim is on a panel, or on its edge.
pub fn Garment.has_cloth_under(self, trim: Trim) -> Bool {
  Panel.all.any(panel => {
    outline = @piece(panel).outline
    match trim {
      :rivet(Rivet { center, radius }) =>
        center.squared_distance_outside(outline) <= F64(radius * radius)
      :label(Label { corner, opposite }) => bed.rectangle_meets(outline, corner, opposite)
    }
  })
}

pub spec fn Trim.covers(self, point: Point) -> Bool {
  match self {
    :rivet(Rivet { center, radius }) => (point.x - center.x) * (point.x - center.x)
        + (point.y - center.y) * (point.y - center.y)
      <= radius * radius
    :label(Label { corner: a, opposite: b }) => (a.x <= point.x <= b.x or b.x <= point.x <= a.x)
      and (a.y <= point.y <= b.y or b.y <= point.y <= a.y)
  }
}

// Returns whether any part of the trim is in the area, or on its edge.
pub fn Trim.touches(self, area: Area) -> Bool {
  claim if area.has_part_of_bed() {
    result == any point: Point { area.has(point) and @covers(point) }
  }

  // If any point of the trim is in the area, this one is.
  spec start = match self {
    :rivet(Rivet { center, .. }) => center
    :label(Label { corner, .. }) => corner
  }

  spec witness = bed.nearest_point(
    max(area.left, min(start.x, area.right)),
    max(area.top, min(start.y, area.bottom)),
  )
  prove if area.has_part_of_bed() { area.has(witness) }
  prove every point: Point {
    if area.has(point) and @covers(point) { @covers(witness) }
  }

  match self {
    :rivet(Rivet { center, radius }) => {
      nearest = bed.nearest_point(
        max(area.left, min(center.x, area.right)),
        max(area.top, min(center.y, area.bottom)),
      )
      nearest.squared_distance(center) <= radius * radius
    }
    :label(Label { corner: a, opposite: b }) => min(a.x, b.x) <= area.right
      and area.left <= max(a.x, b.x)
      and min(a.y, b.y) <= area.bottom
      and area.top <= max(a.y, b.y)
  }
}
