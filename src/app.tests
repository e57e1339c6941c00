import ./fixtures { Sketch, doll_design, flood }
import ./garment { Grade, Panel }

// A generated shape is seldom in view, so this also tries it near its landmark.
fn holding(shape: Shape, grade: Grade) -> App {
  near = Shape { ..shape, across: shape.across % 50, down: shape.down % 50 }
  var design = doll_design([each(shape, near)])
  design.laser.cell_mm = 30
  design.sizes[1].grade = grade
  var state = App.new(design)
  state.step_held(1)
  state
}

fn App.held_center(self) -> (Int, Int) { @design.shapes[0].center(@jeans()) }

// A stretched offset can't reach every millimeter, so a shape may land one away.
fn is_along_step(from: Int, to: Int, step_mm: Int) -> Bool {
  min(step_mm, 0) - 1 <= to - from <= max(step_mm, 0) + 1
}

test "wherever a shape is, another landmark leaves it there" (shape: Shape, grade: Grade) {
  var state = holding(shape, grade)
  before = state.held_center()
  state.step_landmark(each(-1, 1))
  after = state.held_center()
  expect is_along_step(before.0, after.0, 0) and is_along_step(before.1, after.1, 0)
}

test "wherever a shape is, an arrow moves it only that way, and by a step at most" (
  shape: Shape,
  grade: Grade,
) {
  var state = holding(shape, grade)
  (right, down) = each((-1, 0), (1, 0), (0, -1), (0, 1))
  before = state.held_center()
  state.move(right, down)
  after = state.held_center()
  expect is_along_step(before.0, after.0, right * (10 * grade.across).ceil_div(100))
  expect is_along_step(before.1, after.1, down * (10 * grade.down).ceil_div(100))
}

type DollDepth = Int where 0 <= it < 60

test "a shape that's carried onto another panel is tied to the nearest landmark there" (
  landmark: Landmark,
  y: DollDepth,
) {
  // In this size the front left's knee is lower than its neighbors', so the panel matters.
  (panel, x, right, reached) = each(
    (Panel.front_right, 35, 1, Panel.front_left),
    (Panel.front_left, 45, -1, Panel.front_right),
    (Panel.back_left, 125, 2, Panel.back_right),
  )
  var design = doll_design([])
  design.sizes.truncate(1)
  jeans = copy design.sizes[0]
  design.shapes.push(flood(panel, 9).tied(jeans, panel, landmark, (x, y)) else panic("it's near"))
  var state = App.new(design)
  state.step_held(1)
  state.move(right, 0)

  // A panel's landmarks are all on one upright line.
  carried = state.design.shapes[0]
  expect carried.panel == reached and state.held_center() == (x + 10 * right, y)
  expect Landmark.all.all(
    other => carried.down.abs() <= (jeans.landmark(reached, other).y - y).abs()
  )
}

test "a landmark that's too far for an offset is refused" {
  distant = Shape { ..flood(:front_left, 9), down: shape.max_offset }
  var state = App.new(doll_design([distant]))
  state.step_held(1)
  state.step_landmark(-1)
  expect state.design.shapes == [distant]
    and state.notices.shown[0].text.contains("thigh is too far")
}

// These are few, so that there are many ties.
type Reach = Int where -3 <= it <= 3

test "a twin is flipped top to bottom if its leg lies across the bed, and else left to right" (
  sketch: Sketch,
  grade: Grade,
  across: Reach,
  down: Reach,
) {
  shape = sketch.shape()
  var design = doll_design([shape])
  design.laser.cell_mm = 30

  // Only the held shape's panel is turned, and only in the size that's shown.
  edit shown = design.sizes[1]
  shown.grade = grade
  edit turned = match shape.panel {
    :front_right => shown.front_right
    :front_left => shown.front_left
    :back_left => shown.back_left
    :back_right => shown.back_right
  }

  turned.landmarks.waist = Point { x: 30, y: 30 }
  turned.landmarks.hem = Point { x: 30 + across, y: 30 + down }
  var state = App.new(design)
  state.step_held(1)
  state.mirror()
  [first, twin] = state.design.shapes else panic("m adds one shape")
  expect first == shape and twin.panel == garment.twin(shape.panel)

  (flip_x, flip_y) = if across.abs() > down.abs() { (1.0, -1.0) } else { (-1.0, 1.0) }
  for column in -60..=60 by 3 {
    for row in -60..=60 by 3 {
      // On a hard edge itself, rounding decides which side a place is on, so these are off it.
      (x, y) = (F64(column) + 0.31831, F64(row) + 0.57722)
      difference = state.exposure_from_landmark(shape, x, y)
        - state.exposure_from_landmark(twin, flip_x * x, flip_y * y)
      expect difference.abs() <= 1  // The sines may round differently.
    }
  }
}

fn App.exposure_from_landmark(self, shape: Shape, right: F64, down: F64) -> Int {
  anchor = @jeans().landmark(shape.panel, shape.landmark)
  shape.stamp(@jeans(), 1).exposure(shape.panel, F64(anchor.x) + right, F64(anchor.y) + down)
}

// Panels that are drawn from these often share a seam, overlap, or have a narrow gap between them.
type Start = Int where 10 <= it <= 16
type Length = Int where 1 <= it <= 5
data Scrap { left: Start, top: Start, width: Length, height: Length }

fn Scrap.outline(self) -> garment.Outline {
  corners: List<(Int, Int)> = [(0, 0), (@width, 0), (@width, @height), (0, @height)]
  corners.map(((x, y)) => Point { x: @left + x, y: @top + y })
}

// As with a cell's center, a place on the right or bottom edge belongs to what lies beyond.
fn Scrap.has(self, place: (Int, Int)) -> Bool {
  0 <= place.0 - @left < @width and 0 <= place.1 - @top < @height
}

fn Scrap.squared_distance(self, place: (Int, Int)) -> Int {
  (x, y) = (place.0 - @left, place.1 - @top)
  (x - x.clamp(0, @width)).pow(2) + (y - y.clamp(0, @height)).pow(2)
}

test "a step changes a shape's panel just if it takes it onto another, or farther over one" (
  scraps: [Scrap; 4],
  own: Panel,
  grade: Grade,
  step_mm: Length,
) {
  var design = doll_design([])
  design.laser.cell_mm = 30
  edit shown = design.sizes[1]
  shown.grade = each(Grade {}, grade)
  shown.front_right.outline = scraps[0].outline()
  shown.front_left.outline = scraps[1].outline()
  shown.back_left.outline = scraps[2].outline()
  shown.back_right.outline = scraps[3].outline()
  (jeans, home) = (copy design.sizes[1], scraps[Int(own)])
  for x in 11..=20 {
    for y in 11..=20 {
      shape = flood(own, 9).tied(jeans, own, :hem, (x, y)) else panic("it's near")
      for (right, down) in [(-step_mm, 0), (step_mm, 0), (0, -step_mm), (0, step_mm)] {
        var state = App.new(Design { ..design, shapes: [shape] })
        state.step_zoom(3)
        state.step_held(1)
        state.move(right, down)

        kept = Shape { ..shape, across: shape.across + right, down: shape.down + down }
        (from, to) = (shape.center(jeans), kept.center(jeans))
        under = scraps.find_where(scrap => scrap.has(to))
        is_no_farther_over = under == scraps.find_where(scrap => scrap.has(from))
          and home.squared_distance(to) <= home.squared_distance(from)
        if under is some(index) and home.squared_distance(to) > 0 and not is_no_farther_over {
          expect state.design.shapes[0].panel == Panel.all[index]
        } else {
          expect state.design.shapes == [kept]
        }
      }
    }
  }
}
