import ./fixtures { Sketch, doll_design, flood }
import ./garment { Grade, Panel }

// A generated shape is seldom in view, so this also tries it near its landmark.
fn holding(shape: Shape, grade: Grade) -> App {
  near = Shape { ..shape, across: shape.across % 50, down: shape.down % 50 }
  var wash = doll_design([each(shape, near)])
  wash.laser.cell_mm = 30
  wash.sizes[1].grade = grade
  var state = App.new(wash)
  state.step_held(1)
  state
}

fn App.held_center(self) -> (Int, Int) { @design.shapes[0].center(@jeans()) }

// A stretched offset can't reach every millimeter, so a shape may land one away.
fn is_along_step(from: Int, to: Int, step_mm: Int) -> Bool {
  min(step_mm, 0) - 1 <= to - from <= max(step_mm, 0) + 1
}

test "wherever a shape is, another landmark leaves it there" (shape: Shape, grade: Grade) {
  var state = holding(shape, grade)
  before = state.held_center()
  state.step_landmark(each(-1, 1))
  after = state.held_center()
  expect is_along_step(before.0, after.0, 0) and is_along_step(before.1, after.1, 0)
}

test "wherever a shape is, an arrow moves it only that way, and by a step at most" (
  shape: Shape,
  grade: Grade,
) {
  var state = holding(shape, grade)
  (right, down) = each((-1, 0), (1, 0), (0, -1), (0, 1))
  before = state.held_center()
  state.move(right, down)
  after = state.held_center()
  expect is_along_step(before.0, after.0, right * (10 * grade.across).ceil_div(100))
  expect is_along_step(before.1, after.1, down * (10 * grade.down).ceil_div(100))
}

type DollDepth = Int where 0 <= it < 60

test "a shape that's carried onto another panel is tied to the nearest landmark there" (
  landmark: Landmark,
  y: DollDepth,
) {
  // In this size the front left's knee is lower than its neighbors', so the panel matters.
  (panel, x, right, reached) = each(
    (Panel.front_right, 35, 1, Panel.front_left),
    (Panel.front_left, 45, -1, Panel.front_right),
    (Panel.back_left, 125, 2, Panel.back_right),
  )
  var wash = doll_design([])
  wash.sizes.truncate(1)
  jeans = copy wash.sizes[0]
  wash.shapes.push(flood(panel, 9).tied(jeans, panel, landmark, (x, y)) else panic("it's near"))
  var state = App.new(wash)
  state.step_held(1)
  state.move(right, 0)

  // A panel's landmarks are all on one upright line.
  carried = state.design.shapes[0]
  expect carried.panel == reached and state.held_center() == (x + 10 * right, y)
  expect Landmark.all.all(
    other => carried.down.abs() <= (jeans.landmark(reached, other).y - y).abs()
  )
}

test "a landmark that's too far for an offset is refused" {
  distant = Shape { ..flood(:front_left, 9), down: shape.max_offset }
  var state = App.new(doll_design([distant]))
  state.step_held(1)
  state.step_landmark(-1)
  expect state.design.shapes == [distant] and state.notice.contains("thigh is too far")
}

// These are few, so that there are many ties.
type Reach = Int where -3 <= it <= 3

test "a twin is flipped top to bottom if its leg lies across the bed, and else left to right" (
  sketch: Sketch,
  grade: Grade,
  across: Reach,
  down: Reach,
) {
  shape = sketch.shape()
  var wash = doll_design([shape])
  wash.laser.cell_mm = 30

  // Only the held shape's panel is turned, and only in the size that's shown.
  edit shown = wash.sizes[1]
  shown.grade = grade
  edit turned = match shape.panel {
    :front_right => shown.front_right
    :front_left => shown.front_left
    :back_left => shown.back_left
    :back_right => shown.back_right
  }

  turned.landmarks.waist = Point { x: 30, y: 30 }
  turned.landmarks.hem = Point { x: 30 + across, y: 30 + down }
  var state = App.new(wash)
  state.step_held(1)
  state.mirror()
  [first, twin] = state.design.shapes else panic("m adds one shape")
  expect first == shape and twin.panel == garment.twin(shape.panel)

  (flip_x, flip_y) = if across.abs() > down.abs() { (1.0, -1.0) } else { (-1.0, 1.0) }
  for column in -60..=60 by 3 {
    for row in -60..=60 by 3 {
      // On a hard edge itself, rounding decides which side a place is on, so these are off it.
      (x, y) = (F64(column) + 0.31831, F64(row) + 0.57722)
      difference = state.exposure_from_landmark(shape, x, y)
        - state.exposure_from_landmark(twin, flip_x * x, flip_y * y)
      expect difference.abs() <= 1  // The sines may round differently.
    }
  }
}

fn App.exposure_from_landmark(self, shape: Shape, right: F64, down: F64) -> Int {
  anchor = @jeans().landmark(shape.panel, shape.landmark)
  shape.stamp(@jeans(), 1).exposure(shape.panel, F64(anchor.x) + right, F64(anchor.y) + down)
}
