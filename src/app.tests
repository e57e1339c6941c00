import ./fixtures { doll_design, flood }
import ./garment { Grade }

// A generated shape is seldom in view, so this also tries it near its landmark.
fn holding(shape: Shape, grade: Grade) -> App {
  near = Shape { ..shape, across: shape.across % 50, down: shape.down % 50 }
  var wash = doll_design([each(shape, near)])
  wash.laser.cell_mm = 30
  wash.sizes[1].grade = grade
  var state = App.new(wash)
  state.step_held(1)
  state
}

fn App.held_center(self) -> (Int, Int) { @design.shapes[0].center(@jeans()) }

// A stretched offset can't reach every millimeter, so a shape may land one away.
fn is_along_step(from: Int, to: Int, step_mm: Int) -> Bool {
  min(step_mm, 0) - 1 <= to - from <= max(step_mm, 0) + 1
}

test "wherever a shape is, another landmark leaves it there" (shape: Shape, grade: Grade) {
  var state = holding(shape, grade)
  before = state.held_center()
  state.step_landmark(each(-1, 1))
  after = state.held_center()
  expect is_along_step(before.0, after.0, 0) and is_along_step(before.1, after.1, 0)
}

test "wherever a shape is, an arrow moves it only that way, and by a step at most" (
  shape: Shape,
  grade: Grade,
) {
  var state = holding(shape, grade)
  (right, down) = each((-1, 0), (1, 0), (0, -1), (0, 1))
  before = state.held_center()
  state.move(right, down)
  after = state.held_center()
  expect is_along_step(before.0, after.0, right * (10 * grade.across).ceil_div(100))
  expect is_along_step(before.1, after.1, down * (10 * grade.down).ceil_div(100))
}

test "a landmark that's too far for an offset is refused" {
  distant = Shape { ..flood(:front_left, 9), down: shape.max_offset }
  var state = App.new(doll_design([distant]))
  state.step_held(1)
  state.step_landmark(-1)
  expect state.design.shapes == [distant] and state.notice.contains("thigh is too far")
}
