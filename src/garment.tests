import ./fixtures { doll_jeans }
import ./sample

fn square(left: Int, top: Int) -> Area { Area { left, top, right: left + 2, bottom: top + 2 } }

test "a rivet touches the cells that it reaches, and not the corners of its square" {
  rivet = Trim.rivet(Rivet { center: Point { x: 20, y: 20 }, radius: 5 })
  expect rivet.touches(square(19, 19)) and rivet.touches(square(25, 19))
  expect rivet.touches(square(23, 24))
  expect not rivet.touches(square(26, 19)) and not rivet.touches(square(24, 24))
}

test "a rivet that's smaller than a cell touches it" {
  expect Trim.rivet(Rivet { center: Point { x: 21, y: 21 }, radius: 0 }).touches(square(20, 20))
}

test "a label may be given by its corners in either order" {
  a = Point { x: 10, y: 40 }
  b = Point { x: 30, y: 20 }
  label = Trim.label(each(Label { corner: a, opposite: b }, Label { corner: b, opposite: a }))
  expect label.touches(square(15, 25)) and label.touches(square(8, 18))
  expect not label.touches(square(7, 25)) and not label.touches(square(15, 41))
}

test "each landmark of the sample jeans is on its own panel" {
  for jeans in sample.sizes() {
    for panel in Panel.all {
      for landmark in Landmark.all {
        point = jeans.landmark(panel, landmark)
        expect jeans.panel_at(point) == panel
        expect jeans.nearest_landmark(panel, point) == landmark
      }
    }
  }
}

test "panels and landmarks are found by their names" {
  jeans = doll_jeans()
  expect [Panel.front_right, :front_left, :back_left, :back_right].map(
    panel => jeans.landmark(panel, :knee).x
  ) == [20, 60, 110, 160]
  expect [Landmark.waist, :pocket, :crotch, :thigh, :knee, :hem].map(
    landmark => jeans.landmark(:back_left, landmark).y
  ) == [0, 10, 15, 20, 30, 55]
}

test twin {
  :front_right => :front_left
  :front_left  => :front_right
  :back_left   => :back_right
  :back_right  => :back_left
}

test "there's no panel between the legs" {
  jeans = sample.sizes()[0]
  right = jeans.landmark(:front_right, :knee)
  left = jeans.landmark(:front_left, :knee)
  expect jeans.panel_at(Point { x: (left.x + right.x) / 2, y: left.y }) is none
}

expect SizeName.of(each("", "32/34", "..", "W 32")) is none
expect SizeName.of("W32-L34") is not none

type Radius = Int where 0 <= it <= 400

test "a rivet of any size reaches just as far as its radius" (radius: Radius) {
  rivet = Trim.rivet(Rivet { center: Point { x: 500, y: 500 }, radius })
  expect rivet.touches(square(500 + radius, 499))
  expect not rivet.touches(square(501 + radius, 499))
}
