fn outline(points: [(Mm, Mm)]) -> List<Point> { points.map(((x, y)) => Point { x, y }) }

test "a point reads back as it's written" (point: Point) { expect Point.read("{point}") == point }

expect Point.read("12, 3000") == Point { x: 12, y: 3000 }
expect Point.read(each("", "12", "12,", "-1,5", "5,3001", "1.5,2", "1,2,3")) is none

expect point_at((0, 3000)) == Point { x: 0, y: 3000 }
expect point_at(each((-1, 0), (0, -1), (3001, 0), (0, 3001))) is none

test "a line through a notch is inside the outline twice" {
  notched = outline([(0, 0), (40, 0), (40, 20), (20, 10), (0, 20)])
  expect stretches_inside(notched, 5.0) == [(0.0, 40.0)]
  expect stretches_inside(notched, 15.0) == [(0.0, 10.0), (30.0, 40.0)]
  expect stretches_inside(notched, 25.0).is_empty()
}

test "a line through two corners crosses each of them once" {
  diamond = outline([(10, 0), (20, 10), (10, 20), (0, 10)])
  expect stretches_inside(diamond, 10.0) == [(0.0, 20.0)]
}
