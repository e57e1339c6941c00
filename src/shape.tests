import ./sample

const crease = Shape {
  kind: :crease,
  panel: :front_left,
  landmark: :knee,
  length: 100,
  width: 20,
  strength: 100,
}

const patch = Shape { ..crease, kind: :patch, width: 60 }

type SizeIndex = Int where 0 <= it < 5
type Near = Int where -150 <= it <= 150

// Returns the exposure this far from the shape's center, in the size that isn't stretched.
fn exposure_near(shape: Shape, right: Int, down: Int) -> Level {
  jeans = sample.sizes()[2]
  (x, y) = shape.center(jeans)
  shape.stamp(jeans, 2).exposure(shape.panel, F64(x + right), F64(y + down))
}

test "a crease gets narrower and fainter toward both ends" {
  side = each(-1, 1)
  expect [0, 25, 45, 50].map(right => exposure_near(crease, side * right, 0)) == [100, 71, 17, 0]
  expect [0, 5, 9, 10].map(down => exposure_near(crease, 0, side * down)) == [100, 75, 19, 0]
  expect exposure_near(crease, side * 40, 5) == 0
}

test "a patch fades all round, unless it has no falloff" {
  expect exposure_near(patch, 0, 0) == 100
  expect exposure_near(patch, 25, 0) == 50 and exposure_near(patch, 0, -15) == 50
  expect exposure_near(Shape { ..patch, falloff: 0 }, 49, 0) == 100
  expect exposure_near(Shape { ..patch, falloff: 0 }, 40, 25) == 0
}

test "a shape turns clockwise, and a bend lowers its ends" {
  turned = Shape { ..crease, angle: 45 }
  expect exposure_near(turned, 20, 20) > 0 and exposure_near(turned, 20, -20) == 0
  bent = Shape { ..crease, bend: 80 }
  expect exposure_near(bent, each(-25, 25), 20) == 71 and exposure_near(bent, 25, 0) == 0
}

test "a shape turns by the true sine and cosine of every angle" {
  for angle in 0..360 {
    radians = F64(angle).to_radians()
    expect cos_and_sin(angle) == (radians.cos(), radians.sin())
  }
}

test "the tips are at the ends of a turned and bent shape" {
  shape = Shape { ..crease, angle: 90, bend: 10 }
  (x, y) = shape.center(sample.sizes()[2])
  expect shape.stamp(sample.sizes()[2], 2).tips() == [(x - 10, y - 50), (x - 10, y + 50)]
}

test "a shape marks only its own panel" {
  stamp = patch.stamp(sample.sizes()[2], 2)
  expect stamp.exposure(:front_right, stamp.x, stamp.y) == 0
}

test "a shape on the knee is on the knee in every size, and grows with the size" {
  sizes = sample.sizes()
  for jeans in sizes {
    knee = jeans.landmark(:front_left, :knee)
    expect patch.stamp(jeans, 2).exposure(:front_left, F64(knee.x), F64(knee.y)) == 100
  }

  (small, large) = (patch.stamp(sizes[0], 2), patch.stamp(sizes[4], 2))
  expect small.exposure(:front_left, small.x + 48.0, small.y) == 0
  expect large.exposure(:front_left, large.x + 48.0, large.y) > 0
}

test "a stamp's reach cuts nothing off it" (
  angle: Degrees,
  bend: Near,
  kind: Kind,
  size: SizeIndex,
) {
  stamp = Shape { ..patch, kind, angle, bend, falloff: 0 }.stamp(sample.sizes()[size], 2)
  for step in -40..=40 {
    for side in [-1.0, 1.0] {
      expect stamp.coverage(stamp.x + side * stamp.reach_x, stamp.y + F64(step * 5)) == 0.0
      expect stamp.coverage(stamp.x + F64(step * 5), stamp.y + side * stamp.reach_y) == 0.0
    }
  }
}

test "tying a shape to any landmark puts it where it was asked for" (
  point: Point,
  panel: Panel,
  landmark: Landmark,
  grade: garment.Grade,
) {
  jeans = Garment { ..sample.sizes()[0], grade }
  shape = crease.tied(jeans, panel, landmark, (point.x, point.y)) else panic("it's on the bed")
  (x, y) = shape.center(jeans)
  expect (x - point.x).abs() <= 1 and (y - point.y).abs() <= 1
}

test "a mirror image lies the other way on the other leg" (angle: Degrees, across: Near) {
  shape = Shape { ..patch, angle, across, bend: 15 }
  jeans = sample.sizes()[2]
  fly = jeans.front_left.outline[0].x
  expect shape.center(jeans).0 - fly == fly - shape.mirrored(:upright).center(jeans).0
  for (right, down) in [(20, 10), (-30, 5), (10, -25)] {
    difference =
      Int(exposure_near(shape, right, down)) - exposure_near(shape.mirrored(:upright), -right, down)
    expect difference.abs() <= 1  // The sines may round differently.
  }

  expect shape.mirrored(:upright).mirrored(:upright) == shape
}
