import ./fixtures { doll_jeans, flood }
import ./sample
import ./shape { Shape }

// The sample fabric has swatches up to 170, and a limit of 200.
fn survey_of(shapes: [Shape], fabric: Fabric = sample.indigo()) -> Survey {
  of(grid.expose(doll_jeans(), shapes, 10), fabric, sample.machine())
}

test "two safe shapes are over the limit where they overlap" {
  dot = Shape { ..flood(:back_left, 101), across: 5, down: 5, length: 4, width: 4 }
  expect survey_of([dot]).over_limit_cells == 0
  found = survey_of([flood(:back_left, 100), dot])
  expect found.over_limit_cells == 1
    and found.peak == 201
    and found.peak_at == Point { x: 115, y: 35 }
}

test "a total that's exactly the limit isn't over it" {
  expect survey_of([flood(:back_left, 100), flood(:back_left, 100)]).over_limit_cells == 0
}

test "a shade is unknown from just past the last swatch" {
  expect survey_of([flood(:back_left, 170)]).doubtful_cells == 0
  expect survey_of([flood(:back_left, 171)]).doubtful_cells == 24
}

test "a cell that's held at the limit has the limit's shade" {
  found = survey_of([flood(:back_left, 255)], Fabric { ..sample.indigo(), exposure_limit: 150 })
  expect found.over_limit_cells == 24 and found.doubtful_cells == 0
}

test "with no unmarked swatch, even the unmarked cloth is unknown" {
  var fabric = sample.indigo()
  fabric.swatches.remove(0)
  expect survey_of([], fabric).doubtful_cells == 4 * 24 - 6
}
