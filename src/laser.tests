import ./bed
import ./fixtures { doll_jeans, flood }
import ./garment { Garment }
import ./shape { Shape }

const machine = Laser {
  cell_mm: 10,
  sweep_mm_per_second: 1000,
  row_change_microseconds: 5000,
  dwell_microseconds: 2,
}

fn time_for(shapes: [Shape], cell_mm: CellSize, limit: Level) -> Duration {
  machine.marking_time(grid.expose(doll_jeans(), shapes, cell_mm), limit)
}

test "a blank design takes no time" { expect time_for([], 10, 200) == 0s }

test "the time is that of the rows, the sweeps and the dwell" {
  // There are 6 rows of 40 mm, and 2,400 square millimeters at level 50.
  expect time_for([flood(:front_left, 50)], 10, 200) == 30ms + 240ms + 240ms

  // Smaller cells add rows to sweep, but no dwell.
  expect time_for([flood(:front_left, 50)], 5, 200) == 60ms + 480ms + 240ms
}

test "the beam sweeps over a gap between two marks" {
  expect time_for([flood(:front_left, 50), flood(:back_left, 50)], 10, 200) == 30ms + 540ms + 480ms
}

test "exposure that's held back takes no time" {
  expect time_for([flood(:front_left, 250)], 10, 50) == time_for([flood(:front_left, 50)], 10, 50)
}

test "the slowest machine on the largest cloth doesn't overflow" {
  var jeans = Garment { ..doll_jeans(), trims: [] }
  jeans.front_right.outline =
    [(0, 0), (3000, 0), (3000, 3000), (0, 3000)].map(((x, y)) => bed.Point { x, y })
  jeans.front_right.landmarks.knee = bed.Point { x: 1500, y: 1500 }
  slowest = Laser {
    cell_mm: 3000,
    sweep_mm_per_second: 1,
    row_change_microseconds: 1_000_000,
    dwell_microseconds: 1_000_000,
  }

  exposed = grid.expose(jeans, [flood(:front_right, 255)], 3000)
  expect slowest.marking_time(exposed, 255) == 1s + 3000s + 1s * (255 * 3000 * 3000)
}

test time_text {
  0s   => "0 min 00 s"
  1ms  => "0 min 01 s"
  125s => "2 min 05 s"
}
