// What a designer has to know about one size before it's marked.
import ./bed { Point }
import ./bitmap
import ./fabric { Fabric, Level }
import ./grid { Cell, Grid }
import ./laser { Laser }

pub data Survey {
  // These cells would weaken the cloth if the export didn't hold them at the limit.
  weak_cells: Size,
  unknown_cells: Size,
  // The highest total, and the first place that has it.
  peak: Size,
  peak_at: Point,
  marking_time: Duration,
}

pub fn is_weak(cell: Cell, limit: Level) -> Bool { cell is :cloth(total) and total > limit }

pub fn of(exposed: Grid, fabric: Fabric, laser: Laser) -> Survey {
  // **Weak spots.** Every cell that's over the limit is counted, and no other.
  claim result.weak_cells == exposed.rows.sum(row => {
    row.count(cell => cell is :cloth(total) and total > fabric.exposure_limit)
  })

  limit = fabric.exposure_limit
  shades = fabric.shades()
  (peak, peak_at) = find_peak(exposed)
  Survey {
    weak_cells: exposed.rows.sum(row => row.count(cell => is_weak(cell, limit))),
    unknown_cells: exposed.rows.sum(row => row.count(cell => {
      cell is :cloth(_) and shades[bitmap.intensity(cell, limit)] is none
    })),
    peak,
    peak_at,
    marking_time: laser.marking_time(exposed, limit),
  }
}

fn find_peak(exposed: Grid) -> (Size, Point) {
  var peak: Size = 0, place = Point { x: 0, y: 0 }
  for row, cells in exposed.rows {
    for column, cell in cells {
      if cell is :cloth(total) and total > peak {
        (peak, place) = (total, exposed.middle_of(column, row))
      }
    }
  }

  (peak, place)
}
