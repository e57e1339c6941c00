// What a designer has to know about one size before it's marked.
import ./bed { Point }
import ./bitmap
import ./fabric { Fabric, Level }
import ./grid { Cell, Grid }
import ./laser { Laser }

pub data Survey {
  // These cells would weaken the cloth if the export didn't hold them at the limit.
  weak_cells: Size,
  // On another fabric every shade is known, and these are the unmatched cells.
  unknown_cells: Size,
  // The highest total, and the first place that has it.
  peak: Size,
  peak_at: Point,
  marking_time: Duration,
}

pub fn is_weak(cell: Cell, limit: Level) -> Bool { cell is :cloth(total, _) and total > limit }

pub fn of(exposed: Grid, fabric: Fabric, laser: Laser) -> Survey {
  // **Weak spots.** Every cell that's over the limit is counted, and no other.
  claim result.weak_cells == exposed.rows.sum(row => {
    row.count(cell => cell is :cloth(total, _) and total > fabric.exposure_limit)
  })

  // So a size is flagged exactly when it has such a cell.
  claim (result.weak_cells > 0) == (result.peak > fabric.exposure_limit)

  // **Unknown shades.** Every cell whose exported level is beyond the swatches is counted, as is
  // every unmatched one, and no other.
  claim result.unknown_cells == exposed.rows.sum(row => row.count(cell => {
    cell is :cloth(total, is_unmatched)
      and (is_unmatched or fabric.is_beyond_swatches(min(total, fabric.exposure_limit)))
  }))

  claim is_peak(exposed, result.peak, result.peak_at)

  limit = fabric.exposure_limit
  shades = fabric.shades()
  (peak, peak_at) = find_peak(exposed)
  Survey {
    weak_cells: exposed.rows.sum(row => row.count(cell => is_weak(cell, limit))),
    unknown_cells: exposed.rows.sum(row => row.count(cell => {
      cell is :cloth(_, is_unmatched)
        and (is_unmatched or shades[bitmap.intensity(cell, limit)] is none)
    })),
    peak,
    peak_at,
    marking_time: laser.marking_time(exposed, limit),
  }
}

// Says whether no cell has more than `peak`, and the one at `place` has just that, unless it's 0.
pub spec fn is_peak(exposed: Grid, peak: Int, place: Point) -> Bool {
  exposed.rows.all(row => has_at_most(row, peak))
    and (peak == 0 or (exposed.cell_at(place) is :cloth(total, _) and total == peak))
}

spec fn has_at_most(cells: [Cell], most: Int) -> Bool {
  every cell in cells {
    if cell is :cloth(total, _) { total <= most }
  }
}

fn find_peak(exposed: Grid) -> (Size, Point) {
  claim is_peak(exposed, result.0, result.1)

  var peak: Size = 0, place = Point { x: 0, y: 0 }
  for row, cells in exposed.rows {
    invariant every done in 0..row { has_at_most(exposed.rows[done], peak) }

    for column, cell in cells {
      if cell is :cloth(total, _) and total > peak {
        (peak, place) = (total, exposed.middle_of(column, row))
      }
    }
  }

  (peak, place)
}
