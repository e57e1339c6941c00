// What a designer has to know about one size before it's marked.
import ./bed { Point }
import ./bitmap
import ./fabric { Fabric, Level, OtherFabric }
import ./grid { Cell, Grid }
import ./laser { Laser }
import ./matching { Matches }

pub data Survey {
  // These cells would weaken the cloth if the export didn't cap them at the limit. The screen and
  // the reports call them "held", but in the code only the shape in hand is that.
  over_limit_cells: Size,
  // On the master these cells' shade is unknown, and on another fabric they're unmatched.
  doubtful_cells: Size,
  // The highest exposure, and the first place that has it.
  peak: Size,
  peak_at: Point,
  marking_time: Duration,
}

pub fn is_over_limit(cell: Cell, limit: Level) -> Bool {
  cell is :cloth(exposure, _) and exposure > limit
}

pub fn of(exposed: Grid, fabric: Fabric, laser: Laser) -> Survey {
  // **Over the limit.** Every such cell is counted, and no other.
  claim result.over_limit_cells == exposed.rows.sum(row => {
    row.count(cell => cell is :cloth(exposure, _) and exposure > fabric.exposure_limit)
  })

  // So a size is flagged exactly when it has such a cell.
  claim (result.over_limit_cells > 0) == (result.peak > fabric.exposure_limit)

  // **Doubtful cells.** Every cell whose exported level is beyond the swatches is counted, as is
  // every unmatched one, and no other.
  claim result.doubtful_cells == exposed.rows.sum(row => row.count(cell => {
    cell is :cloth(exposure, is_unmatched)
      and (is_unmatched or fabric.is_beyond_swatches(min(exposure, fabric.exposure_limit)))
  }))

  claim is_peak(exposed, result.peak, result.peak_at)

  limit = fabric.exposure_limit
  shades = fabric.shades()
  (peak, peak_at) = find_peak(exposed)
  Survey {
    over_limit_cells: exposed.rows.sum(row => row.count(cell => is_over_limit(cell, limit))),
    doubtful_cells: exposed.rows.sum(row => row.count(cell => {
      cell is :cloth(_, is_unmatched)
        and (is_unmatched or shades[bitmap.intensity(cell, limit)] is none)
    })),
    peak,
    peak_at,
    marking_time: laser.marking_time(exposed, limit),
  }
}

// Says whether no cell has more than `peak`, and the one at `place` has just that, unless it's 0.
pub spec fn is_peak(exposed: Grid, peak: Int, place: Point) -> Bool {
  exposed.rows.all(row => has_at_most(row, peak))
    and (peak == 0 or (exposed.cell_at(place) is :cloth(exposure, _) and exposure == peak))
}

spec fn has_at_most(cells: [Cell], most: Int) -> Bool {
  every cell in cells {
    if cell is :cloth(exposure, _) { exposure <= most }
  }
}

fn find_peak(exposed: Grid) -> (Size, Point) {
  claim is_peak(exposed, result.0, result.1)

  var peak: Size = 0, place = Point { x: 0, y: 0 }
  for row, cells in exposed.rows {
    invariant every done in 0..row { has_at_most(exposed.rows[done], peak) }

    for column, cell in cells {
      if cell is :cloth(exposure, _) and exposure > peak {
        (peak, place) = (exposure, exposed.middle_of(column, row))
      }
    }
  }

  (peak, place)
}

// **Matched or counted.** Another fabric's counts are exactly of the master's cells whose match is
// over that fabric's limit, and of those that are unmatched.
pub proof fn counts_matches(
  master: Fabric,
  master_grid: Grid,
  other: OtherFabric,
  matches: Matches,
  laser: Laser,
) {
  require every total: Size { matching.is_match(matches.of(total), master, other, total) }

  spec fabric = other.fabric.value
  spec found = of(master_grid.matched(matches), fabric, laser)
  claim found.over_limit_cells == master_grid.rows.sum(row => row.count(cell => {
    cell is :cloth(total, _) and matches.of(total).exposure > fabric.exposure_limit
  }))

  claim found.doubtful_cells == master_grid.rows.sum(row => row.count(cell => {
    cell is :cloth(total, _) and matches.of(total).is_unmatched
  }))

  // A cell that's in neither count is given the least exposure that reaches its aim, and that aim
  // comes from a shade that's known.
  claim every total: Size {
    (exposure, level) = (matches.of(total).exposure, min(total, master.exposure_limit))
    if exposure <= fabric.exposure_limit and not matches.of(total).is_unmatched {
      not master.is_beyond_swatches(level)
        and matching.is_least_reaching(
          fabric,
          exposure,
          matching.fade_at(master, level) * other.depth,
        )
    }
  }

  prove every total: Size {
    not fabric.is_beyond_swatches(min(matches.of(total).exposure, fabric.exposure_limit))
  }

  spec exported = master_grid.matched(matches)
  count_alike(
    exported.rows,
    master_grid.rows,
    cell => cell is :cloth(exposure, _) and exposure > fabric.exposure_limit,
    cell => cell is :cloth(total, _) and matches.of(total).exposure > fabric.exposure_limit,
  )
  count_alike(
    exported.rows,
    master_grid.rows,
    cell => cell is :cloth(exposure, is_unmatched)
      and (is_unmatched or fabric.is_beyond_swatches(min(exposure, fabric.exposure_limit))),
    cell => cell is :cloth(total, _) and matches.of(total).is_unmatched,
  )
}

// Two grids have the same count if their cells pass in the same places.
proof fn count_alike(a: [List<Cell>], b: [List<Cell>], f: fn(Cell) -> Bool, g: fn(Cell) -> Bool) {
  require a.size == b.size
  require every row in 0..a.size {
    a[row].size == b[row].size
      and every column in 0..a[row].size { f(a[row][column]) == g(b[row][column]) }
  }

  claim a.sum(row => row.count(f)) == b.sum(row => row.count(g))

  if a.size > 0 { count_alike(a[..a.size - 1], b[..a.size - 1], f, g) }
}
