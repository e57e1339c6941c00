// The marking machine, and how long it takes.
import ./bed { CellSize }
import ./bitmap
import ./fabric { Level }
import ./grid { Cell, Grid }

// This leaves room for any real machine, and keeps the longest marking time within an Int.
pub type Rate = Int where 0 <= it <= 1_000_000

pub data Laser {
  cell_mm: CellSize,
  sweep_mm_per_second: Rate,
  row_change_microseconds: Rate,
  // The time that it takes to give one level of exposure to a square millimeter.
  dwell_microseconds: Rate,
} where sweep_mm_per_second > 0, "must have a sweep_mm_per_second above 0"

// The beam skips blank rows. On the others it sweeps from the first marked cell to the last, and
// dwells on each in proportion to its intensity.
pub fn Laser.marking_time(self, exposed: Grid, limit: Level) -> Duration {
  var marked_rows = 0, swept_cells = 0, levels = 0
  for row in exposed.rows {
    first = row.find_where(cell => is_marked(cell, limit)) else continue
    last = row.find_last_where(cell => is_marked(cell, limit)) else panic("the first is marked")
    marked_rows += 1
    swept_cells += last - first + 1
    levels += row.sum(cell => Int(bitmap.intensity(cell, limit)))
  }

  1us * (
    marked_rows * @row_change_microseconds
      + swept_cells * exposed.cell_mm * 1_000_000 / @sweep_mm_per_second
      + levels * exposed.cell_mm * exposed.cell_mm * @dwell_microseconds
  )
}

fn is_marked(cell: Cell, limit: Level) -> Bool { bitmap.intensity(cell, limit) > 0 }

// Rounds up to a whole second, as in "2 min 05 s".
pub fn time_text(time: Duration) -> Text {
  seconds = time.micros().ceil_div(1_000_000)
  "{seconds / 60} min {(seconds % 60).zero_pad(2)} s"
}
