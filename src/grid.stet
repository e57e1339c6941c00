// Adds up the exposure that a design's shapes give to each cell of the bed, in one size.
import ./bed { Area, CellSize, Mm, Point }
import ./garment { Garment }
import ./matching { Matches }
import ./shape { Shape }

pub type Cell =
  | bare  // There's no cloth at the cell's center.
  | trim  // Some part of the cell is over a rivet or a label.
  // The exposure is the shapes' total on the master, and that total's match on another fabric. It
  // may be over the fabric's limit.
  | cloth(exposure: Size, is_unmatched: Bool)

// The first cell is at the bed's top left corner.
pub type Grid {
  pub readonly cell_mm: CellSize,
  pub readonly width: Mm,
  pub readonly rows: List<List<Cell>>,
}
  claim @rows.size <= bed.max_mm
  claim every row in @rows { row.size == @width }
  // Every cell starts on the bed.
  claim (@width - 1) * @cell_mm < bed.max_mm and (@rows.size - 1) * @cell_mm < bed.max_mm

pub fn Grid.cell_at(self, point: Point) -> Cell {
  row = @rows.get(point.y / @cell_mm) else return :bare
  row.get(point.x / @cell_mm) else :bare
}

pub fn Grid.middle_of(self, column: Int, row: Int) -> Point {
  claim if 0 <= column < @width and 0 <= row < @rows.size {
    result.x / @cell_mm == column and result.y / @cell_mm == row
  }

  bed.nearest_point(column * @cell_mm + @cell_mm / 2, row * @cell_mm + @cell_mm / 2)
}

// Turns the master's grid into another fabric's. With no matches, it stays the master's.
pub fn Grid.matched(take self, matches: Matches?) -> Grid {
  lookup = matches else return self
  rows = @rows.map(row => row.map(cell => matched_cell(cell, lookup)))
  Grid { cell_mm: @cell_mm, width: @width, rows }
}

fn matched_cell(cell: Cell, matches: Matches) -> Cell {
  :cloth(total, _) = cell else return cell
  found = matches.of(total)
  :cloth(found.exposure, found.is_unmatched)
}

pub spec fn Grid.has_exposure(self) -> Bool {
  any row in @rows {
    any cell in row { cell is :cloth(exposure, _) and exposure > 0 }
  }
}

pub fn expose(jeans: Garment, shapes: [Shape], cell_mm: CellSize) -> Grid {
  claim result.cell_mm == cell_mm
  claim result.width == jeans.far_corner().x.ceil_div(cell_mm)
  claim result.rows.size == jeans.far_corner().y.ceil_div(cell_mm)

  // **Adding up.** Each cell is as the plain definition says, though `expose_row` skips work.
  claim every row in 0..result.rows.size {
    every column in 0..result.width {
      is_cell_at(result.rows[row][column], jeans, shapes, cell_mm, column, row)
    }
  }

  // **Trims.** A cell is left out for a trim exactly when some point of one is in it.
  claim every row in 0..result.rows.size {
    every column in 0..result.width {
      (result.rows[row][column] is :trim) == is_over_trim(jeans, cell_mm, column, row)
    }
  }

  corner = jeans.far_corner()
  width = corner.x.ceil_div(cell_mm)
  rows = List.filled_by(corner.y.ceil_div(cell_mm), row => {
    expose_row(jeans, shapes, cell_mm, width, row)
  })

  prove every row in 0..rows.size {
    every column in 0..width {
      (rows[row][column] is :trim) == is_over_trim(jeans, cell_mm, column, row)
    }
  } by {
    touching_is_covering(jeans, cell_mm, column, row)
  }

  Grid { cell_mm, width, rows }
}

// This runs after every edit, so it first sets aside what's nowhere near the row.
fn expose_row(
  jeans: Garment,
  shapes: [Shape],
  cell_mm: CellSize,
  width: Mm,
  row: Mm,
) -> List<Cell> {
  claim result.size == width
  claim every column in 0..width {
    is_cell_at(result[column], jeans, shapes, cell_mm, column, row)
  }

  y = middle(row, cell_mm)
  section = jeans.section(y)
  near_stamps =
    shapes.map(shape => shape.stamp(jeans, cell_mm)).filter(stamp => stamp.reaches_row(y))
  whole_row = Area { ..cell_area(0, row, cell_mm), right: 2 * bed.max_mm }
  near_trims = jeans.trims.filter(trim => trim.touches(whole_row))
  List.filled_by(width, column => {
    x = middle(column, cell_mm)
    if near_trims.any(trim => trim.touches(cell_area(column, row, cell_mm))) { return :trim }
    panel = section.panel_at(x) else return :bare
    :cloth(near_stamps.sum(stamp => Int(stamp.exposure(panel, x, y))), false)
  })
}

// Says whether a shape, taken alone, gives some exposure to any cell.
pub fn leaves_mark(jeans: Garment, shape: Shape, cell_mm: CellSize) -> Bool {
  claim result == expose(jeans, [shape], cell_mm).has_exposure()

  corner = jeans.far_corner()
  width = corner.x.ceil_div(cell_mm)
  stamp = shape.stamp(jeans, cell_mm)
  for row in 0..corner.y.ceil_div(cell_mm) {
    if not stamp.reaches_row(middle(row, cell_mm)) { continue }
    cells = expose_row(jeans, [shape], cell_mm, width, row)
    if cells.any(cell => cell is :cloth(total, _) and total > 0) { return true }
  }

  false
}

fn middle(index: Mm, cell_mm: CellSize) -> F64 { (F64(index) + 0.5) * F64(cell_mm) }

fn cell_area(column: Mm, row: Mm, cell_mm: CellSize) -> Area {
  (left, top) = (column * cell_mm, row * cell_mm)
  Area { left, top, right: left + cell_mm, bottom: top + cell_mm }
}

// Says whether any point of a rivet or a label is in a cell or on its edge.
pub spec fn is_over_trim(jeans: Garment, cell_mm: Int, column: Int, row: Int) -> Bool {
  any trim in jeans.trims {
    any point: Point {
      trim.covers(point)
        and column * cell_mm <= point.x <= (column + 1) * cell_mm
        and row * cell_mm <= point.y <= (row + 1) * cell_mm
    }
  }
}

pub spec fn is_cell_at(
  cell: Cell,
  jeans: Garment,
  shapes: [Shape],
  cell_mm: CellSize,
  column: Mm,
  row: Mm,
) -> Bool {
  (x, y) = (middle(column, cell_mm), middle(row, cell_mm))
  if jeans.trims.any(trim => trim.touches(cell_area(column, row, cell_mm))) { return cell is :trim }
  panel = jeans.section(y).panel_at(x) else return cell is :bare
  cell is :cloth(total, false)
    and total == shapes.sum(shape => Int(shape.stamp(jeans, cell_mm).exposure(panel, x, y)))
}

proof fn touching_is_covering(jeans: Garment, cell_mm: CellSize, column: Mm, row: Mm) {
  require column * cell_mm < bed.max_mm, row * cell_mm < bed.max_mm

  claim jeans.trims.any(trim => trim.touches(cell_area(column, row, cell_mm)))
    == is_over_trim(jeans, cell_mm, column, row)
}

// **Own panel.** Adding a shape changes no cell of another panel, and none that's off the cloth.
pub proof fn other_panels_are_left_alone(
  jeans: Garment,
  shapes: [Shape],
  added: Shape,
  with_added: [Shape],
  cell_mm: CellSize,
  column: Mm,
  row: Mm,
) {
  spec before = expose(jeans, shapes, cell_mm)

  require with_added == shapes + [added]
  require column < before.width, row < before.rows.size
  require jeans.section(middle(row, cell_mm)).panel_at(middle(column, cell_mm)) != some(added.panel)

  claim expose(jeans, with_added, cell_mm).rows[row][column] == before.rows[row][column]
}

// **Any order.** Reordering the shapes changes no cell.
pub proof fn order_is_ignored(jeans: Garment, a: [Shape], b: [Shape], cell_mm: CellSize) {
  require is_permutation(a, b)

  claim expose(jeans, a, cell_mm) == expose(jeans, b, cell_mm)
}
