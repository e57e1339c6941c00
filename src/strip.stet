// A test strip for a new roll: a square for each swatch, to mark on a plain offcut.
import ./bed { CellSize }
import ./bitmap
import ./color { Color }
import ./fabric { Fabric, Level }

const side_mm = 40
const gap_mm = 10
const squares_per_row = 10

pub data Square {
  swatch_exposure: Level,
  // What the laser gives to the square. It's less than the swatch's if that's over the limit.
  exposure: Level,
  // This is none if it's unknown.
  shade: Color?,
}

pub fn squares(fabric: Fabric) -> List<Square> {
  fabric.swatches.sorted_by(swatch => swatch.exposure).map(swatch => {
    exposure = min(swatch.exposure, fabric.exposure_limit)
    Square { swatch_exposure: swatch.exposure, exposure, shade: fabric.shade(exposure) }
  })
}

// Returns the strip's grid, in the form of a size's.
pub fn encode(squares: [Square], cell_mm: CellSize) -> List<u8> {
  require not squares.is_empty()

  (side, gap) = (side_mm.ceil_div(cell_mm), gap_mm.ceil_div(cell_mm))
  width = min(squares.size, squares_per_row) * (side + gap) - gap
  height = squares.size.ceil_div(squares_per_row) * (side + gap) - gap
  cells = List.filled_by(width * height, index => {
    level_at(squares, side, gap, index % width, index / width)
  })

  concat([bitmap.header(width, height, cell_mm), cells])
}

fn level_at(squares: [Square], side: Size, gap: Size, column: Size, row: Size) -> Level {
  pitch = side + gap
  if column % pitch >= side or row % pitch >= side { return 0 }

  // The last row of squares may not be full.
  square = squares.get(row / pitch * squares_per_row + column / pitch) else return 0
  square.exposure
}
