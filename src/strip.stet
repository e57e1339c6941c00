// A test strip for a new roll: a square for each swatch, to mark on a plain offcut.
import file_trees
import ./bed { CellSize }
import ./bitmap
import ./color { Color }
import ./export_folder { Exported, add_file }
import ./fabric { Fabric, Level }

const side_mm = 40
const gap_mm = 10
const squares_per_row = 10

pub data Square {
  swatch_exposure: Level,
  // What the laser gives to the square. It's less than the swatch's if that's over the limit.
  exposure: Level,
  // This is none if it's unknown.
  shade: Color?,
}

pub fn Square.is_over_limit(self) -> Bool { @exposure < @swatch_exposure }

// Each strip gets a new folder, which appears whole or not at all.
pub fn export(out: Path, fabric: Fabric, cell_mm: CellSize) -> Exported {
  require not fabric.swatches.is_empty()

  // A strip has that fabric's grid and report, and no other file.
  claim before add_file(_, name, bytes) {
    (name == "strip.pgm" and bytes == encode(squares(fabric), cell_mm))
      or (name == "report.txt" and bytes == report(fabric, cell_mm).bytes)
  }

  claim never uses file_trees.TreeWriter.add_file except [add_file]
  claim if succeeds and result.is_durable {
    add_file(name: "strip.pgm") returned _ and add_file(name: "report.txt") returned _
  }

  export_folder.add_folder(out, "strip-", :not_durable, (edit tree) => {
    add_file(edit tree, "strip.pgm", encode(squares(fabric), cell_mm))
    add_file(edit tree, "report.txt", report(fabric, cell_mm))
  })
}

pub fn squares(fabric: Fabric) -> List<Square> {
  // There's one for each swatch, in rising order.
  claim result.size == fabric.swatches.size
  claim every swatch in fabric.swatches {
    any square in result { square.swatch_exposure == swatch.exposure }
  }

  claim every index in 1..result.size {
    result[index - 1].swatch_exposure < result[index].swatch_exposure
  }

  // Each has its swatch's exposure unless that's over the limit, and the shade of what it has.
  claim every square in result {
    is_over = square.swatch_exposure > fabric.exposure_limit
    square.is_over_limit() == is_over
      and square.exposure == (if is_over { fabric.exposure_limit } else { square.swatch_exposure })
      and square.shade == fabric.shade(square.exposure)
  }

  // **The limit.** No square weakens the cloth.
  claim every square in result { square.exposure <= fabric.exposure_limit }

  fabric.swatches.sorted_by(swatch => swatch.exposure).map(swatch => {
    exposure = min(swatch.exposure, fabric.exposure_limit)
    Square { swatch_exposure: swatch.exposure, exposure, shade: fabric.shade(exposure) }
  })
}

// Returns the strip's grid, in the form of a size's.
fn encode(squares: [Square], cell_mm: CellSize) -> List<u8> {
  require not squares.is_empty()

  // The grid ends where the rightmost square and the lowest do.
  spec columns = bounds_of(min(squares.size, 10) - 1, cell_mm).right + 1
  spec rows = bounds_of(squares.size - 1, cell_mm).bottom + 1
  spec start = bitmap.header(columns, rows, cell_mm).size
  claim result.size == start + columns * rows
    and result[..start] == bitmap.header(columns, rows, cell_mm).bytes

  // **Even squares.** Every cell of a square has its exposure, and every other cell is 0.
  claim every row in 0..rows {
    every column in 0..columns {
      is_level_at(result[start + row * columns + column], squares, cell_mm, column, row)
    }
  }

  // So no cell is stronger than the strongest square.
  claim every byte in result[start..] { squares.any(square => byte <= square.exposure) }

  (side, gap) = (side_mm.ceil_div(cell_mm), gap_mm.ceil_div(cell_mm))
  width = min(squares.size, squares_per_row) * (side + gap) - gap
  height = squares.size.ceil_div(squares_per_row) * (side + gap) - gap
  prove (min(squares.size, 10) - 1) % 10 + 1 == min(squares.size, 10)
  prove width == columns
  prove height == rows
  concat([bitmap.header(width, height, cell_mm), levels(squares, cell_mm, width, height)])
}

fn levels(squares: [Square], cell_mm: CellSize, width: Size, height: Size) -> List<Level> {
  claim result.size == width * height
  claim every row in 0..height {
    every column in 0..width {
      result[row * width + column] == level_at(squares, cell_mm, column, row)
    }
  }

  List.filled_by(width * height, index => level_at(squares, cell_mm, index % width, index / width))
}

fn level_at(squares: [Square], cell_mm: CellSize, column: Size, row: Size) -> Level {
  claim if column <= bounds_of(9, cell_mm).right {
    is_level_at(result, squares, cell_mm, column, row)
  }

  side = side_mm.ceil_div(cell_mm)
  pitch = side + gap_mm.ceil_div(cell_mm)
  prove every index in 0..squares.size {
    bounds_of(index, cell_mm).has(column, row)
      == (column / pitch == index % 10
        and column % pitch < side
        and row / pitch == index / 10
        and row % pitch < side)
  } by {
    is_in_run(column, index % 10, side, pitch)
    is_in_run(row, index / 10, side, pitch)
  }

  if column % pitch >= side or row % pitch >= side { return 0 }

  // The last row of squares may not be full.
  position = row / pitch * squares_per_row + column / pitch
  square = squares.get(position) else return 0
  prove if column / pitch < 10 { bounds_of(position, cell_mm).has(column, row) }
  square.exposure
}

// The first and last columns and rows of a square.
spec data Bounds { left: Int, top: Int, right: Int, bottom: Int }

spec fn bounds_of(index: Int, cell_mm: CellSize) -> Bounds {
  (side, gap) = (40.ceil_div(cell_mm), 10.ceil_div(cell_mm))
  (left, top) = (index % 10 * (side + gap), index / 10 * (side + gap))
  Bounds { left, top, right: left + side - 1, bottom: top + side - 1 }
}

spec fn Bounds.has(self, column: Int, row: Int) -> Bool {
  @left <= column <= @right and @top <= row <= @bottom
}

spec fn is_level_at(
  level: Level,
  squares: [Square],
  cell_mm: CellSize,
  column: Int,
  row: Int,
) -> Bool {
  (every index, square in squares {
    if bounds_of(index, cell_mm).has(column, row) { level == square.exposure }
  }) and (level == 0 or any index in 0..squares.size { bounds_of(index, cell_mm).has(column, row) })
}

proof fn is_in_run(at: Int, run: Int, side: Int, pitch: Int) {
  require at >= 0, 0 < side <= pitch

  claim (run * pitch <= at < run * pitch + side) == (at / pitch == run and at % pitch < side)
}

fn report(fabric: Fabric, cell_mm: CellSize) -> Text {
  var over_limit_lines = "", square_lines = ""
  for index, square in squares(fabric) {
    shade = if square.shade is some(color) { "{color}" } else { "unknown" }
    square_lines.add("Square {index + 1}: exposure {square.exposure}, shade {shade}\n")
    if square.is_over_limit() {
      over_limit_lines.add(
        "Held at the limit: square {index + 1}, so don't compare it with the swatch at {square.swatch_exposure}.\n"
      )
    }
  }

  "{export_folder.report_heading(fabric, cell_mm)}{over_limit_lines}\n{square_lines}"
}
