// A test strip for a new roll: a square for each swatch, to mark on a plain offcut.
import io
import ./bed { CellSize }
import ./bitmap
import ./color { Color }
import ./export_folder { add_file }
import ./fabric { Fabric, Level }
import ./storage

const side_mm = 40
const gap_mm = 10
const squares_per_row = 10

pub data Square {
  swatch_exposure: Level,
  // What the laser gives to the square. It's less than the swatch's if that's over the limit.
  exposure: Level,
  // This is none if it's unknown.
  shade: Color?,
}

pub fn Square.is_held(self) -> Bool { @exposure < @swatch_exposure }

// A strip that isn't durable is whole, but may not outlast a power cut.
pub data Exported { folder: Path, is_durable: Bool }

// Each strip gets a new folder, which appears whole or not at all.
pub fn export(out: Path, fabric: Fabric, cell_mm: CellSize) -> Exported {
  require not fabric.swatches.is_empty()

  _turn = export_folder.take_turn(out)
  folder: Path = "{out}/strip-{storage.next_number(out, "strip-")}"
  export_folder.save_new(folder, (edit tree) => {
    add_file(edit tree, "strip.pgm", encode(squares(fabric), cell_mm))
    add_file(edit tree, "report.txt", report(fabric, cell_mm))
  }) catch e {
    // The disk can fail after the folder is in place, and then the strip has been exported.
    if e.had_no_effect() or not io.exists(folder) { fail e }
    return Exported { folder, is_durable: false }
  }

  Exported { folder, is_durable: true }
}

pub fn squares(fabric: Fabric) -> List<Square> {
  fabric.swatches.sorted_by(swatch => swatch.exposure).map(swatch => {
    exposure = min(swatch.exposure, fabric.exposure_limit)
    Square { swatch_exposure: swatch.exposure, exposure, shade: fabric.shade(exposure) }
  })
}

// Returns the strip's grid, in the form of a size's.
fn encode(squares: [Square], cell_mm: CellSize) -> List<u8> {
  require not squares.is_empty()

  (side, gap) = (side_mm.ceil_div(cell_mm), gap_mm.ceil_div(cell_mm))
  width = min(squares.size, squares_per_row) * (side + gap) - gap
  height = squares.size.ceil_div(squares_per_row) * (side + gap) - gap
  cells = List.filled_by(width * height, index => {
    level_at(squares, side, gap, index % width, index / width)
  })

  concat([bitmap.header(width, height, cell_mm), cells])
}

fn level_at(squares: [Square], side: Size, gap: Size, column: Size, row: Size) -> Level {
  pitch = side + gap
  if column % pitch >= side or row % pitch >= side { return 0 }

  // The last row of squares may not be full.
  square = squares.get(row / pitch * squares_per_row + column / pitch) else return 0
  square.exposure
}

fn report(fabric: Fabric, cell_mm: CellSize) -> Text {
  var held_lines = "", square_lines = ""
  for index, square in squares(fabric) {
    shade = if square.shade is some(color) { "{color}" } else { "unknown" }
    square_lines.add("Square {index + 1}: exposure {square.exposure}, shade {shade}\n")
    if square.is_held() {
      held_lines.add(
        "Held at the limit: square {index + 1}, so don't compare it with the swatch at {square.swatch_exposure}.\n"
      )
    }
  }

  "Fabric: {fabric.name}\nExposure limit: {fabric.exposure_limit}\n"
    + "Each cell is {cell_mm} mm square. 0 (black) is laser off.\n"
    + "{held_lines}\n{square_lines}"
}
