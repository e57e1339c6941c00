// The intensity grid that goes to the laser, as a binary PGM file: a header, and then one byte for
// each cell, row by row.
import ./bed { CellSize }
import ./fabric { Level }
import ./garment { Garment }
import ./grid { Cell, Grid }
import ./matching { Matches }
import ./shape { Shape }

// Returns what the laser gives to a cell.
pub fn intensity(cell: Cell, limit: Level) -> Level {
  match cell {
    :bare | :trim => 0
    :cloth(exposure, _) => Level(min(exposure, limit))
  }
}

// For another fabric, pass its limit and its matches.
pub fn encode(
  jeans: Garment,
  shapes: [Shape],
  cell_mm: CellSize,
  limit: Level,
  matches: Matches? = none,
) -> List<u8> {
  spec width = jeans.far_corner().x.ceil_div(cell_mm)
  spec height = jeans.far_corner().y.ceil_div(cell_mm)
  spec start = header(width, height, cell_mm).size
  claim result.size == start + width * height
    and result[..start] == header(width, height, cell_mm).bytes

  // **The limit.** No cell of the file is over it.
  claim every byte in result[start..] { byte <= limit }

  // **Trims.** A cell of the file is 0 if any point of a rivet or a label is in it or on its edge.
  claim every row in 0..height {
    every column in 0..width {
      if grid.is_over_trim(jeans, cell_mm, column, row) {
        result[start + row * width + column] == 0
      }
    }
  }

  // Nothing else is changed on the way out.
  claim every row in 0..height {
    every column in 0..width {
      result[start + row * width + column]
        == match grid.expose(jeans, shapes, cell_mm).rows[row][column] {
          :cloth(total, _) =>
            min(if matches is some(lookup) { lookup.of(total).exposure } else { total }, limit)
          else => 0
        }
    }
  }

  exposed = grid.expose(jeans, shapes, cell_mm).matched(matches)
  concat([header(exposed.width, exposed.rows.size, cell_mm), intensities(exposed, limit)])
}

pub fn header(width: Int, height: Int, cell_mm: CellSize) -> Text {
  "P5\n# Cells of {cell_mm} mm. 0 is laser off.\n{width} {height}\n255\n"
}

fn intensities(exposed: Grid, limit: Level) -> List<Level> {
  claim result.size == exposed.width * exposed.rows.size
  claim every level in result { level <= limit }
  claim every row in 0..exposed.rows.size {
    every column in 0..exposed.width {
      result[row * exposed.width + column] == intensity(exposed.rows[row][column], limit)
    }
  }

  List.filled_by(exposed.width * exposed.rows.size, index => {
    intensity(exposed.rows[index / exposed.width][index % exposed.width], limit)
  })
}
