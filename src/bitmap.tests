import ./fixtures { Sketch, doll_jeans, flood }
import ./garment { Panel }

type Coarse = Int where 3 <= it <= 25

test "the file has a header, and then the cells row by row, held at the limit" {
  shapes = [flood(:front_right, 90), flood(:front_right, 90), flood(:back_right, 7)]
  cells: List<u8> = [
    0, 150, 0, 0, 0, 0, 0, 0, 0,
    150, 150, 0, 0, 0, 0, 0, 7, 7,
    150, 150, 0, 0, 0, 0, 0, 7, 7,
  ]
  expect encode(doll_jeans(), shapes, 20, 150)
    == concat(["P5\n# Cells of 20 mm. 0 is laser off.\n9 3\n255\n", cells])
}

test "whatever is painted, no cell is over the limit or fires on a trim" (
  sketches: List<Sketch>,
  cell_mm: Coarse,
  limit: Level,
) {
  shapes = sketches.map(sketch => sketch.shape()) + Panel.all.map(panel => flood(panel, 1))
  (width, height) = (180.ceil_div(cell_mm), 60.ceil_div(cell_mm))
  file = encode(doll_jeans(), shapes, cell_mm, limit)
  cells = file[file.size - width * height..]
  expect cells.all(level => level <= limit)

  // These are the rivet's center and rim, and the label's center and corners.
  for (x, y) in [(10, 10), (7, 10), (13, 10), (10, 7), (10, 13), (160, 5), (151, 1), (169, 9)] {
    expect cells[y / cell_mm * width + x / cell_mm] == 0
  }

  expect cells[35 / cell_mm * width + 60 / cell_mm] >= min(1, limit)
}
