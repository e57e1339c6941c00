import ./fabric { Swatch }
import ./fixtures { other_fabric, stretch }
import ./sample

// Returns a grid's file that's 0 but for these squares, each of which is (left, top, exposure).
fn drawn(cell_mm: Int, width: Int, height: Int, side: Int, marks: [(Int, Int, u8)]) -> List<u8> {
  var cells = List.filled(width * height, u8(0))
  for (left, top, exposure) in marks {
    for row in top..top + side {
      for column in left..left + side { cells[row * width + column] = exposure }
    }
  }

  concat(["P5\n# Cells of {cell_mm} mm. 0 is laser off.\n{width} {height}\n255\n", cells])
}

fn gray_fabric(exposure_limit: Level, exposures: [Level]) -> Fabric {
  swatches = exposures.map(exposure => Swatch {
    exposure,
    color: Color { red: exposure, green: 9, blue: 9 },
  })

  Fabric { name: "gray", exposure_limit, swatches }
}

fn black() -> Fabric {
  tested: [(Level, Str); 4] = [(160, "#66666a"), (0, "#18181a"), (190, "#5a5650"), (80, "#3c3c40")]
  other_fabric("black", 200, tested).fabric.value
}

test "the sample's strip has five squares in a row" {
  expect encode(squares(sample.indigo()), 2)
    == drawn(2, 120, 20, 20, [(25, 0, 40), (50, 0, 80), (75, 0, 120), (100, 0, 170)])
}

test "a side and a gap are each rounded up to whole cells" {
  expect encode(squares(sample.indigo()), 3)
    == drawn(3, 86, 14, 14, [(18, 0, 40), (36, 0, 80), (54, 0, 120), (72, 0, 170)])
  expect encode(squares(sample.indigo()), 3000)
    == drawn(3000, 9, 1, 1, [(2, 0, 40), (4, 0, 80), (6, 0, 120), (8, 0, 170)])
}

test "the squares are in rising order, whatever the swatches' order" {
  expect encode(squares(black()), 2)
    == drawn(2, 95, 20, 20, [(25, 0, 80), (50, 0, 160), (75, 0, 190)])
}

test "the eleventh square starts a second row" {
  twelve = List.filled_by(12, n => Level(10 * (n + 1)))
  first_row = List.filled_by(10, n => (25 * n, 0, twelve[n]))
  expect encode(squares(gray_fabric(200, twelve)), 2)
    == drawn(2, 245, 45, 20, first_row + [(0, 25, 110), (25, 25, 120)])
  expect encode(squares(gray_fabric(200, twelve[..10])), 2) == drawn(2, 245, 20, 20, first_row)
}

test "one square fills its grid" {
  expect encode(squares(gray_fabric(200, [200])), 2) == drawn(2, 20, 20, 20, [(0, 0, 200)])
}

test "a swatch over the limit has its square held at the limit" {
  expect encode(squares(stretch.fabric.value), 2)
    == drawn(2, 120, 20, 20, [(25, 0, 30), (50, 0, 60), (75, 0, 70), (100, 0, 70)])
}
