import io
import system { FakeDisk }
import tasks
import unix { FakeProcess }
import ./fabric { Swatch }
import ./fixtures { shuffled_black, stretch }
import ./sample

with Fs, Disk, FileInfo, FileControl = FakeDisk.new(), Process = FakeProcess.new()

// Returns a grid's file that's 0 but for these squares, each of which is (left, top, exposure).
fn drawn(cell_mm: Int, width: Int, height: Int, side: Int, marks: [(Int, Int, u8)]) -> List<u8> {
  var cells = List.filled(width * height, u8(0))
  for (left, top, exposure) in marks {
    for row in top..top + side {
      for column in left..left + side { cells[row * width + column] = exposure }
    }
  }

  concat(["P5\n# Cells of {cell_mm} mm. 0 is laser off.\n{width} {height}\n255\n", cells])
}

fn gray_fabric(exposure_limit: Level, exposures: [Level]) -> Fabric {
  swatches = exposures.map(exposure => Swatch {
    exposure,
    color: Color { red: exposure, green: 9, blue: 9 },
  })

  Fabric { name: "gray", exposure_limit, swatches }
}

test "the sample's strip has five squares in a row" {
  expect encode(squares(sample.indigo()), 2)
    == drawn(2, 120, 20, 20, [(25, 0, 40), (50, 0, 80), (75, 0, 120), (100, 0, 170)])
}

test "a side and a gap are each rounded up to whole cells" {
  expect encode(squares(sample.indigo()), 3)
    == drawn(3, 86, 14, 14, [(18, 0, 40), (36, 0, 80), (54, 0, 120), (72, 0, 170)])
  expect encode(squares(sample.indigo()), 3000)
    == drawn(3000, 9, 1, 1, [(2, 0, 40), (4, 0, 80), (6, 0, 120), (8, 0, 170)])
}

test "the squares are in rising order, whatever the swatches' order" {
  expect encode(squares(shuffled_black.fabric.value), 2)
    == drawn(2, 95, 20, 20, [(25, 0, 80), (50, 0, 160), (75, 0, 190)])
}

test "the eleventh square starts a second row" {
  twelve = List.filled_by(12, n => Level(10 * (n + 1)))
  first_row = List.filled_by(10, n => (25 * n, 0, twelve[n]))
  expect encode(squares(gray_fabric(200, twelve)), 2)
    == drawn(2, 245, 45, 20, first_row + [(0, 25, 110), (25, 25, 120)])
  expect encode(squares(gray_fabric(200, twelve[..10])), 2) == drawn(2, 245, 20, 20, first_row)
}

test "one square fills its grid" {
  expect encode(squares(gray_fabric(200, [200])), 2) == drawn(2, 20, 20, 20, [(0, 0, 200)])
}

test "a swatch over the limit has its square held at the limit" {
  expect encode(squares(stretch.fabric.value), 2)
    == drawn(2, 120, 20, 20, [(25, 0, 30), (50, 0, 60), (75, 0, 70), (100, 0, 70)])
}

test "the report names the fabric, and ends with a line for each square" {
  expect report(shuffled_black.fabric.value, 3) == """
    Fabric: black
    Exposure limit: 200
    Each cell is 3 mm square. 0 (black) is laser off.

    Square 1: exposure 0, shade #18181a
    Square 2: exposure 80, shade #3c3c40
    Square 3: exposure 160, shade #66666a
    Square 4: exposure 190, shade #5a5650

    """
}

test "the report names the squares that are held, and gives them the limit and its shade" {
  expect report(stretch.fabric.value, 2) == """
    Fabric: stretch
    Exposure limit: 70
    Each cell is 2 mm square. 0 (black) is laser off.
    Held at the limit: square 4, so don't compare it with the swatch at 90.
    Held at the limit: square 5, so don't compare it with the swatch at 120.

    Square 1: exposure 0, shade #2a3d63
    Square 2: exposure 30, shade #56749f
    Square 3: exposure 60, shade #8aa5c4
    Square 4: exposure 70, shade #9ab1cb
    Square 5: exposure 70, shade #9ab1cb

    """
}

test "a swatch that's just at the limit isn't held" {
  expect not report(gray_fabric(90, [0, 90]), 2).contains("Held")
}

test "a held square's shade is unknown if every swatch is over the limit" {
  expect report(gray_fabric(89, [90]), 2).ends_with("\nSquare 1: exposure 89, shade unknown\n")
}

test "each strip gets a folder of its own, in whatever order they're exported" {
  fabrics = List.filled_by(3, n => gray_fabric(200, [Level(n)]))
  simulate(only: [], () => {
    folders = tasks.map(fabrics, fabric => export("out", fabric, 40).folder)
    expect io.list_names("out") == ["strip-1", "strip-2", "strip-3"]
    for index, folder in folders {
      expect io.list_names(folder) == ["report.txt", "strip.pgm"]
      expect io.read("{folder}/strip.pgm") == drawn(40, 1, 1, 1, [(0, 0, u8(index))])
      expect io.read_text("{folder}/report.txt") == report(fabrics[index], 40)
    }
  })
}

test "whichever call to the disk fails, a whole strip is there just if its export succeeded" {
  Fs.failing_calls = [each(0..80)]
  exported: Exported? = export("out", shuffled_black.fabric.value, 40) catch _ { none }
  Fs.failing_calls = []
  expect io.exists("out/strip-1") == (exported is not none)

  if exported?.is_durable == true { Disk.restart(0) }
  if exported is not none {
    expect io.read("out/strip-1/strip.pgm") == encode(squares(shuffled_black.fabric.value), 40)
    expect io.read_text("out/strip-1/report.txt") == report(shuffled_black.fabric.value, 40)
  }
}
