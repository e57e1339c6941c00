fn gray(value: u8) -> Color { Color { red: value, green: value, blue: value } }

fn tested_at(results: [(Level, u8)]) -> Fabric {
  swatches = results.map(((exposure, value)) => Swatch { exposure, color: gray(value) })
  Fabric { name: "test", exposure_limit: 200, swatches }
}

test "a shade lies on the line between the two nearest swatches, in a table of any order" {
  fabric = tested_at([(100, 200), (20, 40), (60, 60)])
  expect fabric.shade(20) == gray(40) and fabric.shade(100) == gray(200)
  expect fabric.shade(40) == gray(50)
  expect fabric.shade(70) == gray(95)
}

test "a shade beyond the swatches is unknown, on either side" {
  expect tested_at([(20, 40), (100, 200)]).shade(each(0, 19, 101, 255)) is none
}

test "one swatch tells only its own shade, and no swatches tell nothing" (exposure: Level) {
  expect (tested_at([(7, 90)]).shade(exposure) is not none) == (exposure == 7)
  expect tested_at([]).shade(exposure) is none
}

test "cloth that darkens with more exposure is predicted to" {
  expect tested_at([(0, 200), (255, 0)]).shade(51) == gray(160)
}
