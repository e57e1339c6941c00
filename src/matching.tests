import format
import ./fixtures { black, other_fabric, raw, stretch }
import ./sample

fn matched(exposure: Level) -> Match { Match { exposure, is_unmatched: false } }

fn unmatched(exposure: Level) -> Match { Match { exposure, is_unmatched: true } }

test "a match is the least exposure that fades as much as the master does" {
  expect fades(sample.indigo())[100] == 1048 and fades(raw.fabric.value)[157..159] == [1040, 1050]
  matches = between(sample.indigo(), raw)
  expect [0, 1, 40, 55, 100, 123].map(total => matches.of(total))
    == [0, 3, 79, 101, 158, 187].map(exposure => matched(Level(exposure)))
}

test "depth scales the aim, which isn't rounded" {
  expect between(sample.indigo(), OtherFabric { ..stretch, depth: 85 }).of(100) == matched(53)

  // Each level adds 1 to these fades, so the aims are 10, 10.1 and 2 × 100.
  blue = other_fabric("blue", 255, [(0, "#000000"), (255, "#0000ff")])
  faint = between(blue.fabric.value, OtherFabric { ..blue, depth: 10 })
  expect faint.of(100) == matched(10) and faint.of(101) == matched(11)
  expect between(blue.fabric.value, OtherFabric { ..blue, depth: 200 }).of(100) == matched(200)
}

test "a match may be over the other fabric's limit" {
  expect between(sample.indigo(), stretch).of(123) == matched(85)
}

test "an aim that's out of reach gets the least exposure with the greatest fade" {
  expect fades(black.fabric.value).max() == 782
  expect between(sample.indigo(), black).of(100) == unmatched(160)

  // Rounding gives this its greatest fade from halfway between its swatches.
  flat = other_fabric("flat", 255, [(100, "#000001"), (0, "#000000")])
  expect between(sample.indigo(), flat).of(100) == unmatched(50)
  expect between(sample.indigo(), other_fabric("one", 9, [(0, "#000000")])).of(1) == unmatched(0)
}

test "a level beyond the master's swatches is unmatched, and the highest stands in for it" {
  matches = between(sample.indigo(), OtherFabric { ..raw, depth: 50 })
  expect not matches.of(170).is_unmatched
  expect matches.of(each(171, 200, 255, 256, 76_500)) == unmatched(matches.of(170).exposure)
}

test "a total that's over the master's limit is matched as it's held" {
  careful = Fabric { ..sample.indigo(), exposure_limit: 110 }
  expect between(careful, raw).of(each(110, 111, 171, 76_500)) == matched(170)
}

test "where the master is darker than unmarked, the match is 0" {
  scorched = other_fabric("scorched", 255, [(0, "#808080"), (100, "#101010")])
  expect between(scorched.fabric.value, raw).of(each(0, 1, 100)) == matched(0)
}

test "a fabric that's the same as the master gets the same levels" {
  same = OtherFabric { fabric: format.Flat(Fabric { ..sample.indigo(), name: "same" }) }
  matches = between(sample.indigo(), same)
  for level in 0..=170 { expect matches.of(level) == matched(Level(level)) }
}
