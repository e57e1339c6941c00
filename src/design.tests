import ./fixtures { doll_design, flood, with_others }

test "a design reads back as it was saved" (shapes: List<Shape>) {
  expect Design.from_json(doll_design(shapes).to_json()) == doll_design(shapes)
}

// Returns why the doll's design is refused once this text in it is replaced.
fn refusal(good: Str, bad: Str) -> Text {
  saved = doll_design([flood(:front_left, 77)]).to_json()
  _ = Design.from_json(saved.replace(good, bad)) catch e { return "{e}" }
  "accepted"
}

test "a mistake in the file is refused, and the message says where it is" {
  (good, bad, message) = each(
    (`"exposure_limit": 200`, `"exposure_limit": 256`, "fabric.exposure_limit"),
    (`"exposure_limit": 200,`, "", "fabric.exposure_limit"),
    (`"exposure": 40`, `"exposure": 80`, "two swatches with the same exposure"),
    ("#364f7a", "blue", "must be a color"),
    (`"cell_mm": 5`, `"cell_mm": 0`, "laser.cell_mm"),
    ("12000", "0", "sweep_mm_per_second"),
    (`"strength": 77`, `"strength": -1`, "shapes[0].strength"),
    (`"landmark": "knee"`, `"landmark": "elbow"`, "shapes[0].landmark"),
    (`"short"`, `"DOLL"`, "two sizes with the same name"),
    (`"short"`, `"../short"`, "sizes[0].name"),
    (`"trims"`, `"trim"`, "trim isn't allowed here"),
    (`"radius": 3`, `"radius": 3, "radius": 0`, "radius"),
    (`"10,10"`, `"10,-10"`, "must be a point"),
    (`,60"`, `,0"`, "must have some width and some height"),
  )

  expect refusal(good, bad).contains(message)
}

test "a byte-order mark and Turkish names are fine" {
  var named = doll_design([])
  named.fabric.name = "Çiğ indigo, 12 ons"
  expect Design.from_json("\u{feff}" + named.to_json()) == named
}

test "other fabrics read back as they were saved" (depth: fabric.Depth) {
  var wash = with_others(doll_design([]))
  wash.other_fabrics[1].depth = depth
  expect Design.from_json(wash.to_json()) == wash
}

test "another fabric has the master's form, and its depth is 100 unless it's given" {
  others = `
    "other_fabrics": [
      {"name": "a", "exposure_limit": 9, "swatches": [{"exposure": 0, "color": "#010203"}]},
      {"name": "b", "exposure_limit": 9, "swatches": [{"exposure": 0, "color": "#010203"}], "depth": 10}
    ],
    "laser"
    `

  wash = Design.from_json(doll_design([]).to_json().replace(`"laser"`, others))
  expect wash.other_fabrics[0] == fixtures.other_fabric("a", 9, [(0, "#010203")])
  expect wash.other_fabrics.map(other => other.depth) == [100, 10]
}

test "a design with no other fabrics is saved as it was before there were any" {
  saved = doll_design([flood(:front_left, 77)]).to_json()
  expect not saved.contains("other_fabrics") and saved.contains(`"angle": 0`)
  expect doll_design([]).to_json().contains(`"shapes": []`)
}
