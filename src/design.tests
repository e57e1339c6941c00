import ./fixtures { doll_design, flood }

test "a design reads back as it was saved" (shapes: List<Shape>) {
  expect Design.from_json(doll_design(shapes).to_json()) == doll_design(shapes)
}

// Returns why the doll's design is refused once this text in it is replaced.
fn refusal(good: Str, bad: Str) -> Text {
  saved = doll_design([flood(:front_left, 77)]).to_json()
  _ = Design.from_json(saved.replace(good, bad)) catch e { return "{e}" }
  "accepted"
}

test "a mistake in the file is refused, and the message says where it is" {
  (good, bad, message) = each(
    (`"exposure_limit": 200`, `"exposure_limit": 256`, "fabric.exposure_limit"),
    (`"exposure_limit": 200,`, "", "fabric.exposure_limit"),
    (`"exposure": 40`, `"exposure": 80`, "two swatches with the same exposure"),
    ("#364f7a", "blue", "must be a color"),
    (`"cell_mm": 5`, `"cell_mm": 0`, "laser.cell_mm"),
    ("12000", "0", "sweep_mm_per_second"),
    (`"strength": 77`, `"strength": -1`, "shapes[0].strength"),
    (`"landmark": "knee"`, `"landmark": "elbow"`, "shapes[0].landmark"),
    (`"short"`, `"DOLL"`, "two sizes with the same name"),
    (`"short"`, `"../short"`, "sizes[0].name"),
    (`"trims"`, `"trim"`, "trim isn't allowed here"),
    (`"radius": 3`, `"radius": 3, "radius": 0`, "radius"),
    (`"10,10"`, `"10,-10"`, "must be a point"),
    (`,60"`, `,0"`, "must have some width and some height"),
  )

  expect refusal(good, bad).contains(message)
}

test "a byte-order mark and Turkish names are fine" {
  var named = doll_design([])
  named.fabric.name = "Çiğ indigo, 12 ons"
  expect Design.from_json("\u{feff}" + named.to_json()) == named
}
