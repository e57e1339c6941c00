import ./bed { Point }
import ./fixtures { doll_design, flood, with_others }
import ./garment { Label, Panel, Rivet, Trim }

test "a design reads back as it was saved" (shapes: List<Shape>) {
  expect Design.from_json(doll_design(shapes).to_json()) == doll_design(shapes)
}

// Returns why the doll's design is refused once this text in it is replaced.
fn refusal(good: Str, bad: Str) -> Text {
  saved = doll_design([flood(:front_left, 77)]).to_json()
  _ = Design.from_json(saved.replace(good, bad)) catch e { return "{e}" }
  "accepted"
}

test "a mistake in the file is refused, and the message says where it is" {
  (good, bad, message) = each(
    (`"exposure_limit": 200`, `"exposure_limit": 256`, "fabric.exposure_limit"),
    (`"exposure_limit": 200,`, "", "fabric.exposure_limit"),
    (`"exposure": 40`, `"exposure": 80`, "two swatches with the same exposure"),
    ("#364f7a", "blue", "must be a color"),
    (`"cell_mm": 5`, `"cell_mm": 0`, "laser.cell_mm"),
    ("12000", "0", "sweep_mm_per_second"),
    (`"strength": 77`, `"strength": -1`, "shapes[0].strength"),
    (`"landmark": "knee"`, `"landmark": "elbow"`, "shapes[0].landmark"),
    (`"short"`, `"DOLL"`, "two sizes with the same name"),
    (`"short"`, `"../short"`, "sizes[0].name"),
    (`"trims"`, `"trim"`, "trim isn't allowed here"),
    (`"radius": 3`, `"radius": 3, "radius": 0`, "radius"),
    (`"10,10"`, `"10,-10"`, "must be a point"),
    (`,60"`, `,0"`, "must have some width and some height"),
  )

  expect refusal(good, bad).contains(message)
}

test "a byte-order mark and Turkish names are fine" {
  var named = doll_design([])
  named.fabric.name = "Çiğ indigo, 12 ons"
  expect Design.from_json("\u{feff}" + named.to_json()) == named
}

test "other fabrics read back as they were saved" (depth: fabric.Depth) {
  var design = with_others(doll_design([]))
  design.other_fabrics[1].depth = depth
  expect Design.from_json(design.to_json()) == design
}

test "another fabric has the master's form, and its depth is 100 unless it's given" {
  others = `
    "other_fabrics": [
      {"name": "a", "exposure_limit": 9, "swatches": [{"exposure": 0, "color": "#010203"}]},
      {"name": "b", "exposure_limit": 9, "swatches": [{"exposure": 0, "color": "#010203"}], "depth": 10}
    ],
    "laser"
    `

  design = Design.from_json(doll_design([]).to_json().replace(`"laser"`, others))
  expect design.other_fabrics[0] == fixtures.other_fabric("a", 9, [(0, "#010203")])
  expect design.other_fabrics.map(other => other.depth) == [100, 10]
}

test "a design with no other fabrics is saved as it was before there were any" {
  saved = doll_design([flood(:front_left, 77)]).to_json()
  expect not saved.contains("other_fabrics") and saved.contains(`"angle": 0`)
  expect doll_design([]).to_json().contains(`"shapes": []`)
}

// On so small a lattice, trims often only just touch an outline, or only just miss it.
type Notch = Int where 0 <= it <= 8
type Corners = List<(Notch, Notch)> where 3 <= it.size <= 6
type Scale = Int where 1 <= it <= 180

// Walks round the outline, in steps that land on every line of the lattice and on the place that's
// nearest to each of its points. `covers` is given x and y, and what to divide them by.
fn meets_edge(corners: Corners, covers: fn(Int, Int, Int) -> Bool) -> Bool {
  for index, (x, y) in corners {
    (next_x, next_y) = corners[(index + 1) % corners.size]
    (right, down) = (next_x - x, next_y - y)
    steps = max(right * right + down * down, 1) * max(right.abs(), 1) * max(down.abs(), 1)
    for step in 0..steps {
      if covers(x * steps + right * step, y * steps + down * step, steps) { return true }
    }
  }

  false
}

// Counts the edges that pass above a place.
fn surrounds(corners: Corners, x: Int, y: Int) -> Bool {
  var above = 0
  for index, corner in corners {
    next = corners[(index + 1) % corners.size]
    (a, b) = if corner.0 < next.0 { (corner, next) } else { (next, corner) }
    if a.0 <= x < b.0 and (b.1 - a.1) * (x - a.0) < (y - a.1) * (b.0 - a.0) { above += 1 }
  }

  above % 2 == 1
}

test "a design opens just if some part of each trim is on a panel of its own size" (
  corners: Corners,
  scale: Scale,
  panel: Panel,
  a: (Notch, Notch),
  b: (Notch, Notch),
  radius: Notch,
) {
  outline =
    garment.Outline.of(corners.map(((x, y)) => Point { x: x * scale, y: y * scale })) else return
  corner = Point { x: a.0 * scale, y: a.1 * scale }
  (trim, is_on_edge) = if each(true, false) {
    is_met = meets_edge(corners, (x, y, unit) => {
      (x - a.0 * unit).pow(2) + (y - a.1 * unit).pow(2) <= (radius * unit).pow(2)
    })

    (Trim.rivet(Rivet { center: corner, radius: radius * scale }), is_met)
  } else {
    is_met = meets_edge(corners, (x, y, unit) => {
      (x - a.0 * unit) * (x - b.0 * unit) <= 0 and (y - a.1 * unit) * (y - b.1 * unit) <= 0
    })

    (Trim.label(Label { corner, opposite: Point { x: b.0 * scale, y: b.1 * scale } }), is_met)
  }

  // This size's other panels are out of the trim's reach, with a good rivet on them.
  far: List<Point> = [
    Point { x: 2990, y: 3000 },
    Point { x: 3000, y: 2990 },
    Point { x: 3000, y: 3000 },
  ]
  var design = doll_design([])
  edit jeans = design.sizes[each(0, 1)]
  jeans.front_right.outline = if panel is :front_right { outline } else { far }
  jeans.front_left.outline = if panel is :front_left { outline } else { far }
  jeans.back_left.outline = if panel is :back_left { outline } else { far }
  jeans.back_right.outline = if panel is :back_right { outline } else { far }
  jeans.trims = [:rivet(Rivet { center: far[0], radius: 1 }), trim]

  opens = (Design.from_json(design.to_json()) == design) catch _ { false }
  expect opens == (is_on_edge or surrounds(corners, a.0, a.1))
}
