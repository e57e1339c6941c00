// Small jeans that tests can reason about by hand.
import format
import ./bed { Mm, Point }
import ./bitmap
import ./color { Color }
import ./design { Design }
import ./fabric { Fabric, Level, OtherFabric, Swatch }
import ./garment { Garment, Label, Landmarks, Piece, Rivet }
import ./laser { Laser }
import ./sample
import ./shape { Shape }

// A piece of 40 by 60 mm, whose knee is in its middle.
fn rectangle(left: Mm) -> Piece {
  x = left + 20
  Piece {
    outline: [(0, 0), (40, 0), (40, 60), (0, 60)].map(((out, y)) => Point { x: left + out, y }),
    landmarks: Landmarks {
      waist: Point { x, y: 0 },
      pocket: Point { x, y: 10 },
      crotch: Point { x, y: 15 },
      thigh: Point { x, y: 20 },
      knee: Point { x, y: 30 },
      hem: Point { x, y: 55 },
    },
  }
}

// The two fronts touch, and there's a gap before each back. The front right has a rivet, and the
// back right has a label.
pub fn doll_jeans() -> Garment {
  Garment {
    name: "doll",
    trims: [
      :rivet(Rivet { center: Point { x: 10, y: 10 }, radius: 3 }),
      :label(Label { corner: Point { x: 151, y: 1 }, opposite: Point { x: 169, y: 9 } }),
    ],
    front_right: rectangle(0),
    front_left: rectangle(40),
    back_left: rectangle(90),
    back_right: rectangle(140),
  }
}

// The doll's jeans are the size that's shown first. In the other size, the knees are 10 mm lower.
// The fabric has swatches up to 170, and a limit of 200.
pub fn doll_design(shapes: [Shape]) -> Design {
  var short = Garment { ..doll_jeans(), name: "short" }
  short.front_left.landmarks.knee.y += 10
  short.back_left.landmarks.knee.y += 10
  laser = Laser { ..sample.machine(), cell_mm: 5 }
  Design { fabric: sample.indigo(), laser, shapes: copy shapes, sizes: [short, doll_jeans()] }
}

// Covers a whole panel of the doll's jeans evenly.
pub fn flood(panel: garment.Panel, strength: Level) -> Shape {
  Shape { kind: :patch, panel, landmark: :knee, length: 500, width: 500, falloff: 0, strength }
}

// In the sample's W28, this lies above the waistband.
pub const waistband_crease = Shape {
  kind: :crease,
  panel: :front_left,
  landmark: :crotch,
  across: 100,
  down: -249,
  length: 100,
  width: 6,
  strength: 120,
}

pub fn sample_with(added: [Shape]) -> Design {
  design = sample.new_design()
  Design { ..design, shapes: design.shapes + added }
}

// Returns the grid that a job has for the sample's W32, on the master.
pub fn plain_w32() -> List<u8> {
  bitmap.encode(sample.sizes()[2], sample.new_design().shapes, 2, 200)
}

pub fn other_fabric(name: Str, exposure_limit: Level, tested: [(Level, Str)]) -> OtherFabric {
  swatches = tested.map(((exposure, color)) => {
    Swatch { exposure, color: Color.read(color) else panic("{color} isn't a color") }
  })

  OtherFabric { fabric: format.Flat(Fabric { name, exposure_limit, swatches }) }
}

pub const raw = other_fabric("raw", 220, [
  (0, "#141c33"),
  (60, "#22304f"),
  (120, "#4a6288"),
  (180, "#86a0bf"),
  (240, "#bccbd9"),
])

// This scorches darker above 90.
pub const stretch = other_fabric("stretch", 70, [
  (0, "#2a3d63"),
  (30, "#56749f"),
  (60, "#8aa5c4"),
  (90, "#b9c9d9"),
  (120, "#9a9480"),
])

// This never fades as far as the sample's thighs do.
pub const black =
  other_fabric("black", 200, [(0, "#18181a"), (80, "#3c3c40"), (160, "#66666a"), (200, "#5a5650")])

// This is the black that strips are tested on. Its swatches are out of order, and all of them are
// under its limit.
pub const shuffled_black =
  other_fabric("black", 200, [(160, "#66666a"), (0, "#18181a"), (190, "#5a5650"), (80, "#3c3c40")])

pub fn with_others(design: Design) -> Design {
  Design { ..design, other_fabrics: [raw, stretch, black] }
}

pub fn depths_of(design: Design) -> List<Int> {
  design.other_fabrics.map(other => Int(other.depth))
}

type Near = Int where -30 <= it <= 30
type Small = Int where 1 <= it <= 120

// A generated Shape would nearly always miss the doll's jeans, and one of these seldom does.
pub data Sketch { base: Shape, across: Near, down: Near, bend: Near, length: Small, width: Small }

pub fn Sketch.shape(self) -> Shape {
  Shape { ..@base, across: @across, down: @down, bend: @bend, length: @length, width: @width }
}
