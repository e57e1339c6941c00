// What a new design starts with. The numbers are plausible, but none was measured.
part sample_jeans

import ./bed { Mm, Point }
import ./color { Color }
import ./design { Design }
import ./fabric { Fabric, Swatch }
import ./garment { Garment, Grade, Label, Landmarks, Piece, Rivet, Trim }
import ./laser { Laser }
import ./shape { Shape }

pub fn new_design() -> Design {
  left_leg = front_fades() + back_fades()
  shapes = left_leg + left_leg.map(shape => shape.mirrored(:upright))
  Design { fabric: indigo(), laser: machine(), shapes, sizes: sizes() }
}

// A worn thigh and knee, and the "whiskers" that fan out from the crotch.
fn front_fades() -> List<Shape> {
  thigh = Shape {
    kind: :patch,
    panel: :front_left,
    landmark: :thigh,
    length: 520,
    width: 210,
    angle: 88,
    strength: 100,
  }

  knee = Shape { ..thigh, landmark: :knee, down: 15, length: 220, width: 160, strength: 55 }
  whisker = Shape {
    kind: :crease,
    panel: :front_left,
    landmark: :crotch,
    length: 200,
    width: 14,
    bend: 8,
    strength: 105,
  }

  [
    thigh,
    knee,
    Shape { ..whisker, across: 125, down: -85, length: 170, angle: 346 },
    Shape { ..whisker, across: 115, down: -45, angle: 354 },
    Shape { ..whisker, across: 112, down: -5, angle: 3 },
    Shape { ..whisker, across: 105, down: 35, length: 180, angle: 13, strength: 85 },
  ]
}

// A worn seat and thigh, and the "honeycomb" behind the knee.
fn back_fades() -> List<Shape> {
  seat = Shape {
    kind: :patch,
    panel: :back_left,
    landmark: :pocket,
    down: 25,
    length: 250,
    width: 240,
    strength: 75,
  }

  comb = Shape {
    kind: :crease,
    panel: :back_left,
    landmark: :knee,
    length: 180,
    width: 13,
    strength: 85,
  }

  [
    seat,
    Shape { ..seat, landmark: :thigh, down: 0, length: 340, width: 180, angle: 92, strength: 50 },
    Shape { ..comb, down: -30, angle: 10 },
    Shape { ..comb, down: -5, angle: 348 },
    Shape { ..comb, down: 25, angle: 12 },
    Shape { ..comb, down: 55, angle: 352, length: 150 },
  ]
}

pub fn indigo() -> Fabric {
  Fabric {
    name: "Sample indigo (untested)",
    exposure_limit: 200,
    swatches: [
      Swatch { exposure: 0, color: Color { red: 0x1c, green: 0x2b, blue: 0x4d } },
      Swatch { exposure: 40, color: Color { red: 0x36, green: 0x4f, blue: 0x7a } },
      Swatch { exposure: 80, color: Color { red: 0x5f, green: 0x7f, blue: 0xa8 } },
      Swatch { exposure: 120, color: Color { red: 0x96, green: 0xb0, blue: 0xcb } },
      Swatch { exposure: 170, color: Color { red: 0xd3, green: 0xdd, blue: 0xe3 } },
    ],
  }
}

pub fn machine() -> Laser {
  Laser {
    cell_mm: 2,
    sweep_mm_per_second: 12_000,
    row_change_microseconds: 2000,
    dwell_microseconds: 3,
  }
}
