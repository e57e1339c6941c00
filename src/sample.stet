// What a new design starts with. The numbers are plausible, but none was measured.
part sample_jeans

import ./bed { Mm, Point }
import ./color { Color }
import ./fabric { Fabric, Swatch }
import ./garment { Garment, Grade, Label, Landmarks, Piece, Rivet, Trim }
import ./laser { Laser }

pub fn indigo() -> Fabric {
  Fabric {
    name: "Sample indigo (untested)",
    exposure_limit: 200,
    swatches: [
      Swatch { exposure: 0, color: Color { red: 0x1c, green: 0x2b, blue: 0x4d } },
      Swatch { exposure: 40, color: Color { red: 0x36, green: 0x4f, blue: 0x7a } },
      Swatch { exposure: 80, color: Color { red: 0x5f, green: 0x7f, blue: 0xa8 } },
      Swatch { exposure: 120, color: Color { red: 0x96, green: 0xb0, blue: 0xcb } },
      Swatch { exposure: 170, color: Color { red: 0xd3, green: 0xdd, blue: 0xe3 } },
    ],
  }
}

pub fn machine() -> Laser {
  Laser {
    cell_mm: 2,
    sweep_mm_per_second: 12_000,
    row_change_microseconds: 2000,
    dwell_microseconds: 3,
  }
}
