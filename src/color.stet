// Colors of cloth, which are written as #rrggbb.

pub data Color { red: u8, green: u8, blue: u8 }

pub Color is Shown {
  fn text(self) -> Text { "#{@red.hex(2)}{@green.hex(2)}{@blue.hex(2)}" }
}

pub Color is FromText {
  misfit = "must be a color such as #1f2f4f"

  fn read(text: Str) -> Color? {
    digits = try text.strip_prefix("#")
    if digits.size != 6 { return none }
    number = try digits.parse_digits(16)
    Color { red: u8.wrap(number >> 16), green: u8.wrap(number >> 8), blue: u8.wrap(number) }
  }
}

// Returns the color that's `part` out of `whole` of the way from this one to the other.
pub fn Color.toward(self, other: Color, part: u8, whole: u8) -> Color {
  require part <= whole, whole > 0

  claim result.is_between(self, other)
  claim result.is_on_line(self, other, part, whole)

  Color {
    red: mix(@red, other.red, part, whole),
    green: mix(@green, other.green, part, whole),
    blue: mix(@blue, other.blue, part, whole),
  }
}

pub spec fn Color.is_between(self, a: Color, b: Color) -> Bool {
  min(a.red, b.red) <= @red <= max(a.red, b.red)
    and min(a.green, b.green) <= @green <= max(a.green, b.green)
    and min(a.blue, b.blue) <= @blue <= max(a.blue, b.blue)
}

// Says whether red, green and blue are each `part` out of `whole` of the way from `a` to `b`, to
// the nearest whole number.
pub spec fn Color.is_on_line(self, a: Color, b: Color, part: Int, whole: Int) -> Bool {
  is_part_way(@red, a.red, b.red, part, whole)
    and is_part_way(@green, a.green, b.green, part, whole)
    and is_part_way(@blue, a.blue, b.blue, part, whole)
}

spec fn is_part_way(value: Int, from: Int, to: Int, part: Int, whole: Int) -> Bool {
  2 * ((value - from) * whole - (to - from) * part).abs() <= whole
}

fn mix(from: u8, to: u8, part: u8, whole: u8) -> u8 {
  require part <= whole, whole > 0

  claim min(from, to) <= result <= max(from, to)
  claim is_part_way(result, from, to, part, whole)

  u8((Int(from) * (whole - part) + Int(to) * part + whole / 2) / whole)
}

test "a color reads back as it's written" (color: Color) { expect Color.read("{color}") == color }

expect Color.read("#1F2f4f") == Color { red: 0x1f, green: 0x2f, blue: 0x4f }
expect Color.read(each("", "1f2f4f", "#fff", "#1f2f4g", "#+1f2f4", "#1f2f4f0")) is none
