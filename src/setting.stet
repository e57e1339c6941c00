// The numbers of a shape that a key turns up, and its capital turns down.
import ./bed
import ./shape { Extent, Offset, Shape }
import ./fabric { Level }

pub table Setting | key: Char | down_key: Char | unit: Str {
  strength        | 's'       | 'S'            | ""
  length          | 'l'       | 'L'            | " mm"
  width           | 'w'       | 'W'            | " mm"
  rotation        | 'r'       | 'R'            | "°"
  bend            | 'b'       | 'B'            | " mm"
  falloff         | 'f'       | 'F'            | "%"
}

pub fn Setting.value(self, shape: Shape) -> Int {
  match self {
    :strength => shape.strength
    :length => shape.length
    :width => shape.width
    :rotation => shape.angle
    :bend => shape.bend
    :falloff => shape.falloff
  }
}

// Returns the shape one step up, or with -1 one step down. A setting stops at the end of its range.
pub fn Setting.stepped(self, shape: Shape, direction: Int) -> Shape {
  require direction is -1 | 1

  width_step = if shape.kind is :crease { 2 } else { 10 }
  match self {
    :strength => Shape { ..shape, strength: Level((shape.strength + 5 * direction).clamp(0, 255)) }
    :length => Shape { ..shape, length: nearest_extent(shape.length + 10 * direction) }
    :width => Shape { ..shape, width: nearest_extent(shape.width + width_step * direction) }
    :rotation => Shape { ..shape, angle: (shape.angle + 3 * direction).floor_mod(360) }
    :bend => Shape { ..shape, bend: nearest_offset(shape.bend + 2 * direction) }
    :falloff => Shape { ..shape, falloff: (shape.falloff + 10 * direction).clamp(0, 100) }
  }
}

fn nearest_extent(mm: Int) -> Extent { mm.clamp(1, bed.max_mm) }

pub fn nearest_offset(mm: Int) -> Offset { mm.clamp(-shape.max_offset, shape.max_offset) }

test "a step changes no other setting, whatever the shape" (shape: Shape, setting: Setting) {
  stepped = setting.stepped(shape, each(-1, 1))
  for other in Setting.all {
    expect other == setting or other.value(stepped) == other.value(shape)
  }
}
