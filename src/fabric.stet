// What a fabric can take, and how it looks after the laser and the wash.
import format
import ./color { Color }
import ./garment

// How hard the laser marks one cell, where 0 is off.
pub type Level = u8

// A piece of the cloth that was marked evenly and then washed.
pub data Swatch { exposure: Level, color: Color }

pub data Fabric {
  name: Text,
  // The most exposure that doesn't weaken the cloth.
  exposure_limit: Level,
  // These may be in any order.
  swatches: List<Swatch>,
} where has_distinct_exposures(swatches), "has two swatches with the same exposure"

fn has_distinct_exposures(swatches: [Swatch]) -> Bool {
  every i in 0..swatches.size {
    every j in 0..i { swatches[i].exposure != swatches[j].exposure }
  }
}

pub fn Fabric.has_unmarked_swatch(self) -> Bool { @swatches.any(swatch => swatch.exposure == 0) }

pub const min_depth = 10
pub const max_depth = 200
pub const full_depth = 100

// How much of the master's fade another fabric is to get, in percent.
pub type Depth = Int where min_depth <= it <= max_depth

// A fabric that's marked to match the design's own fabric, the master. Its name is in the names of
// its exported files.
pub data OtherFabric { fabric: format.Flat<Fabric>, depth: Depth = full_depth }
  where garment.is_size_name(fabric.value.name),
    "must have a name made of A to Z, a to z, digits, - and _",
    fabric.value.has_unmarked_swatch(), "must have a swatch at exposure 0"

// Predicts the washed shade from the nearest swatch on each side. It's none, for unknown, if there
// isn't one on each side.
pub fn Fabric.shade(self, exposure: Level) -> Color? {
  // **Unknown shades.** A shade is unknown exactly when it's beyond the tested swatches.
  claim (result is none) == @is_beyond_swatches(exposure)

  // A tested exposure shows as it was measured.
  claim every swatch in @swatches {
    if swatch.exposure == exposure { result == some(swatch.color) }
  }

  // Any other is on the straight line between the nearest two, and so isn't outside their colors.
  claim every a in @swatches {
    every b in @swatches {
      if a.exposure < exposure < b.exposure and @has_no_swatch_between(a, b) {
        result is some(color)
          and color.is_on_line(a.color, b.color, exposure - a.exposure, b.exposure - a.exposure)
          and color.is_between(a.color, b.color)
      }
    }
  }

  claim if result is some(color) {
    any a in @swatches {
      any b in @swatches {
        a.exposure <= exposure <= b.exposure and color.is_between(a.color, b.color)
      }
    }
  }

  below =
    try @swatches.filter(swatch => swatch.exposure <= exposure).max_by(swatch => swatch.exposure)
  above =
    try @swatches.filter(swatch => swatch.exposure >= exposure).min_by(swatch => swatch.exposure)
  if below.exposure == above.exposure { return below.color }
  below.color.toward(above.color, exposure - below.exposure, above.exposure - below.exposure)
}

pub spec fn Fabric.is_beyond_swatches(self, exposure: Int) -> Bool {
  @swatches.all(swatch => swatch.exposure < exposure)
    or @swatches.all(swatch => swatch.exposure > exposure)
}

spec fn Fabric.has_no_swatch_between(self, a: Swatch, b: Swatch) -> Bool {
  every swatch in @swatches { not a.exposure < swatch.exposure < b.exposure }
}

// Returns the shade of every level, to look up for one cell after another.
pub fn Fabric.shades(self) -> List<Color?> {
  claim result.size == 256
  claim every level: Level { result[level] == @shade(level) }

  List.filled_by(256, level => @shade(Level(level)))
}
