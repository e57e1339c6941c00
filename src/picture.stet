// Draws a grid on the terminal, with its warnings.
import extra/tui { Frame, Style }
import ./bed { Area, Place, Point }
import ./bitmap
import ./color { Color }
import ./fabric { Fabric, Level }
import ./grid { Cell, Grid }
import ./ink { Glyph }
import ./survey
import ./viewport { Viewport }

// The exposure is drawn in characters, so it can be read without color.
pub type Look = washed | exposure

const bed_color = Color { red: 14, green: 14, blue: 16 }
const trim_color = Color { red: 205, green: 127, blue: 70 }
const thread_color = Color { red: 214, green: 164, blue: 84 }
const exposure_ramp = [":", "-", "=", "*", "%", "#", "@"]

// A pixel usually covers many cells. Their colors are averaged, but one cell is enough for a
// warning.
data Pixel {
  color: Color = bed_color,
  is_over_limit: Bool = false,
  is_doubtful: Bool = false,
  has_trim: Bool = false,
  // This is none if the pixel has no cloth.
  peak: Level? = none,
}

pub type Picture {
  viewport: Viewport,
  pub readonly columns: Size,
  pub readonly rows: Size,
  limit: Level,
  pixels: List<Pixel>,
}
  claim @pixels.size == @columns * 2 * @rows

spec type Trouble = over_limit | doubtful

spec fn is_troubled(cell: Cell, fabric: Fabric, trouble: Trouble) -> Bool {
  :cloth(exposure, is_unmatched) = cell else return false
  match trouble {
    :over_limit => exposure > fabric.exposure_limit
    :doubtful => is_unmatched or fabric.is_beyond_swatches(min(exposure, fabric.exposure_limit))
  }
}

// Says whether a troubled cell has any part in a square of the bed, other than on its edge.
spec fn has_trouble(
  exposed: Grid,
  fabric: Fabric,
  trouble: Trouble,
  left: Int,
  top: Int,
  side: Int,
) -> Bool {
  any row in 0..exposed.rows.size {
    any column in 0..exposed.width {
      overlaps(row, exposed.cell_mm, top, top + side)
        and overlaps(column, exposed.cell_mm, left, left + side)
        and is_troubled(exposed.rows[row][column], fabric, trouble)
    }
  }
}

spec fn overlaps(index: Int, cell_mm: Int, from_mm: Int, to_mm: Int) -> Bool {
  index * cell_mm < to_mm and from_mm < (index + 1) * cell_mm
}

// The warning that's due at a character of the preview, for the cells under its two pixels.
pub spec fn due_warning(
  exposed: Grid,
  fabric: Fabric,
  viewport: Viewport,
  column: Int,
  row: Int,
) -> Str? {
  side = viewport.pixel_mm
  (left, top) = (viewport.left + column * side, viewport.top + 2 * row * side)
  if has_trouble(exposed, fabric, :over_limit, left, top, side)
      or has_trouble(exposed, fabric, :over_limit, left, top + side, side) {
    return "!"
  }

  if has_trouble(exposed, fabric, :doubtful, left, top, side)
      or has_trouble(exposed, fabric, :doubtful, left, top + side, side) {
    return "?"
  }

  none
}

// The warning that the picture has at a character.
pub spec fn Picture.warning_at(self, column: Int, row: Int) -> Str? {
  upper = try @pixels.get(2 * row * @columns + column)
  lower = try @pixels.get((2 * row + 1) * @columns + column)
  if upper.is_over_limit or lower.is_over_limit { return "!" }
  if upper.is_doubtful or lower.is_doubtful { return "?" }
  none
}

pub fn of(exposed: Grid, fabric: Fabric, viewport: Viewport, columns: Size, rows: Size) -> Picture {
  claim result.columns == columns and result.rows == rows

  // **Warnings.** One cell is enough for a warning at any scale, and there's none without one.
  claim every row in 0..rows {
    every column in 0..columns {
      result.warning_at(column, row) == due_warning(exposed, fabric, viewport, column, row)
    }
  }

  shades = fabric.shades()
  pixels = List.filled_by(columns * 2 * rows, index => {
    summarize(exposed, viewport.area_of(index % columns, index / columns), fabric, shades)
  })

  Picture { viewport, columns, rows, limit: fabric.exposure_limit, pixels }
}

fn summarize(exposed: Grid, area: Area, fabric: Fabric, shades: [Color?]) -> Pixel {
  spec side = area.right - area.left
  proved require area.bottom - area.top == side and shades.size == 256
  proved require every level: Level { (shades[level] is none) == fabric.is_beyond_swatches(level) }

  claim result.is_over_limit == has_trouble(exposed, fabric, :over_limit, area.left, area.top, side)
  claim result.is_doubtful == has_trouble(exposed, fabric, :doubtful, area.left, area.top, side)

  limit = fabric.exposure_limit
  var pixel = Pixel {}, red = 0, green = 0, blue = 0, count = 0
  (top, bottom) = cells_between(area.top, area.bottom, exposed.cell_mm, exposed.rows.size)
  (left, right) = cells_between(area.left, area.right, exposed.cell_mm, exposed.width)
  for down, row in exposed.rows[top..bottom] {
    // A pixel has a warning exactly when a cell so far calls for it.
    invariant pixel.is_doubtful == any r in top..top + down {
      any c in left..right { is_troubled(exposed.rows[r][c], fabric, :doubtful) }
    }

    invariant pixel.is_over_limit == any r in top..top + down {
      any c in left..right { is_troubled(exposed.rows[r][c], fabric, :over_limit) }
    }

    spec before = pixel
    for across, cell in row[left..right] {
      invariant pixel.is_over_limit
        == (before.is_over_limit
          or any c in left..left + across { is_troubled(row[c], fabric, :over_limit) })
      invariant pixel.is_doubtful
        == (before.is_doubtful
          or any c in left..left + across { is_troubled(row[c], fabric, :doubtful) })

      var color = bed_color
      match cell {
        :bare => {}
        :trim => (color, pixel.has_trim) = (trim_color, true)
        :cloth(_, is_unmatched) => {
          level = bitmap.intensity(cell, limit)
          pixel.peak = max(pixel.peak else 0, level)
          if survey.is_over_limit(cell, limit) { pixel.is_over_limit = true }
          if is_unmatched { pixel.is_doubtful = true }
          if shades[level] is some(shade) { color = shade } else { pixel.is_doubtful = true }
        }
      }

      (red, green, blue, count) =
        (red + color.red, green + color.green, blue + color.blue, count + 1)
    }
  }

  if count > 0 {
    pixel.color = Color { red: u8(red / count), green: u8(green / count), blue: u8(blue / count) }
  }

  pixel
}

// Returns the range of the grid's columns or rows that overlap a stretch of the bed.
fn cells_between(from_mm: Int, to_mm: Int, cell_mm: Int, count: Size) -> (Int, Int) {
  claim 0 <= result.0 <= count and 0 <= result.1 <= count
  claim if cell_mm > 0 {
    every index in 0..count {
      (result.0 <= index < result.1) == overlaps(index, cell_mm, from_mm, to_mm)
    }
  }

  (from_mm.floor_div(cell_mm).clamp(0, count), to_mm.ceil_div(cell_mm).clamp(0, count))
}

// Tints the pixels along these lines. A thread is thin, so it shows less in a larger pixel.
pub fn Picture.add_stitching(edit self, lines: [List<Point>]) {
  claim @columns == old @columns and @rows == old @rows
  claim every row in 0..@rows {
    every column in 0..@columns {
      @warning_at(column, row) == (old self).warning_at(column, row)
    }
  }

  var stitched = Set<Int>()
  for line in lines {
    for index in 1..line.size {
      (a, b) = (line[index - 1], line[index])
      steps = max(max((b.x - a.x).abs(), (b.y - a.y).abs()), 1)
      for step in 0..=steps {
        (column, row) =
          @viewport.pixel_of(a.x + (b.x - a.x) * step / steps, a.y + (b.y - a.y) * step / steps)
        if 0 <= column < @columns and 0 <= row < 2 * @rows { stitched.add(row * @columns + column) }
      }
    }
  }

  tint = u8(200 / (@viewport.pixel_mm + 3))
  for index in stitched {
    @pixels[index].color = @pixels[index].color.toward(thread_color, tint, 100)
  }
}

pub fn Picture.draw(self, edit frame: Frame, look: Look) {
  // Every warning is drawn.
  claim every row in 0..@rows {
    every column in 0..@columns {
      if @warning_at(column, row) is some(sign) { Frame.put(_, column, row, sign) called }
    }
  }

  for row in 0..@rows {
    for column in 0..@columns {
      (upper, lower) = @pixels_at(column, row)
      glyph = warning(upper, lower) else match look {
        :washed => Glyph {
          text: "▀",
          style: Style { color: ink.rgb(upper.color), background: ink.rgb(lower.color) },
        }
        :exposure => Glyph { text: exposure_text(upper, lower, @limit), style: Style {} }
      }

      frame.put(column, row, glyph.text, glyph.style)
    }
  }
}

// Puts a marker at a place on the bed. It never hides a warning, but shows that one in reverse.
pub fn Picture.mark(self, edit frame: Frame, look: Look, place: Place, marker: Glyph) {
  (column, pixel_row) = @viewport.pixel_of(place.0, place.1)
  row = pixel_row.floor_div(2)
  if not (0 <= column < @columns and 0 <= row < @rows) { return }

  (upper, lower) = @pixels_at(column, row)
  if warning(upper, lower) is some(glyph) {
    return frame.put(column, row, glyph.text, Style { ..glyph.style, reverse: true })
  }

  background = match look {
    :washed => ink.rgb(upper.color.toward(lower.color, 1, 2))
    :exposure => tui.Color.usual
  }

  frame.put(column, row, marker.text, Style { ..marker.style, background })
}

fn Picture.pixels_at(self, column: Size, row: Size) -> (Pixel, Pixel) {
  (@pixels[2 * row * @columns + column], @pixels[(2 * row + 1) * @columns + column])
}

fn warning(upper: Pixel, lower: Pixel) -> Glyph? {
  if upper.is_over_limit or lower.is_over_limit { return ink.over_limit }
  if upper.is_doubtful or lower.is_doubtful { return ink.doubtful }
  none
}

fn exposure_text(upper: Pixel, lower: Pixel, limit: Level) -> Str {
  if upper.has_trim or lower.has_trim { return "o" }
  if upper.peak is none and lower.peak is none { return " " }
  peak = max(upper.peak else 0, lower.peak else 0)
  if peak == 0 { "." } else { exposure_ramp[(Int(peak) - 1) * exposure_ramp.size / limit] }
}
