// Which part of the bed the preview shows. Each character is two square pixels, one above the
// other.
import ./bed { Area, Point }

// `step_mm` is how far an arrow key moves.
pub table Zoom | power: Int | step_mm: Int {
  whole        | 1          | 10
  double       | 2          | 5
  near         | 4          | 2
  nearest      | 8          | 1
}

pub data Viewport { left: Int, top: Int, pixel_mm: Int } where pixel_mm >= 1

pub spec fn Viewport.shows_all_up_to(self, corner: Point, columns: Int, rows: Int) -> Bool {
  @left <= 0
    and corner.x < @left + columns * @pixel_mm
    and @top <= 0
    and corner.y < @top + 2 * rows * @pixel_mm
}

// Shows the bed up to `corner` in this many characters, magnified around `focus`.
pub fn fit(corner: Point, columns: Size, rows: Size, zoom: Zoom, focus: Point) -> Viewport {
  require columns > 0, rows > 0

  claim if zoom is :whole { result.shows_all_up_to(corner, columns, rows) }

  (width, height) = (max(corner.x, focus.x) + 1, max(corner.y, focus.y) + 1)
  pixel_mm = max(width.ceil_div(columns), height.ceil_div(2 * rows)).ceil_div(zoom.power)

  Viewport {
    left: first_shown(width, columns, pixel_mm, focus.x),
    top: first_shown(height, rows, 2 * pixel_mm, focus.y),
    pixel_mm,
  }
}

// Along one axis, centers the bed if all of it fits, and else the focus as far as the edges allow.
// The answer is a whole number of characters, so that the picture doesn't shimmer as it scrolls.
fn first_shown(extent: Int, characters: Int, character_mm: Int, focus: Int) -> Int {
  claim if character_mm > 0 and extent <= characters * character_mm {
    result <= 0 and extent <= result + characters * character_mm
  }

  hidden = extent.ceil_div(character_mm) - characters
  if hidden <= 0 { return hidden / 2 * character_mm }
  (focus / character_mm - characters / 2).clamp(0, hidden) * character_mm
}

// Returns the column and the row of the pixel that shows a place. They may be out of view.
pub fn Viewport.pixel_of(self, x: Int, y: Int) -> (Int, Int) {
  ((x - @left).floor_div(@pixel_mm), (y - @top).floor_div(@pixel_mm))
}

pub fn Viewport.area_of(self, column: Int, row: Int) -> Area {
  (left, top) = (@left + column * @pixel_mm, @top + row * @pixel_mm)
  Area { left, top, right: left + @pixel_mm, bottom: top + @pixel_mm }
}

type Characters = Int where 1 <= it <= 400

test "the focus is always in view, and with no zoom so is everything" (
  corner: Point,
  columns: Characters,
  rows: Characters,
  zoom: Zoom,
  focus: Point,
) {
  viewport = fit(corner, columns, rows, zoom, focus)
  var points: List<Point> = [focus]
  if zoom is :whole { points.extend([Point { x: 0, y: 0 }, corner]) }
  for point in points {
    (column, row) = viewport.pixel_of(point.x, point.y)
    expect 0 <= column < columns and 0 <= row < 2 * rows
  }
}
