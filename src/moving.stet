// Carries a shape across the bed, a step at a time, and decides which panel it then belongs to.
import ./bed { Place, Point }
import ./garment { Garment, Panel }
import ./setting
import ./shape { Shape }

// Returns the shape after a step in this size. The step is in millimeters before the size's
// stretch, and the view reaches from the bed's top left corner to `far`.
pub fn step(shape: Shape, jeans: Garment, far: Point, right_mm: Int, down_mm: Int) -> Shape {
  shifted = Shape {
    ..shape,
    across: setting.nearest_offset(shape.across + right_mm),
    down: setting.nearest_offset(shape.down + down_mm),
  }

  (from, wanted) = (shape.center(jeans), shifted.center(jeans))
  to = stopped_at_view(from, wanted, far)

  // Every outline is on the bed, so a center that's off the bed is on no panel.
  if bed.point_at(to) is some(point)
      and panel_entered(jeans, shape.panel, bed.point_at(from), point) is some(panel) {
    landmark = jeans.nearest_landmark(panel, point)
    return shape.tied(jeans, panel, landmark, to) else panic("a panel is on the bed")
  }

  if to == wanted { return shifted }
  shape.tied(jeans, shape.panel, shape.landmark, to) else panic("it's along the step")
}

// A center stops at the edge of the view. If it's already beyond that, it goes no farther out.
fn stopped_at_view(from: Place, to: Place, far: Point) -> Place {
  (to.0.clamp(min(from.0, 0), max(from.0, far.x)), to.1.clamp(min(from.1, 0), max(from.1, far.y)))
}

// The seam rule. Returns the other panel that a shape belongs to once its center has taken a step,
// if there is one. `from` is none if the step began off the bed.
fn panel_entered(jeans: Garment, own: Panel, from: Point?, to: Point) -> Panel? {
  reached = try jeans.panel_at(to)
  outline = jeans.piece(own).outline
  beyond = to.squared_distance_outside(outline)
  if beyond == 0.0 { return none }

  // A size's stretch can leave a center over the seam, and from there it may go along or back.
  is_along_or_back = from is some(start)
    and jeans.panel_at(start) == reached
    and beyond <= start.squared_distance_outside(outline)
  if is_along_or_back { none } else { reached }
}
