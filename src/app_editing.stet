// Adding, choosing and changing shapes, and setting depths. While a shape is held, the cursor is at
// its center, or as near to that as is in view.
part of app

const depth_step = 5
const no_depth_on_master = "Depth is for other fabrics."

pub fn App.held_shape(self) -> Shape? { @design.shapes[try @held] }

// Adds a shape at the cursor, tied to the nearest landmark, and holds it.
pub fn App.add_shape(edit self, kind: Kind) {
  panel = @jeans().panel_at(@cursor) else return @reply("Move the cursor onto the cloth first.")
  landmark = @jeans().nearest_landmark(panel, @cursor)
  added = match kind {
    :crease => Shape { kind, panel, landmark, length: 160, width: 14, strength: 80 }
    :patch => Shape { kind, panel, landmark, length: 200, width: 140, angle: 90, strength: 60 }
  }

  place = (@cursor.x, @cursor.y)
  @append(added.tied(@jeans(), panel, landmark, place) else panic("the cursor is on the bed"))
}

pub fn App.duplicate(edit self) {
  if @held_shape() is some(held) { @append(held) }
}

pub fn App.mirror(edit self) {
  // The twin is as far along its leg from the landmark as the held shape is, and on the other side.
  claim if old @held_shape() is some(held) {
    twin = @design.shapes[@design.shapes.size - 1]
    (waist, hem) = (@jeans().landmark(held.panel, :waist), @jeans().landmark(held.panel, :hem))
    twin.panel == garment.twin(held.panel)
      and twin.landmark == held.landmark
      and if (hem.x - waist.x).abs() > (hem.y - waist.y).abs() {
        twin.across == held.across and twin.down == -held.down
      } else {
        twin.down == held.down and twin.across == -held.across
      }
  }

  if @held_shape() is some(held) { @append(held.mirrored(@jeans().orientation(held.panel))) }
}

fn App.append(edit self, added: Shape) {
  @change_shapes(@design.shapes + [added], held: @design.shapes.size)
}

pub fn App.remove_held(edit self) {
  index = @held else return
  @change_shapes(@design.shapes[..index] + @design.shapes[index + 1..], held: none)
}

// Swaps the held shape with the next one in the list, or with -1 the one before.
pub fn App.reorder(edit self, direction: Int) {
  index = @held else return
  other = index + direction
  if not 0 <= other < @design.shapes.size { return }
  var shapes = copy @design.shapes
  shapes.swap(index, other)
  @change_shapes(shapes, held: other)
}

pub fn App.adjust(edit self, setting: Setting, direction: Int) {
  if @held_shape() is some(held) {
    @replace_held(setting.stepped(held, direction), :adjust(setting))
  }
}

// Ties the held shape to the next landmark, and leaves it where it is in the size that's shown.
pub fn App.step_landmark(edit self, direction: Int) {
  held = @held_shape() else return
  landmark = Landmark.all[(Int(held.landmark) + direction).floor_mod(Landmark.all.size)]
  tied = held.tied(@jeans(), held.panel, landmark, held.center(@jeans()))
    else return @reply("The {landmark.name} is too far from this shape.")
  @replace_held(tied, :single)
}

fn App.move_shape(edit self, held: Shape, right_mm: Int, down_mm: Int) {
  @replace_held(moving.step(held, @jeans(), @far_corner(), right_mm, down_mm), :move)
}

fn App.replace_held(edit self, changed: Shape, change: Change) {
  var shapes = copy @design.shapes
  shapes[@held else panic("a shape is held")] = changed
  @change_shapes(shapes, @held, change)
}

fn App.change_shapes(edit self, take shapes: List<Shape>, held: Size?, change: Change = :single) {
  claim @design.shapes == old shapes and @size == old @size

  if shapes != @design.shapes { @history.record(:shapes(@design.shapes, @held), change) }
  @show_version(:shapes(shapes, held))
}

// Makes the shown fabric's depth a step greater, or with -1 a step less.
pub fn App.step_depth(edit self, direction: Int) {
  :other(index) = @fabric_choice else return @reply(no_depth_on_master)
  stepped = @design.other_fabrics[index].depth + depth_step * direction
  @change_depth(index, stepped.clamp(fabric.min_depth, fabric.max_depth), :step_depth(index))
}

pub fn App.fit_depth(edit self) {
  :other(index) = @fabric_choice else return @reply(no_depth_on_master)
  depth = fitting.deepest(@design, index) else return @reply("No depth fits.")
  @change_depth(index, depth, :single)
}

fn App.change_depth(edit self, index: Size, depth: Depth, change: Change) {
  before = @design.other_fabrics[index].depth
  if depth == before { return }
  @history.record(:depth(index, before), change)
  @show_version(:depth(index, depth))
}

pub fn App.undo(edit self) {
  earlier = @history.undo(@design, @held) else return @reply("There's nothing to undo.")
  @show_version(earlier)
}

pub fn App.redo(edit self) {
  later = @history.redo(@design, @held) else return @reply("There's nothing to redo.")
  @show_version(later)
}

// Every change to the design comes through here, so no preview or survey is left out of date.
fn App.show_version(edit self, take version: Version) {
  match take version {
    :shapes(shapes, held) => {
      @design.shapes = shapes
      @held = held
    }
    :depth(index, depth) => {
      // allow(slow-guard): this checks again that the fabrics' names differ. That's one pass over
      // them for each change of a depth, which is little beside the grid that's made below.
      @design.other_fabrics[index].depth = depth
      @fabric_choice = :other(index)
    }
  }

  (@grid, @surveys) = look_afresh(@design, @fabric_choice, @size)
  @dialog = none
  @follow_held()
}

pub fn App.let_go(edit self) { @hold(none) }

// Holds the next shape in the list, or with -1 the one before.
pub fn App.step_held(edit self, direction: Int) {
  if @design.shapes.is_empty() { return }
  from = @held else if direction > 0 { @design.shapes.size - 1 } else { 0 }
  @hold((from + direction).floor_mod(@design.shapes.size))
}

// Of the shapes that mark the cloth at the cursor, holds the one whose center is nearest. If none
// does, it holds the nearest of all.
pub fn App.pick_up(edit self) {
  (jeans, cursor, cell_mm) = (@jeans(), @cursor, @grid.cell_mm)
  panel = jeans.panel_at(cursor)
  @hold(@design.shapes.find_min_by(candidate => {
    marks = panel is some(under)
      and candidate.stamp(jeans, cell_mm).exposure(under, F64(cursor.x), F64(cursor.y)) > 0
    (x, y) = candidate.center(jeans)
    (not marks, bed.nearest_point(x, y).squared_distance(cursor))
  }))
}

fn App.hold(edit self, index: Size?) {
  @held = index
  @history.end_run()
  @follow_held()
}

fn App.follow_held(edit self) {
  if @held_shape() is some(held) {
    (x, y) = held.center(@jeans())
    @cursor = @nearest_in_view(x, y)
  }
}
