// The state of the interface, and what the designer can do to it.
part app_editing

import ./bed { Point }
import ./design { Design, FabricChoice }
import ./fabric { Depth, Fabric }
import ./fitting
import ./garment { Garment, Landmark }
import ./grid { Cell, Grid }
import ./history { Change, History, Version }
import ./missing
import ./moving
import ./notices { Notice, Notices }
import ./picture { Look }
import ./setting { Setting }
import ./shape { Kind, Shape }
import ./survey { Survey }
import ./typing { FrameNumber }
import ./viewport { Zoom }

pub type Dialog = help | export(surveys: List<Survey>, missing_lines: List<Text>)

pub type App {
  pub readonly design: Design,
  // The fabric that's shown. The grid and the surveys are of this one.
  pub readonly fabric_choice: FabricChoice = :master,
  // The position in `design.sizes` of the size that's shown, and that size's grid.
  pub readonly size: Size,
  pub readonly grid: Frozen<Grid>,
  // There's one for each size. After an edit only the shown size's is made at once, so that keys
  // stay quick however many sizes there are.
  pub readonly surveys: List<Survey?>,
  pub readonly cursor: Point,
  // The position in `design.shapes` of the shape that the keys change.
  pub readonly held: Size? = none,
  pub readonly zoom: Zoom = :whole,
  pub readonly look: Look = :washed,
  pub readonly notices: Notices = Notices.new(),
  pub readonly dialog: Dialog? = none,
  history: History = History.new(),
}
  claim @size < @design.sizes.size and @surveys.size == @design.sizes.size
  claim @design.has(@fabric_choice)

  // **Never out of date.** The preview's grid and every survey are those of the shapes as they are
  // now, on the fabric that's shown, and the shown size always has a survey.
  claim @grid.value
    == grid.expose(@design.sizes[@size], @design.shapes, @design.laser.cell_mm)
      .matched(@design.matches(@fabric_choice))
  claim @surveys[@size] is some(shown) and survey.is_peak(@grid.value, shown.peak, shown.peak_at)
  claim every size, found in @surveys {
    if found is some(known) { known == @design.survey_size(size, @fabric_choice) }
  }

  // The question before an export has a current survey of every size, and knows what's missing now.
  claim if @dialog is some(:export(surveys, missing_lines)) {
    is_every_survey(surveys, @design, @fabric_choice) and missing_lines == missing.lines(@design)
  }

  // Only the shapes and the depths are edited, so the limits, the swatches, the cell size and the
  // trims are still the file's.
  claim every method {
    @design.fabric == old @design.fabric
      and @design.other_fabrics.size == old @design.other_fabrics.size
      and (every index, other in @design.other_fabrics {
        other.fabric == (old @design.other_fabrics)[index].fabric
      })
      and @design.laser == old @design.laser
      and @design.sizes == old @design.sizes
  }

pub spec fn is_every_survey(surveys: [Survey], design: Design, choice: FabricChoice) -> Bool {
  surveys.size == design.sizes.size
    and every size, found in surveys { found == design.survey_size(size, choice) }
}

pub fn App.new(take design: Design) -> App {
  claim result.design == old design

  size = design.sizes.size / 2
  (grid, surveys) = look_afresh(design, :master, size)
  cursor = design.sizes[size].landmark(:front_left, :knee)
  App { design, size, grid, surveys, cursor }
}

pub fn App.tell(edit self, notice: Notice) { @notices.add(notice) }

fn App.reply(edit self, text: Str) { @tell(notices.reply(text)) }

pub fn App.clear_notices(edit self, first_unseen: FrameNumber) { @notices.clear_seen(first_unseen) }

pub fn App.jeans(self) -> read Garment { @design.sizes[@size] }

pub fn App.fabric(self) -> read Fabric { @design.fabric_of(@fabric_choice) }

pub fn App.survey(self) -> Survey {
  @surveys[@size] else panic("the shown size is always surveyed")
}

pub fn App.cell_at_cursor(self) -> Cell { @grid.cell_at(@cursor) }

// Returns the far corner of the largest size, so that every size is drawn at one scale.
pub fn App.far_corner(self) -> Point {
  claim every jeans in @design.sizes {
    jeans.far_corner().x <= result.x and jeans.far_corner().y <= result.y
  }

  var far = Point { x: 0, y: 0 }
  for jeans in @design.sizes {
    corner = jeans.far_corner()
    far = Point { x: max(far.x, corner.x), y: max(far.y, corner.y) }
  }

  far
}

pub fn App.has_unsurveyed_size(self) -> Bool { @surveys.has(none) }

pub fn App.survey_next_size(edit self) {
  size = @surveys.find(none) else return
  @surveys[size] = @design.survey_size(size, @fabric_choice)
}

fn App.survey_every_size(edit self) -> List<Survey> {
  claim is_every_survey(result, @design, @fabric_choice)
  claim @design == old @design

  while @has_unsurveyed_size() { @survey_next_size() }

  @surveys.map(found => found else panic("every size has been surveyed"))
}

// Moves the cursor or the held shape by this many steps, which are finer when it's zoomed in.
pub fn App.move(edit self, right: Int, down: Int) {
  (right_mm, down_mm) = (right * @zoom.step_mm, down * @zoom.step_mm)
  if @held_shape() is some(held) { return @move_shape(held, right_mm, down_mm) }
  @cursor = @nearest_in_view(@cursor.x + right_mm, @cursor.y + down_mm)
}

fn App.nearest_in_view(self, x: Int, y: Int) -> Point {
  far = @far_corner()
  bed.nearest_point(min(x, far.x), min(y, far.y))
}

// Shows the next size, or with -1 the one before.
pub fn App.step_size(edit self, direction: Int) {
  @show_size((@size + direction).floor_mod(@design.sizes.size))
}

fn App.show_size(edit self, size: Size) {
  (grid, found) = look_at(@design, @fabric_choice, size)
  @size = size
  @grid = grid
  @surveys[size] = found
  @follow_held()
}

fn look_at(design: Design, choice: FabricChoice, size: Size) -> (Frozen<Grid>, Survey) {
  grid = Frozen.of(design.expose(design.sizes[size], choice))
  found = design.survey(grid.value, choice)
  (grid, found)
}

// Returns a size's grid, and a list of surveys that has only that size's.
fn look_afresh(design: Design, choice: FabricChoice, size: Size) -> (Frozen<Grid>, List<Survey?>) {
  (grid, found) = look_at(design, choice, size)
  var surveys: List<Survey?> = List.filled(design.sizes.size, none)
  surveys[size] = found
  (grid, surveys)
}

// Shows the next fabric, or with -1 the one before. The master comes first.
pub fn App.step_fabric(edit self, direction: Int) {
  if @design.other_fabrics.is_empty() { return @reply("This design has no other fabrics.") }
  from = if @fabric_choice is :other(index) { index + 1 } else { 0 }
  to = (from + direction).floor_mod(@design.other_fabrics.size + 1)
  @fabric_choice = if to == 0 { :master } else { :other(to - 1) }
  (@grid, @surveys) = look_afresh(@design, @fabric_choice, @size)
  @dialog = none
}

pub fn App.step_zoom(edit self, direction: Int) {
  if Zoom.all.get(Int(@zoom) + direction) is some(zoom) { @zoom = zoom }
}

pub fn App.switch_look(edit self) {
  @look = if @look is :washed { :exposure } else { :washed }
}

// Goes to the cell with the most exposure, in whichever size has it.
pub fn App.go_to_peak(edit self) {
  claim @design == old @design
  claim every size in 0..@design.sizes.size {
    @design.survey_size(size, @fabric_choice).peak <= @survey().peak
  }

  claim survey.is_peak(@grid.value, @survey().peak, @cursor)

  @let_go()
  surveys = @survey_every_size()
  worst = surveys.find_max_by(found => found.peak) else panic("a design has a size")
  if surveys[worst].peak > surveys[@size].peak { @show_size(worst) }
  if @survey().peak > 0 { @cursor = @survey().peak_at }
}

pub fn App.ask_to_export(edit self) {
  claim @design == old @design
  claim @dialog is some(:export(_, missing_lines)) and missing_lines == missing.lines(@design)

  surveys = @survey_every_size()
  @dialog = :export(surveys, missing.lines(@design))
}

pub fn App.show_help(edit self) { @dialog = :help }

pub fn App.close_dialog(edit self) {
  claim @design == old @design

  @dialog = none
}
