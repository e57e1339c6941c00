// What each key does.
import extra/term_ui as ui
import extra/tui { Key }
import ./app { App }
import ./exporting
import ./setting { Setting }
import ./typing { Typing }

const arrows: [(Key, Int, Int); 4] = [(:left, -1, 0), (:right, 1, 0), (:up, 0, -1), (:down, 0, 1)]
const steps_with_shift = 5

pub const guide: List<(Text, Text)> = [
  ("arrows", "move the cursor or the held shape; Shift: faster"),
  ("c p", "add a crease, add a patch"),
  ("Enter", "pick up the shape at the cursor, or put it down"),
  ("Tab", "hold the next shape; Shift: the one before"),
  ("s l w", "more strength, length, width"),
  ("r b f", "more rotation, bend, falloff"),
  ("t", "tie the shape (+) to the next landmark (◆)"),
  ("d m x", "copy it, mirror it to the other leg, remove it"),
  ("o", "move it later in the list"),
  ("u", "undo"),
  ("n", "show the next size"),
  ("g", "show the next fabric"),
  ("k =", "more depth on another fabric, the most that fits"),
  ("z", "zoom in"),
  ("v", "switch between washed shade and exposure"),
  ("!", "go to the highest exposure in any size"),
  ("e", "export every size"),
  ("a", "export a test strip of this fabric's swatches"),
  ("q", "quit; your work is saved as you go"),
]

pub fn handle(edit state: App) {
  ui.intercept_keys(_ => {
    state.clear_notices(Typing.first_unseen_frame())
    false
  })

  if ui.is_pressed(:char('?'), help: "keys") { state.show_help() }
  if state.held is none { free_keys(edit state) } else { holding_keys(edit state) }
  if ui.is_pressed(:char('c'), help: "crease") { state.add_shape(:crease) }
  if ui.is_pressed(:char('p'), help: "patch") { state.add_shape(:patch) }
  if ui.is_pressed(:tab) { state.step_held(1) }
  if ui.is_pressed(:tab, mods: :shift) { state.step_held(-1) }
  if ui.is_pressed(:char('k')) { state.step_depth(1) }
  if ui.is_pressed(:char('K')) { state.step_depth(-1) }
  if ui.is_pressed(:char('=')) { state.fit_depth() }
  if ui.is_pressed(:char('u'), help: "undo") { state.undo() }
  if ui.is_pressed(:char('U')) { state.redo() }
  looking_keys(edit state)
  if ui.is_pressed(:char('e'), help: "export") { state.ask_to_export() }
  if ui.is_pressed(:char('a')) { state.tell(exporting.request_strip(state)) }
  if ui.is_pressed(:char('q'), help: "quit") { ui.quit() }
}

fn free_keys(edit state: App) {
  if ui.is_pressed(:enter, help: "grab") { state.pick_up() }
}

fn holding_keys(edit state: App) {
  if ui.is_pressed(:enter, help: "drop") or ui.is_pressed(:escape) { state.let_go() }
  for setting in Setting.all {
    if ui.is_pressed(:char(setting.key)) { state.adjust(setting, 1) }
    if ui.is_pressed(:char(setting.down_key)) { state.adjust(setting, -1) }
  }

  if ui.is_pressed(:char('t')) { state.step_landmark(1) }
  if ui.is_pressed(:char('T')) { state.step_landmark(-1) }
  if ui.is_pressed(:char('d')) { state.duplicate() }
  if ui.is_pressed(:char('m')) { state.mirror() }
  if ui.is_pressed(:char('x')) or ui.is_pressed(:delete) { state.remove_held() }
  if ui.is_pressed(:char('o')) { state.reorder(1) }
  if ui.is_pressed(:char('O')) { state.reorder(-1) }
}

fn looking_keys(edit state: App) {
  for (key, right, down) in arrows {
    if ui.is_pressed(key) { state.move(right, down) }
    if ui.is_pressed(key, mods: :shift) {
      state.move(right * steps_with_shift, down * steps_with_shift)
    }
  }

  if ui.is_pressed(:char('n'), help: "size") { state.step_size(1) }
  if ui.is_pressed(:char('N')) { state.step_size(-1) }
  if ui.is_pressed(:char('g')) { state.step_fabric(1) }
  if ui.is_pressed(:char('G')) { state.step_fabric(-1) }
  if ui.is_pressed(:char('z'), help: "zoom") { state.step_zoom(1) }
  if ui.is_pressed(:char('Z')) { state.step_zoom(-1) }
  if ui.is_pressed(:char('v')) { state.switch_look() }
  if ui.is_pressed(:char('!')) { state.go_to_peak() }
}
