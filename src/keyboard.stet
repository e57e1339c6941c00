// What each key does.
import extra/term_ui as ui
import extra/tui { Key }
import ./app { App }

const arrows: [(Key, Int, Int); 4] = [(:left, -1, 0), (:right, 1, 0), (:up, 0, -1), (:down, 0, 1)]
const steps_with_shift = 5

pub fn handle(edit state: App) {
  for (key, right, down) in arrows {
    if ui.is_pressed(key) { state.move(right, down) }
    if ui.is_pressed(key, mods: :shift) {
      state.move(right * steps_with_shift, down * steps_with_shift)
    }
  }

  if ui.is_pressed(:char('n'), help: "size") { state.step_size(1) }
  if ui.is_pressed(:char('N')) { state.step_size(-1) }
  if ui.is_pressed(:char('z'), help: "zoom") { state.step_zoom(1) }
  if ui.is_pressed(:char('Z')) { state.step_zoom(-1) }
  if ui.is_pressed(:char('v')) { state.switch_look() }
  if ui.is_pressed(:char('!')) { state.go_to_peak() }
  if ui.is_pressed(:char('q'), help: "quit") { ui.quit() }
}
