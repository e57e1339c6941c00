// What the screen shows.
import extra/term_ui as ui
import extra/tui { Frame, Run, Style }
import ./app { App }
import ./garment { Panel }
import ./ink { Glyph }
import ./keyboard
import ./picture
import ./sidebar
import ./viewport

const survey_interval = 30ms
const cursor_mark = Glyph { text: "+", style: Style { color: :rgb(255, 235, 60), bold: true } }

// This runs again after every key or timer, so it changes the state only inside a handler.
pub fn show(edit state: App) {
  size_tabs(state)
  ui.row(height: :fill, gap: 1, () => {
    ui.canvas((edit frame) => draw_preview(edit frame, state))
    sidebar.show(state)
  })

  keyboard.handle(edit state)
  ui.key_help()
  if state.has_unsurveyed_size() and ui.every("survey", survey_interval) {
    state.survey_next_size()
  }
}

// A size that has a weak spot is flagged, whichever size is shown.
fn size_tabs(state: App) {
  var runs = List<Run>(), shown_end = 0
  for size, jeans in state.design.sizes {
    runs.push(Run { text: " {jeans.name} ", style: Style { reverse: size == state.size } })
    runs.push(match state.surveys[size] {
      none => Run { text: "…", style: Style { dim: true } }
      some(found) if found.weak_cells > 0 => Run { text: ink.weak.text, style: ink.weak.style }
      some(_) => Run { text: " " }
    })

    if size == state.size { shown_end = tui.row_width(runs) }
  }

  ui.with_size(height: :fixed(1), (columns, _) => {
    ui.styled_text(copy runs, wraps: false, first_column: max(shown_end + 1 - columns, 0))
  })
}

fn draw_preview(edit frame: Frame, state: App) {
  if frame.columns == 0 or frame.rows == 0 { return }
  shown = viewport.fit(state.far_corner(), frame.columns, frame.rows, state.zoom, state.cursor)
  var preview = picture.of(state.grid.value, state.design.fabric, shown, frame.columns, frame.rows)
  preview.add_stitching(Panel.all.flat_map(panel => state.jeans().piece(panel).stitching))
  preview.draw(edit frame, state.look)
  preview.mark(edit frame, state.look, (state.cursor.x, state.cursor.y), cursor_mark)
}
