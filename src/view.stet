// What the screen shows.
import extra/term_ui as ui
import extra/tui { Frame, Run, Style }
import ./app { App }
import ./dialogs
import ./garment { Landmark, Panel }
import ./ink { Glyph }
import ./keyboard
import ./picture { Picture }
import ./sidebar
import ./viewport { Viewport }

pub const survey_interval = 30ms
const cursor_mark = Glyph { text: "+", style: Style { color: :rgb(255, 235, 60), bold: true } }
const landmark_mark = Glyph { text: "·", style: Style { color: :rgb(120, 255, 170), bold: true } }
const anchor_mark = Glyph { ..landmark_mark, text: "◆" }
const tip_mark = Glyph { ..cursor_mark, text: "•" }

// This runs again after every key or timer, so it changes the state only inside a handler.
pub fn show(edit state: App) {
  claim notices_or_keys called

  size_tabs(state)
  ui.row(height: :fill, gap: 1, () => {
    ui.canvas((edit frame) => draw_preview(edit frame, state))
    sidebar.show(state)
  })

  keyboard.handle(edit state)
  notices_or_keys(state)
  dialogs.show(edit state)
  if state.has_unsurveyed_size() and ui.every("survey", survey_interval) {
    state.survey_next_size()
  }
}

fn notices_or_keys(state: App) {
  claim every notice in state.notices.shown { ui.text(notice.text) called }

  if state.notices.shown.is_empty() { return ui.key_help() }
  for notice in state.notices.shown { ui.text(notice.text, style: Style { bold: true }) }
}

// A size that has a cell over the limit is flagged, whichever size is shown.
fn size_tabs(state: App) {
  var runs = List<Run>(), shown_end = 0
  for size, jeans in state.design.sizes {
    runs.push(Run { text: " {jeans.name} ", style: Style { reverse: size == state.size } })
    runs.push(match state.surveys[size] {
      none => Run { text: "…", style: Style { dim: true } }
      some(found) if found.over_limit_cells > 0 => Run {
        text: ink.over_limit.text,
        style: ink.over_limit.style,
      }
      some(_) => Run { text: " " }
    })

    if size == state.size { shown_end = tui.row_width(runs) }
  }

  ui.with_size(height: :fixed(1), (columns, _) => {
    ui.styled_text(copy runs, wraps: false, first_column: max(shown_end + 1 - columns, 0))
  })
}

fn draw_preview(edit frame: Frame, state: App) {
  // With no zoom, no part of the shown size is out of view.
  claim old frame.columns == 0 or old frame.rows == 0 or draw_part called
  claim before draw_part(_, _, shown) {
    if state.zoom is :whole {
      shown.shows_all_up_to(state.jeans().far_corner(), old frame.columns, old frame.rows)
    }
  }

  if frame.columns == 0 or frame.rows == 0 { return }
  shown = viewport.fit(state.far_corner(), frame.columns, frame.rows, state.zoom, state.cursor)
  draw_part(edit frame, state, shown)
}

fn draw_part(edit frame: Frame, state: App, shown: Viewport) {
  spec exposed = state.grid.value
  spec fabric = state.design.fabric_of(state.fabric_choice)

  // **Warnings.** Each one that's due is drawn, and nothing else is ever drawn in its place.
  claim every row in 0..old frame.rows {
    every column in 0..old frame.columns {
      if picture.due_warning(exposed, fabric, shown, column, row) is some(sign) {
        Frame.put(_, column, row, sign) called
      }
    }
  }

  claim before Frame.put(_, column, row, text, _) {
    if picture.due_warning(exposed, fabric, shown, column, row) is some(sign) { text == sign }
  }

  var preview = picture.of(state.grid.value, state.fabric(), shown, frame.columns, frame.rows)
  preview.add_stitching(Panel.all.flat_map(panel => state.jeans().piece(panel).stitching))
  preview.draw(edit frame, state.look)
  mark_landmarks(edit frame, preview, state)
  if state.held_shape() is some(held) {
    for tip in held.stamp(state.jeans(), state.grid.cell_mm).tips() {
      preview.mark(edit frame, state.look, tip, tip_mark)
    }
  }

  preview.mark(edit frame, state.look, (state.cursor.x, state.cursor.y), cursor_mark)
}

// Only the panel that's being worked on shows its landmarks, to keep the preview clear.
fn mark_landmarks(edit frame: Frame, preview: Picture, state: App) {
  held = state.held_shape()
  panel = held?.panel else state.jeans().panel_at(state.cursor) else return
  for landmark in Landmark.all {
    point = state.jeans().landmark(panel, landmark)
    marker = if held?.landmark == landmark { anchor_mark } else { landmark_mark }
    preview.mark(edit frame, state.look, (point.x, point.y), marker)
  }
}
