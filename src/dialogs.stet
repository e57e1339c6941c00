// What's shown over the preview: the list of keys, and the question before an export.
import extra/term_ui as ui
import extra/tui { Style }
import ./app { App }
import ./design { Design, FabricChoice }
import ./exporting
import ./job
import ./keyboard
import ./missing
import ./survey { Survey }

const width = 64
const border_width = 4
const smallest_screen_width = 80

pub fn show(edit state: App) {
  match state.dialog {
    none => {}
    some(:help) => help(edit state)
    some(:export(surveys, missing_lines)) =>
      confirm_export(edit state, copy surveys, copy missing_lines)
  }
}

fn help(edit state: App) {
  ui.dialog("help", "Keys. Esc: close", width: :at_most(width), gap: 1, () => {
    ui.column(
      () => for (keys, meaning) in keyboard.guide { ui.label("{keys.pad_end(8)}{meaning}") }
    )
    ui.text("A capital does the opposite: S L W R B F T O U N G K Z")
    if ui.is_pressed(:escape) or ui.is_pressed(:char('?')) or ui.is_pressed(:char('q')) {
      state.close_dialog()
    }
  })
}

fn confirm_export(edit state: App, surveys: [Survey], missing_lines: [Text]) {
  proved require app.is_every_survey(surveys, state.design, state.fabric_choice)
  proved require missing_lines == missing.lines(state.design)

  // No answer is taken until every line about a missing shape is in the question.
  claim before ui.is_pressed(_, _, _) {
    every line in missing_lines { ui.text(line) called }
  }

  // Nor is one taken until it has the table of every size's counts on that fabric.
  claim before ui.is_pressed(_, _, _) {
    every line in job.size_table(old state.design, old state.fabric_choice, surveys) {
      ui.text(line) called
    }
  }

  warning = limit_warning(state.design, state.fabric_choice, surveys)
  (key, meaning) = if warning is none { ('y', "yes") } else { ('h', "yes and hold at the limit") }
  on_fabric = if state.fabric_choice is :master { "" } else { " on {state.fabric().name}" }
  title = "Export every size{on_fabric}? {key}: {meaning}, Esc: no"

  // A long line widens the dialog, and then wraps, so that no number is pushed out of sight.
  lines = job.size_table(state.design, state.fabric_choice, surveys)
  longest =
    (missing_lines + lines).map(line => line.size).max() else panic("the table has a heading")
  columns = max(width, max(longest, title.size) + border_width)
  ui.dialog("export", title, width: :at_most(columns), gap: 1, () => {
    // A title doesn't wrap, so a fabric's long name would hide the keys.
    if title.size + border_width > smallest_screen_width { ui.text(title) }
    if warning is some(text) { ui.text(text, style: Style { color: :red, bold: true }) }
    if not missing_lines.is_empty() {
      ui.column(style: Style { bold: true }, () => for line in missing_lines { ui.text(line) })
    }

    ui.column(() => for line in lines { ui.text(line) })
    if ui.is_pressed(:escape) or ui.is_pressed(:char('n')) { state.close_dialog() }
    if ui.is_pressed(:char(key)) {
      state.close_dialog()
      state.tell(exporting.request_job(state))
    }
  })
}

fn limit_warning(design: Design, choice: FabricChoice, surveys: [Survey]) -> Text? {
  proved require app.is_every_survey(surveys, design, choice)

  claim (result is none)
    == every size in 0..design.sizes.size { design.survey_size(size, choice).over_limit_cells == 0 }

  over_limit_sizes = surveys.count(found => found.over_limit_cells > 0)
  if over_limit_sizes == 0 { return none }
  "Shapes add up to more than the cloth can take in {over_limit_sizes.with_noun("size", "sizes")}. "
    + "Those cells will be held at {design.fabric_of(choice).exposure_limit}. "
    + "To see the worst, press Esc and then !."
}
