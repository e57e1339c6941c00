// What the screen shows, and what each key does.
import extra/term_ui as ui
import extra/tui { Frame, Style }
import ./fabric { Fabric, Level }
import ./ink { Glyph }

const sidebar_width = 26

// This runs again after every key or timer, so it changes the state only inside a handler.
pub fn show(fabric: Fabric) {
  ui.column(width: :fixed(sidebar_width), () => shade_scale(fabric))
  if ui.is_pressed(:char('q'), help: "quit") { ui.quit() }
  ui.key_help()
}

// Shows the washed shade of every exposure, from none to the most that the laser has.
fn shade_scale(fabric: Fabric) {
  ui.label(fabric.name, style: Style { bold: true })
  ui.canvas(width: :fixed(sidebar_width), height: :fixed(1), (edit frame) => {
    for column in 0..sidebar_width {
      glyph = scale_glyph(fabric, Level(column * 255 / (sidebar_width - 1)))
      frame.put(column, 0, glyph.text, glyph.style)
    }
  })

  legend(ink.unknown, "shade unknown")
  legend(ink.weak, "over the limit of {fabric.exposure_limit}")
}

fn scale_glyph(fabric: Fabric, exposure: Level) -> Glyph {
  if exposure > fabric.exposure_limit { return ink.weak }
  shade = fabric.shade(exposure) else return ink.unknown
  Glyph { text: "█", style: Style { color: ink.rgb(shade) } }
}

fn legend(glyph: Glyph, meaning: Str) {
  ui.styled_text([tui.Run { text: glyph.text, style: glyph.style }, tui.Run { text: " {meaning}" }])
}
