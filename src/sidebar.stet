// The facts beside the preview: the fabric, the shown size, the cursor and the held shape.
import extra/term_ui as ui
import extra/tui { Run, Style }
import ./app { App }
import ./bitmap
import ./fabric { Fabric, Level }
import ./ink { Glyph }
import ./laser
import ./setting { Setting }
import ./shape { Shape }

const width = 26
const hint = Style { dim: true }
const heading = Style { bold: true }

pub fn show(state: App) {
  ui.column(width: :fixed(width), gap: 1, () => {
    ui.column(() => {
      shade_scale(state.fabric())
      size_facts(state)
    })

    ui.column(() => cursor_facts(state))
    if state.held is some(index) { ui.column(() => shape_facts(state.design.shapes, index)) }
  })
}

// Shows the washed shade of every exposure, from none to the most that the laser has.
fn shade_scale(fabric: Fabric) {
  ui.label(fabric.name, style: heading)
  ui.canvas(height: :fixed(1), (edit frame) => {
    for column in 0..width {
      glyph = scale_glyph(fabric, Level(column * 255 / (width - 1)))
      frame.put(column, 0, glyph.text, glyph.style)
    }
  })
}

fn scale_glyph(fabric: Fabric, exposure: Level) -> Glyph {
  if exposure > fabric.exposure_limit { return ink.over_limit }
  shade = fabric.shade(exposure) else return ink.doubtful
  Glyph { text: "█", style: Style { color: ink.rgb(shade) } }
}

fn size_facts(state: App) {
  found = state.survey()
  ui.label("Marking time {laser.time_text(found.marking_time)}")
  ui.label("Peak {found.peak}, limit {state.fabric().exposure_limit}")
  legend(ink.over_limit, "Over limit: {cells(found.over_limit_cells)}")
  match state.fabric_choice {
    :master => legend(ink.doubtful, "Unknown: {cells(found.doubtful_cells)}")
    :other(index) => {
      legend(ink.doubtful, "Unmatched: {cells(found.doubtful_cells)}")
      ui.label("Depth {state.design.other_fabrics[index].depth}%")
    }
  }
}

fn cells(count: Size) -> Text {
  if count == 1 { "1 cell" } else { "{count.with_commas()} cells" }
}

fn legend(glyph: Glyph, meaning: Str) {
  ui.styled_text(
    [Run { text: glyph.text, style: glyph.style }, Run { text: " {meaning}" }],
    wraps: false,
  )
}

fn cursor_facts(state: App) {
  fabric = state.fabric()
  ui.label("At {state.cursor} mm", style: heading)
  cell = state.cell_at_cursor()
  match cell {
    :bare => ui.label("Off the cloth")
    :trim => ui.label("Rivet or label: no laser")
    :cloth(exposure, _) => {
      level = bitmap.intensity(cell, fabric.exposure_limit)
      ui.label(
        if level < exposure {
          "Exposure {exposure}, held at {level}"
        } else {
          "Exposure {exposure}"
        }
      )
      if fabric.shade(level) is some(shade) {
        legend(Glyph { text: "█", style: Style { color: ink.rgb(shade) } }, "Shade {shade}")
      } else {
        legend(ink.doubtful, "Shade unknown")
      }
    }
  }
}

fn shape_facts(shapes: [Shape], index: Size) {
  held = shapes[index]
  ui.label("{index + 1}/{shapes.size} {held.kind.name}, {held.panel.title}", style: heading)
  keyed_fact("t T", "tied to", held.landmark.name)
  for setting in Setting.all {
    keyed_fact(
      "{setting.key} {setting.down_key}",
      setting.name,
      "{setting.value(held)}{setting.unit}",
    )
  }

  ui.label("d copy  m mirror  x remove", style: hint)
}

fn keyed_fact(keys: Str, name: Str, value: Str) {
  ui.styled_text(
    [Run { text: keys, style: hint }, Run { text: "  {name.pad_end(9)} {value}" }],
    wraps: false,
  )
}
