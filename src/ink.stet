// How shades and warnings look on a terminal. A warning has its own character, so that it shows
// without color.
import extra/tui { Style }
import ./color { Color }

pub data Glyph { text: Str, style: Style }

pub const doubtful = Glyph {
  text: "?",
  style: Style { color: :rgb(255, 255, 255), background: :rgb(150, 70, 190), bold: true },
}

pub const over_limit = Glyph {
  text: "!",
  style: Style { color: :rgb(255, 255, 255), background: :rgb(220, 40, 40), bold: true },
}

pub fn rgb(color: Color) -> tui.Color { :rgb(color.red, color.green, color.blue) }
