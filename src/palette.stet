// The colors and marks that the screens share.
import extra/tui { Color, Style }
import ./sky { Sight, Sky }

pub const plain = Style {}
pub const strong = Style { bold: true }
pub const faint = Style { dim: true }

pub const warning = Style { color: :rgb(255, 160, 70), bold: true }

pub const highlight: Color = :rgb(78, 84, 100)
pub const marker: Color = :rgb(240, 240, 240)

// A grayer green would be rounded to the sky's color on a terminal with 16 or 256 colors.
pub const ground: Color = :rgb(20, 85, 25)
pub const ground_text: Color = :rgb(205, 215, 205)

pub table color(sight: Sight) -> Color {
  :blocked  => :rgb(200, 95, 70)
  :shadowed => :rgb(135, 115, 215)
  :twilight => :rgb(120, 200, 225)
  :visible  => :rgb(255, 225, 80)
}

pub fn ink(sight: Sight) -> Style { Style { color: color(sight) } }

// The heights tell the sights apart where there's no color.
pub table bar(sight: Sight) -> Str {
  :blocked  => "▁"
  :shadowed => "▃"
  :twilight => "▅"
  :visible  => "▇"
}

// The sky by day, while it's too bright, in the rest of twilight, and at night.
pub fn sky_color(overhead: Sky, second: Int) -> Color {
  sun = overhead.sun_elevation(second)
  if sun > 0.0 { return :rgb(62, 88, 128) }
  if not overhead.is_dark(second) { return :rgb(42, 54, 98) }
  if sun > -18.0 { :rgb(22, 26, 56) } else { :rgb(8, 10, 24) }
}
