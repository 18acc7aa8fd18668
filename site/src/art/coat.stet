// What tells one animal from another. Each style has a pattern as well as a color, for people who
// can't tell the colors apart.
import ../rules/habits { Style }
import ../rules/herd { Animal }
import ./color { Color, hex, ivory }

// style.css has the same four colors.
pub table style_color(style: Style) -> Color {
  :bully    => hex(0xef6547)
  :coward   => hex(0xf3c94f)
  :proud    => hex(0xb488ee)
  :stubborn => hex(0x4fade3)
}

// The player and their descendants have a white star on the hip.
pub data Coat { hide: Color, frill: Color, pattern: Style? = none, has_star: Bool = false }

pub const yours = Coat { hide: hex(0x4f9a86), frill: ivory, has_star: true }
pub const unseen = Coat { hide: hex(0x3a3a48), frill: hex(0x33333f) }

pub fn of(animal: Animal) -> Coat {
  style = animal.habits.style()
  frill = style_color(style)
  Coat { hide: hex(0x80705f).mix(frill, 0.35), frill, pattern: style, has_star: animal.is_kin }
}
