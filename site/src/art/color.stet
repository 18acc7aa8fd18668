// Colors that can be mixed and lit. Each part runs from 0 to 255.
pub data Color { red: F64, green: F64, blue: F64 }
pub Color is vector

pub fn hex(code: Int) -> Color {
  Color { red: F64(code >> 16), green: F64((code >> 8) & 0xff), blue: F64(code & 0xff) }
}

pub fn Color.mix(self, other: Color, share: F64) -> Color { self + (other - self) * share }

// How this color looks under a colored light.
pub fn Color.under(self, light: Color) -> Color {
  Color { red: @red * light.red, green: @green * light.green, blue: @blue * light.blue } / 255.0
}

pub fn Color.css(self, opacity: F64 = 1.0) -> Text {
  "rgb({byte(@red)} {byte(@green)} {byte(@blue)} / {opacity.to_fixed(2)})"
}

fn byte(part: F64) -> Int { part.round().to_int_clamped(0, 255) }

pub const ink = hex(0x241a1c)
pub const ivory = hex(0xfff6e0)
