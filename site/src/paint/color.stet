// Red, green and blue, each from 0 to 255.
pub data Color { red: F64, green: F64, blue: F64 }
pub Color is vector

pub fn hex(code: u32) -> Color {
  Color { red: F64(code >> 16), green: F64((code >> 8) & 0xff), blue: F64(code & 0xff) }
}

pub fn Color.mix(self, other: Color, share: F64) -> Color { self + (other - self) * share }

// How the color looks under a lamp of another color.
pub fn Color.lit_by(self, lamp: Color) -> Color {
  Color { red: @red * lamp.red, green: @green * lamp.green, blue: @blue * lamp.blue } / 255.0
}

pub fn Color.css(self, opacity: F64 = 1.0) -> Text {
  "rgb({byte(@red)} {byte(@green)} {byte(@blue)} / {(opacity * 100.0).to_int_clamped(0, 100)}%)"
}

fn byte(value: F64) -> Int { value.round().to_int_clamped(0, 255) }

expect hex(0xff8000).mix(hex(0x000040), 0.5).css(opacity: 0.25) == "rgb(128 64 32 / 25%)"
