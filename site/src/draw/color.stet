// Colors that can be mixed, and the ones that carry a meaning.
import ../rules/beluga { Beluga }

pub data Color { red: F64, green: F64, blue: F64 }

pub fn rgb(code: Int) -> Color {
  Color { red: F64(code >> 16), green: F64((code >> 8) & 255), blue: F64(code & 255) }
}

pub fn lerp(from: F64, to: F64, amount: F64) -> F64 { from + (to - from) * amount }

pub fn Color.mix(self, other: Color, amount: F64) -> Color {
  Color {
    red: lerp(@red, other.red, amount),
    green: lerp(@green, other.green, amount),
    blue: lerp(@blue, other.blue, amount),
  }
}

pub fn Color.css(self, opacity: F64 = 1.0) -> Text {
  "rgb({@red.round()} {@green.round()} {@blue.round()} / {opacity.clamp(0.0, 1.0).round_to(3)})"
}

// The color that's this far, from 0 to 1, along a row of evenly spaced ones.
pub fn ramp(codes: [Int], amount: F64) -> Color {
  position = amount.clamp(0.0, 1.0) * F64(codes.size - 1)
  index = position.to_int_clamped(0, codes.size - 2)
  rgb(codes[index]).mix(rgb(codes[index + 1]), position - F64(index))
}

// How ice looks from below, when this much light gets through it.
pub fn ice_shade(light: F64) -> Color {
  ramp([0x0b1830, 0x16376a, 0x2270ad, 0x43b9d8, 0xa8f3ee, 0xf4fffc], light)
}

pub table tag_color(beluga: Beluga) -> Literal {
  :dart   => "#ff8f70"
  :willow => "#8fe388"
  :luma   => "#ff9ecf"
  :bruno  => "#7fb8ff"
  :nan    => "#c6a5ff"
  :pip    => "#ffd45e"
}

// Dark words and outlines on the guides.
pub const ink = "#08203a"
