// The colors that a plant is painted in.

pub data Color { red: F64, green: F64, blue: F64 }
Color is vector

fn rgb(hex: Int) -> Color {
  Color { red: F64(hex >> 16), green: F64((hex >> 8) & 0xff), blue: F64(hex & 0xff) }
}

pub fn Color.blend(self, other: Color, share: F64) -> Color { self + (other - self) * share }

pub fn Color.css(self, opacity: F64 = 1.0) -> Text {
  "rgb({@red.round()} {@green.round()} {@blue.round()} / {opacity.to_fixed(3)})"
}

// A stroke is `young` while it's coiled, and ripens to `mature` as it opens.
pub data Palette {
  paper: Color,
  ink: Color,
  outline: Color,
  young: Color,
  mature: Color,
  blade: Color,
  shell: Color,
  mark: Color,
}

pub const herbarium = Palette {
  paper: rgb(0xf6efdd),
  ink: rgb(0x3a3222),
  outline: rgb(0x203a22),
  young: rgb(0xd3dc6a),
  mature: rgb(0x4f8a45),
  blade: rgb(0x9fbf62),
  shell: rgb(0xb9d6cf),
  mark: rgb(0xc2452d),
}
