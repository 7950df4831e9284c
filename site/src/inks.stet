// The colors that a plant is painted in.
import colors { Color }
import json { Json }

pub data Rgb { red: F64, green: F64, blue: F64 }
Rgb is vector

fn rgb(hex: Int) -> Rgb {
  Rgb { red: F64(hex >> 16), green: F64((hex >> 8) & 0xff), blue: F64(hex & 0xff) }
}

pub fn Rgb.blend(self, other: Rgb, share: F64) -> Rgb { self + (other - self) * share }

pub fn Rgb.css(self, opacity: F64 = 1.0) -> Text {
  "rgb({@red.round()} {@green.round()} {@blue.round()} / {opacity.to_fixed(3)})"
}

pub fn Rgb.for_style(self) -> Color { colors.rgb(channel(@red), channel(@green), channel(@blue)) }

fn channel(amount: F64) -> u8 { u8(amount.to_int_clamped(0, 255)) }

// A stroke is `young` while it's coiled, and ripens to `mature` as it opens. `halo` is the color
// that bleeds into the paper round it.
pub data Palette {
  paper: Rgb,
  ink: Rgb,
  outline: Rgb,
  young: Rgb,
  mature: Rgb,
  halo: Rgb,
  blade: Rgb,
  shell: Rgb,
  bead: Rgb,
  shows_family: Bool = false,
}

const later_generations = [rgb(0xe29230), rgb(0x9668be), rgb(0x3f9fd0), rgb(0xdd6f94)]

// After this many generations, their colors come round again.
pub const generation_colors = later_generations.size + 1

// The color of a stroke that has opened.
pub fn Palette.ripe(self, generation: Int) -> Rgb {
  place = (generation - 1).floor_mod(generation_colors)
  if @shows_family and place > 0 { later_generations[place - 1] } else { @mature }
}

pub table Ink | label: Str {
  herbarium   | "Herbarium"
  cyanotype   | "Cyanotype"
  foxfire     | "Foxfire"
}

pub Ink is Json

pub fn Ink.palette(self) -> Palette {
  match self {
    :herbarium => Palette {
      paper: rgb(0xf6efdd),
      ink: rgb(0x3a3222),
      outline: rgb(0x203a22),
      young: rgb(0xd3dc6a),
      mature: rgb(0x4f8a45),
      halo: rgb(0xb9cc70),
      blade: rgb(0x9fbf62),
      shell: rgb(0xb9d6cf),
      bead: rgb(0xc2452d),
    }
    :cyanotype => Palette {
      paper: rgb(0x163e70),
      ink: rgb(0xe6f0f5),
      outline: rgb(0x10305a),
      young: rgb(0x8cc0e4),
      mature: rgb(0xf2f7f7),
      halo: rgb(0x5f9fd6),
      blade: rgb(0x7fb2da),
      shell: rgb(0x5f94c6),
      bead: rgb(0xffb454),
    }
    :foxfire => Palette {
      paper: rgb(0x10131a),
      ink: rgb(0xcfe9dc),
      outline: rgb(0x0b1f22),
      young: rgb(0xff9ab5),
      mature: rgb(0x7df5c0),
      halo: rgb(0x19d69a),
      blade: rgb(0x17806e),
      shell: rgb(0x574a7a),
      bead: rgb(0xffd45e),
    }
  }
}
