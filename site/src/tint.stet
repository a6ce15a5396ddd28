// The colors that each sheet is made of.
import ./bench { Sheet }

// Each channel runs from 0 to 255, as on a screen.
pub data Color { red: F64, green: F64, blue: F64 }
pub Color is vector

// How light a color looks, from 0 to 100.
pub fn Color.shade(self) -> F64 { (0.299 * @red + 0.587 * @green + 0.114 * @blue) / 2.55 }

pub fn Color.css(self, alpha: F64 = 1.0) -> Text { "rgb({@red} {@green} {@blue} / {alpha})" }

pub fn Color.mix(self, other: Color, amount: F64) -> Color { self + (other - self) * amount }

// Two pots of glass are stirred together for a sheet. Each has five colors, from where the glass
// is densest to where it's nearly clear.
pub data Tint { main: List<Color>, stirred: List<Color> }

pub fn tint_of(sheet: Sheet) -> Tint {
  match sheet {
    :honey => Tint {
      main: colors([0x4a1c04, 0xa8500a, 0xeb9a1c, 0xffd560, 0xfff8da]),
      stirred: colors([0x521406, 0xc2400e, 0xf57f22, 0xffc878, 0xfff3e0]),
    }
    :ruby => Tint {
      main: colors([0x2e0310, 0x8f0a26, 0xdc2a44, 0xfa8a88, 0xffe6dc]),
      stirred: colors([0x25062a, 0x7a0c52, 0xc93078, 0xf68cb0, 0xffe8f0]),
    }
    :cobalt => Tint {
      main: colors([0x050c3a, 0x10309c, 0x2a6ee0, 0x82bcf8, 0xe6f6ff]),
      stirred: colors([0x130838, 0x3c239c, 0x6660dc, 0xaaacf8, 0xf0eeff]),
    }
    :moss => Tint {
      main: colors([0x03200f, 0x0c5c2c, 0x38a044, 0xaad866, 0xf6fcd4]),
      stirred: colors([0x021e26, 0x065a5c, 0x16a08c, 0x86dcb8, 0xe8fcee]),
    }
  }
}

fn colors(codes: [u32]) -> List<Color> {
  codes.map(code => {
    Color { red: F64(code >> 16), green: F64((code >> 8) & 0xff), blue: F64(code & 0xff) }
  })
}

// `clarity` and `stirred` both run from 0 to 1, and anything beyond counts as the nearer end.
pub fn Tint.color(self, clarity: F64, stirred: F64) -> Color {
  blend(@main, clarity).mix(blend(@stirred, clarity), stirred.clamp(0.0, 1.0))
}

// The color that this glass has where it's of a given shade.
pub fn Tint.color_of_shade(self, shade: F64) -> Color {
  choices = List.filled_by(101, step => @color(F64(step) / 100.0, 0.3))
  choices.min_by(color => (color.shade() - shade).abs()) else panic("there are 101 choices")
}

fn blend(stops: [Color], clarity: F64) -> Color {
  position = clarity.clamp(0.0, 1.0) * F64(stops.size - 1)
  below = position.floor().to_int_clamped(0, stops.size - 2)
  stops[below].mix(stops[below + 1], position - F64(below))
}
