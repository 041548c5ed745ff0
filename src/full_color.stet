// Colors as a terminal with full color shows them. src/fewer_colors.stet has what differs on
// others.
import extra/tui { Color }

pub data Rgb { red: u8, green: u8, blue: u8 }

pub fn rgb(hex: u32) -> Rgb {
  Rgb { red: u8.wrap(hex >> 16), green: u8.wrap(hex >> 8), blue: u8.wrap(hex) }
}

pub type Percent = Int where 0 <= it <= 100

pub fn Rgb.toward(self, other: Rgb, amount: Percent) -> Rgb {
  Rgb {
    red: blend(@red, other.red, amount),
    green: blend(@green, other.green, amount),
    blue: blend(@blue, other.blue, amount),
  }
}

fn blend(from: Int, to: Int, amount: Percent) -> u8 { u8(from + (to - from) * amount / 100) }

pub fn Rgb.color(self) -> Color { :rgb(@red, @green, @blue) }
