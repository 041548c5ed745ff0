// A grid of colored characters that can be read back, so that it can be shaded and folded.
import extra/tui { Color, Frame, Style }

pub data Rgb { red: u8, green: u8, blue: u8 }

pub fn rgb(hex: u32) -> Rgb {
  Rgb { red: u8.wrap(hex >> 16), green: u8.wrap(hex >> 8), blue: u8.wrap(hex) }
}

pub type Percent = Int where 0 <= it <= 100

pub fn Rgb.toward(self, other: Rgb, amount: Percent) -> Rgb {
  Rgb {
    red: blend(@red, other.red, amount),
    green: blend(@green, other.green, amount),
    blue: blend(@blue, other.blue, amount),
  }
}

fn blend(from: Int, to: Int, amount: Percent) -> u8 { u8(from + (to - from) * amount / 100) }

pub fn Rgb.color(self) -> Color { :rgb(@red, @green, @blue) }

pub data Glyph {
  char: Char,
  ink: Rgb,
  paper: Rgb,
  is_traveler: Bool = false,
  is_underlined: Bool = false,
}

pub fn Glyph.shaded(self, amount: Percent) -> Glyph {
  Glyph { ..self, ink: @ink.toward(rgb(0), amount), paper: @paper.toward(rgb(0), amount) }
}

// It's transparent wherever it has no glyph.
pub type Picture { pub readonly columns: Size, pub readonly rows: Size, glyphs: List<Glyph?> }

pub fn Picture.new(columns: Size, rows: Size) -> Picture {
  Picture { columns, rows, glyphs: List.filled(columns * rows, none) }
}

pub fn Picture.get(self, column: Int, row: Int) -> Glyph? {
  if 0 <= column < @columns and 0 <= row < @rows { @glyphs[row * @columns + column] } else { none }
}

pub fn Picture.set(edit self, column: Int, row: Int, glyph: Glyph) {
  require 0 <= column < @columns, 0 <= row < @rows

  @glyphs[row * @columns + column] = glyph
}

pub fn Picture.paint(self, edit frame: Frame, left: Int, top: Int) {
  for at, slot in @glyphs {
    glyph = slot else continue
    style = Style {
      color: glyph.ink.color(),
      background: glyph.paper.color(),
      bold: glyph.is_traveler,
      underline: glyph.is_underlined,
    }

    frame.put(left + at % @columns, top + at / @columns, "{glyph.char}", style)
  }
}
