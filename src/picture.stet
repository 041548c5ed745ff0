// A grid of colored characters that can be read back, so that it can be shaded and folded.
import colors { ColorSupport }
import extra/tui { Color, Frame, Style }

pub data Rgb { red: u8, green: u8, blue: u8 }

pub fn rgb(hex: u32) -> Rgb {
  Rgb { red: u8.wrap(hex >> 16), green: u8.wrap(hex >> 8), blue: u8.wrap(hex) }
}

pub type Percent = Int where 0 <= it <= 100

pub fn Rgb.toward(self, other: Rgb, amount: Percent) -> Rgb {
  Rgb {
    red: blend(@red, other.red, amount),
    green: blend(@green, other.green, amount),
    blue: blend(@blue, other.blue, amount),
  }
}

fn blend(from: Int, to: Int, amount: Percent) -> u8 { u8(from + (to - from) * amount / 100) }

pub fn Rgb.color(self) -> Color { :rgb(@red, @green, @blue) }

// The codes that select this color on a terminal that has only 16.
fn Rgb.ansi16_codes(self) -> Text {
  tui.format_runs([tui.Run { text: "x", style: Style { color: @color() } }], :ansi16)
}

pub data Glyph {
  char: Char,
  ink: Rgb,
  paper: Rgb,
  is_traveler: Bool = false,
  is_underlined: Bool = false,
}

pub fn Glyph.shaded(self, amount: Percent) -> Glyph {
  Glyph { ..self, ink: @ink.toward(rgb(0), amount), paper: @paper.toward(rgb(0), amount) }
}

// With 16 colors, an ink is often rounded to the color of its paper. Black then takes its place, or
// white if the paper is black.
fn Glyph.visible_ink(self, palette: ColorSupport) -> Rgb {
  if palette != :ansi16 or @char == ' ' { return @ink }

  paper = @paper.ansi16_codes()
  [@ink, rgb(0)].first_where(ink => ink.ansi16_codes() != paper) else rgb(0xffffff)
}

// It's transparent wherever it has no glyph.
pub type Picture { pub readonly columns: Size, pub readonly rows: Size, glyphs: List<Glyph?> }

pub fn Picture.new(columns: Size, rows: Size) -> Picture {
  Picture { columns, rows, glyphs: List.filled(columns * rows, none) }
}

pub fn Picture.get(self, column: Int, row: Int) -> Glyph? {
  if 0 <= column < @columns and 0 <= row < @rows { @glyphs[row * @columns + column] } else { none }
}

pub fn Picture.set(edit self, column: Int, row: Int, glyph: Glyph) {
  require 0 <= column < @columns, 0 <= row < @rows

  @glyphs[row * @columns + column] = glyph
}

pub fn Picture.paint(self, edit frame: Frame, left: Int, top: Int, palette: ColorSupport) {
  for at, slot in @glyphs {
    glyph = slot else continue
    style = Style {
      color: glyph.visible_ink(palette).color(),
      background: glyph.paper.color(),
      bold: glyph.is_traveler,
      underline: glyph.is_underlined,
    }

    frame.put(left + at % @columns, top + at / @columns, "{glyph.char}", style)
  }
}
