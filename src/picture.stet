// A grid of colored characters that can be read back, so that it can be shaded and folded.
import colors { ColorSupport }
import extra/tui { Color, Frame, Style }

pub data Rgb { red: u8, green: u8, blue: u8 }

pub fn rgb(hex: u32) -> Rgb {
  Rgb { red: u8.wrap(hex >> 16), green: u8.wrap(hex >> 8), blue: u8.wrap(hex) }
}

pub type Percent = Int where 0 <= it <= 100

pub fn Rgb.toward(self, other: Rgb, amount: Percent) -> Rgb {
  Rgb {
    red: blend(@red, other.red, amount),
    green: blend(@green, other.green, amount),
    blue: blend(@blue, other.blue, amount),
  }
}

fn blend(from: Int, to: Int, amount: Percent) -> u8 { u8(from + (to - from) * amount / 100) }

pub fn Rgb.color(self) -> Color { :rgb(@red, @green, @blue) }

// Whether a terminal that has only 16 colors shows these two as one.
fn is_same_of_16(first: Color, second: Color) -> Bool {
  ansi16_codes(first) == ansi16_codes(second)
}

fn ansi16_codes(color: Color) -> Text {
  tui.format_runs([tui.Run { text: "x", style: Style { color } }], :ansi16)
}

pub const dark_gray: Color = :numbered(8)
const bright_green: Color = :numbered(10)
const bright_blue: Color = :numbered(12)
const bright_white: Color = :numbered(15)
const dark_green: Color = :numbered(22)

// Those of the 16 colors from which bright white stands out more than black does.
const dark_colors: [Color; 5] = [:black, :red, :blue, :magenta, bright_blue]

// What a glyph is a part of.
pub type Subject = traveler | tree | layer_count | other

pub data Glyph {
  char: Char,
  ink: Rgb,
  paper: Rgb,
  subject: Subject = :other,
  is_underlined: Bool = false,
}

pub fn Glyph.shaded(self, amount: Percent) -> Glyph {
  Glyph { ..self, ink: @ink.toward(rgb(0), amount), paper: @paper.toward(rgb(0), amount) }
}

// A terminal with fewer colors rounds an ink to the nearest that it has. That's often a gray, or
// with 16 the color of its paper.
fn Glyph.visible_ink(self, palette: ColorSupport) -> Color {
  paper = @paper.color()
  match (palette, @subject) {
    (:ansi16, :layer_count) => {
      if dark_colors.any(dark => is_same_of_16(dark, paper)) { bright_white } else { :black }
    }
    (:ansi16, :tree) => if is_same_of_16(:green, paper) { bright_green } else { :green }
    (:ansi16, _) if @char != ' ' => {
      [@ink.color(), :black].first_where(ink => not is_same_of_16(ink, paper)) else bright_white
    }
    (:ansi256, :tree) => dark_green
    else => @ink.color()
  }
}

// It's transparent wherever it has no glyph.
pub type Picture { pub readonly columns: Size, pub readonly rows: Size, glyphs: List<Glyph?> }

pub fn Picture.new(columns: Size, rows: Size) -> Picture {
  Picture { columns, rows, glyphs: List.filled(columns * rows, none) }
}

pub fn Picture.get(self, column: Int, row: Int) -> Glyph? {
  if 0 <= column < @columns and 0 <= row < @rows { @glyphs[row * @columns + column] } else { none }
}

pub fn Picture.set(edit self, column: Int, row: Int, glyph: Glyph) {
  require 0 <= column < @columns, 0 <= row < @rows

  @glyphs[row * @columns + column] = glyph
}

pub fn Picture.paint(self, edit frame: Frame, left: Int, top: Int, palette: ColorSupport) {
  for at, slot in @glyphs {
    glyph = slot else continue
    style = Style {
      color: glyph.visible_ink(palette),
      background: glyph.paper.color(),
      bold: glyph.subject is :traveler,
      underline: glyph.is_underlined,
    }

    frame.put(left + at % @columns, top + at / @columns, "{glyph.char}", style)
  }
}
