// A grid of colored characters that can be read back, so that it can be shaded and folded.
import ./full_color { Percent, Rgb, rgb }

// What a glyph is a part of.
pub type Subject = traveler | tree | layer_count | other

pub data Glyph {
  char: Char,
  ink: Rgb,
  paper: Rgb,
  subject: Subject = :other,
  is_underlined: Bool = false,
}

pub fn Glyph.shaded(self, amount: Percent) -> Glyph {
  Glyph { ..self, ink: @ink.toward(rgb(0), amount), paper: @paper.toward(rgb(0), amount) }
}

// It's transparent wherever it has no glyph.
pub type Picture { pub readonly columns: Size, pub readonly rows: Size, glyphs: List<Glyph?> }

pub fn Picture.new(columns: Size, rows: Size) -> Picture {
  Picture { columns, rows, glyphs: List.filled(columns * rows, none) }
}

pub fn Picture.get(self, column: Int, row: Int) -> Glyph? {
  if 0 <= column < @columns and 0 <= row < @rows { @glyphs[row * @columns + column] } else { none }
}

pub fn Picture.set(edit self, column: Int, row: Int, glyph: Glyph) {
  require 0 <= column < @columns, 0 <= row < @rows

  @glyphs[row * @columns + column] = glyph
}
