// Every color that's chosen for the sake of a terminal with 16 or 256 of them. The terminal library
// rounds all the rest to the nearest that the terminal has.
import colors { ColorSupport }
import extra/tui { Color, Style }
import ./full_color { Rgb, rgb }
import ./picture { Glyph }
import ./sheet { Terrain }

// This is the same on every terminal. Any bluer, and 16 colors would round it to dark blue.
pub const readable_gray = rgb(0x8a8da0)

const dark_gray: Color = :numbered(8)
const bright_green: Color = :numbered(10)
const bright_blue: Color = :numbered(12)
const bright_white: Color = :numbered(15)
const dark_green: Color = :numbered(22)

// Those of the 16 colors from which bright white stands out more than black does.
const dark_colors: [Color; 5] = [:black, :red, :blue, :magenta, bright_blue]

// The color of a character on the board. Rounding would often make it a gray, or with 16 colors the
// same as its paper.
pub fn glyph_ink(glyph: Glyph, palette: ColorSupport) -> Color {
  match palette {
    :ansi16 => glyph_ink_of_16(glyph)
    :ansi256 => if glyph.subject is :tree { dark_green } else { glyph.ink.color() }
    :true_color | :no_color | :plain => glyph.ink.color()
  }
}

fn glyph_ink_of_16(glyph: Glyph) -> Color {
  paper = glyph.paper.color()
  match glyph.subject {
    :layer_count => {
      if dark_colors.any(dark => is_same_of_16(dark, paper)) { bright_white } else { :black }
    }
    :tree => if is_same_of_16(:green, paper) { bright_green } else { :green }
    :traveler | :other => {
      if glyph.char == ' ' { return glyph.ink.color() }
      [glyph.ink.color(), :black].first_where(ink => not is_same_of_16(ink, paper))
        else bright_white
    }
  }
}

// The color of a ground's dot on a little sheet, which is `tint` in full color. A dot has no
// pattern, and rounding to 16 colors would give several grounds the same one, or hers.
pub fn ground_dot(terrain: Terrain, tint: Rgb, palette: ColorSupport) -> Color {
  if palette is not :ansi16 { return tint.color() }

  match terrain {
    :meadow | :flowers | :hole => tint.color()
    :bridge => :yellow
    :water => :cyan
    :forest => :green
    :mountain => dark_gray
    :wall => :magenta
  }
}

// Whether a terminal with 16 colors shows these two as one. The terminal library doesn't say what
// it rounds a color to, so this compares the escape codes that it would write.
fn is_same_of_16(first: Color, second: Color) -> Bool {
  ansi16_codes(first) == ansi16_codes(second)
}

fn ansi16_codes(color: Color) -> Text {
  tui.format_runs([tui.Run { text: "x", style: Style { color } }], :ansi16)
}
