// src/board.tests and src/panel.tests also try each drawing in every palette.
import extra/tui { Frame }
import ./app { App }
import ./art { blank }
import ./board
import ./full_color { Percent }
import ./picture { Picture, Subject }
import ./playing/player { after_keys, screen_of }
import ./scenes { Marks }

test "with 16 colors, any ink shows on any paper, however it's shaded" (
  ink: Rgb,
  paper: Rgb,
  shade: Percent,
  subject: Subject,
) {
  var drawing = Picture.new(1, 1), frame = Frame.new((1, 1))
  drawing.set(0, 0, Glyph { char: '~', ink, paper, subject }.shaded(shade))
  board.paint(edit frame, (0, 0), drawing, :ansi16)
  style = Marks.on_terminal(frame, :ansi16).at(0, 0).style
  expect style.color != style.background
}

// The panel's drawings are made of half blocks, and all else that's on the night is writing.
fn check_writing(screen: Frame, palette: ColorSupport) {
  night = Marks.on_terminal(blank((1, 1)), palette).at(0, 0).style.background
  words = Marks.on_terminal(screen, palette)
    .inked()
    .filter(mark => mark.style.background == night and not mark.char is '▀' | '▄')
  expect not words.is_empty()
  for mark in words {
    expect mark.style.color != night and not is_dark_blue(mark.style.color)
  }
}

fn is_dark_blue(color: tui.Color) -> Bool {
  match color {
    // These are the blues that have little or no red and green.
    :blue | :numbered(4 | 12 | 17..=21 | 24..=27 | 54..=57 | 60..=63) => true
    :rgb(red, green, blue) => max(red, green) < min(blue, 128)
    else => false
  }
}

test "in any palette, no words are dark blue on black" {
  palette = each(ColorSupport.ansi16, :ansi256, :true_color)
  state = after_keys(App.new(), each("", "u", "\t", "?", "nnn12", "bp", "wwdd1dds"))
  check_writing(screen_of(state, palette, each((80, 24), (79, 24))), palette)
}

// Map 6 with its left edge folded in, as a terminal with these colors shows it.
fn folded_walls(palette: ColorSupport) -> Marks {
  Marks.on_terminal(screen_of(after_keys(App.new(), "nnnnnaa1"), palette), palette)
}

test "with 16 colors, a count on blue is bright white" {
  counts = folded_walls(:ansi16)
    .inked()
    .filter(mark => mark.char == '2' and mark.style.background is :blue | :numbered(12))
  expect not counts.is_empty()
  for mark in counts { expect mark.style.color == :numbered(15) }
}

test "with 16 colors, her dot isn't lost among the walls" {
  marks = folded_walls(:ansi16)
  front = List.filled_by(12 * 8, cell => marks.dot(54 + cell % 12, 30 + cell / 12))
  expect front.count(dot => dot == marks.dot(54 + 8, 30 + 1)) == 1
}

test "with 16 colors, the back's forest, open ground, water and mountain all differ" {
  marks = folded_walls(:ansi16)
  dots = [0, 2, 6, 11].map(x => marks.dot(67 + x, 30))
  for dot in dots { expect dots.count(other => other == dot) == 1 }
}

test "with 256 colors, the trees are green on the front and on the flap" {
  crown = folded_walls(:ansi256).at(3 + 4 * each(10, 4), 2)
  expect crown.char == '▟' and scenes.is_green(crown.style.color)
}
