// What the tests of drawing share: many states of the paper, and ways to read a screen.
import colors { ColorSupport }
import random
import extra/tui { Color, Frame, Style }
import ./atlas { maps }
import ./full_color { Rgb, rgb }
import ./geometry
import ./paper_model { Twins, open_country, random_move }

// There's a game for each map's way, and the rest are random.
pub const game_count = maps.size + 4

// Each state that a game passes through, with the model's account of it.
pub fn of_game(number: Size) -> List<Twins> {
  var rng = random.new(number)
  (map, moves) = match maps.get(number) {
    some(known) => (copy known, known.way())
    none => (open_country(16), List.filled_by(150, _ => random_move(edit rng)))
  }

  var twins = Twins.new(map), scenes: List<Twins> = [twins]
  for move in moves {
    twins.make(move)
    if twins.real != scenes[scenes.size - 1].real { scenes.push(twins) }
  }

  scenes
}

test "the games reach the states that are hardest to draw" {
  scenes = List.filled_by(game_count, of_game).flat_map(game => game)
  surface = each(geometry.Surface.all)
  piles = scenes
    .filter(scene => scene.real.surface == surface)
    .flat_map(scene => scene.model.desk.piles.values())
  expect piles.any(pile => pile.size == 8)  // No map takes more.
  expect piles.any(pile => pile.size > 1 and pile.all(square => square.has_hole))
  expect piles.any(pile => pile[pile.size - 1].has_hole and not pile[0].has_hole)
  expect piles.any(pile => pile[0].has_hole and not pile[pile.size - 1].has_hole)
}

// The words below the paper, such as "Moves 5 Best 8".
pub fn score(screen: Str) -> Text { screen.lines()[18].first_bytes(52).words().list().join(" ") }

pub data Mark { char: Char = ' ', style: Style = Style {} }

pub type Marks { rows: List<List<Mark>> }

pub fn Marks.of(frame: Frame) -> Marks {
  rows = frame.runs().map(runs => {
    runs.flat_map(run => run.text.char_list().map(char => Mark { char, style: run.style }))
  })

  Marks { rows }
}

// What a terminal with these colors shows of a frame.
pub fn Marks.on_terminal(frame: Frame, palette: ColorSupport) -> Marks {
  var display = tui.Display.new(tui.Modes { palette })
  var terminal = tui.Pane.new(frame.columns, frame.rows, 0)
  _ = terminal.push(display.draw(frame))
  Marks.of(terminal.frame(0))
}

pub fn Marks.inked(self) -> List<Mark> {
  @rows.flat_map(row => row.filter(mark => mark.char != ' '))
}

// A frame's runs leave out the blanks at the end of each row.
pub fn Marks.at(self, column: Int, row: Int) -> Mark { @rows[row].get(column) else Mark {} }

// The color of a dot, where there are two to a character, one above the other.
pub fn Marks.dot(self, x: Int, y: Int) -> Color {
  mark = @at(x, y / 2)
  if mark.char == ['▀', '▄'][y % 2] { mark.style.color } else { mark.style.background }
}

const xterm_colors: [u32; 16] = [
  0x000000, 0xcd0000, 0x00cd00, 0xcdcd00, 0x0000ee, 0xcd00cd, 0x00cdcd, 0xe5e5e5,
  0x7f7f7f, 0xff0000, 0x00ff00, 0xffff00, 0x5c5cff, 0xff00ff, 0x00ffff, 0xffffff,
]

// How xterm shows a color.
pub fn as_seen(color: Color) -> Rgb {
  named: [Color; 8] = [:black, :red, :green, :yellow, :blue, :magenta, :cyan, :white]
  steps: [u8; 6] = [0, 95, 135, 175, 215, 255]
  match color {
    :rgb(red, green, blue) => Rgb { red, green, blue }
    :numbered(number) if number < 16 => rgb(xterm_colors[number])
    :numbered(number) if number < 232 => {
      at = number - 16
      Rgb { red: steps[at / 36], green: steps[at / 6 % 6], blue: steps[at % 6] }
    }
    :numbered(number) => rgb(0x010101 * (8 + 10 * u32(number - 232)))
    else => rgb(xterm_colors[named.find(color) else panic("no color was chosen")])
  }
}

pub fn is_green(color: Color) -> Bool {
  seen = as_seen(color)
  2 * Int(seen.green) > 3 * Int(max(seen.red, seen.blue))
}
