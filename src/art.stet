// The game's colors and little drawings.
import extra/tui { Frame, Style }
import ./fewer_colors
import ./full_color { Percent, Rgb, rgb }
import ./layout { Side }
import ./sheet { Terrain }

pub const night = rgb(0x14162b)
pub const moonlight = rgb(0xffe27a)
pub const chalk = rgb(0xe6e2d6)
pub const faint = fewer_colors.readable_gray
pub const warning = rgb(0xff9a8a)
pub const pencil = rgb(0x4a4038)
pub const cloak = rgb(0xc4122f)
pub const crease = rgb(0xd9600f)

// The style of writing on the background.
pub fn writing(ink: Rgb, is_bold: Bool = false) -> Style {
  Style { color: ink.color(), background: night.color(), bold: is_bold }
}

// A frame that has only the background.
pub fn blank(size: (Int, Int)) -> Frame {
  var frame = Frame.new(size)
  for row in 0..frame.rows { frame.put(0, row, " ".repeat(frame.columns), writing(chalk)) }

  frame
}

pub fn paper(side: Side) -> Rgb {
  if side is :front { rgb(0xe8d9ae) } else { rgb(0xbfaee3) }
}

// The size of one cell on the screen.
pub const cell_columns = 4
pub const cell_rows = 2

pub const traveler: [Str; 2] = [" o ", `/A\`]

// `wash` is how much of the ink's color soaks into the paper around the drawing.
pub data Stamp { rows: [Str; 2], ink: Rgb, wash: Percent }

pub table stamp(terrain: Terrain) -> Stamp {
  :meadow   => Stamp { rows: ["    ", " .  "], ink: rgb(0xa39a80), wash: 0 }
  :flowers  => Stamp { rows: ["  * ", " *' "], ink: rgb(0xc76a98), wash: 0 }
  :bridge   => Stamp { rows: ["╤╤╤╤", "╧╧╧╧"], ink: rgb(0x7a4a1e), wash: 12 }
  :water    => Stamp { rows: [" ~  ", "  ~ "], ink: rgb(0x1f6fb5), wash: 55 }
  :forest   => Stamp { rows: ["▗▟▙▖", "▀▜▛▀"], ink: rgb(0x2c6e3f), wash: 25 }
  :mountain => Stamp { rows: [` /\ `, `/  \`], ink: rgb(0x3e3a44), wash: 40 }
  :wall     => Stamp { rows: ["┴┬┴┬", "┬┴┬┴"], ink: rgb(0x7d2f1c), wash: 50 }
  :hole     => Stamp { rows: ["▗██▖", "▝██▘"], ink: night, wash: 0 }
}

// The paper under a ground's pattern.
pub fn washed_paper(terrain: Terrain, side: Side) -> Rgb {
  Stamp { ink, wash, .. } = stamp(terrain)
  paper(side).toward(ink, wash)
}

// A ground as one color, for a dot that has no room for its pattern. A second wash stands in for
// the pattern's ink, and sets the grounds further apart.
pub fn tint(terrain: Terrain, side: Side) -> Rgb {
  Stamp { ink, wash, .. } = stamp(terrain)
  washed_paper(terrain, side).toward(ink, wash)
}
