// The strip beside the board: the paper seen from the side, how hard each fold would be, and where
// the traveler and the holes are on the flat sheet.
import colors { ColorSupport }
import extra/tui { Color, Frame, Style }
import ./art { writing }
import ./fewer_colors
import ./full_color { Rgb }
import ./geometry { Place, Surface }
import ./journey { Journey }
import ./layout { Side }
import ./paper_map { Moon }

pub const columns = 26

// The drawings here are made of square dots, two to a character.
const sky_rows = 7
const moon_shape: [Str; 4] = [" ###", "##", "##", " ###"]

pub fn draw(edit frame: Frame, traveler: Journey, moon: Moon, palette: ColorSupport) {
  draw_dots(edit frame, (0, 0), (columns, sky_rows), (x, y) => {
    sky_dot(traveler, moon, x - 1, 2 * sky_rows - 1 - y)?.color()
  })

  for row, (text, ink) in status_lines(traveler, moon) {
    frame.put(1, sky_rows + row, text, writing(ink))
  }

  draw_flat_side(edit frame, (1, 13), traveler, :front, palette)
  draw_flat_side(edit frame, (14, 13), traveler, :back, palette)
}

fn draw_dots(edit frame: Frame, origin: (Int, Int), size: (Int, Int), dot: fn(Int, Int) -> Color?) {
  for row in 0..size.1 {
    for column in 0..size.0 {
      (block, ink, ground) = match (dot(column, 2 * row), dot(column, 2 * row + 1)) {
        (some(upper), lower) => ("▀", upper, lower else art.night.color())
        (none, some(lower)) => ("▄", lower, art.night.color())
        (none, none) => continue
      }

      style = Style { color: ink, background: ground }
      frame.put(origin.0 + column, origin.1 + row, block, style)
    }
  }
}

// A slice through the paper along her row. A layer is one dot high, and a cell is two dots wide.
fn sky_dot(traveler: Journey, moon: Moon, x: Int, altitude: Int) -> Rgb? {
  hers = traveler.on_desk(traveler.place())
  below = Place { x: x.floor_div(2), y: hers.y }
  layers = traveler.layout.thickness(traveler.on_desk(below))
  if altitude < layers {
    return art.paper(:front).toward(art.pencil, altitude % 2 * 30)
  }

  if below == hers and altitude == layers { return art.cloak }
  if below == hers and altitude == layers + 1 { return art.chalk }

  // From a tall enough stack, her head just touches the moon.
  line = try moon_shape.get(altitude - moon.height - 2)
  if line.get(x + 1 - 2 * moon.place.x) == '#' { art.moonlight } else { none }
}

fn status_lines(traveler: Journey, moon: Moon) -> List<(Text, Rgb)> {
  var lines = List<(Text, Rgb)>()
  lines.push(
    ("Height {traveler.height()} of {moon.height}  Punches {traveler.punches_left}", art.chalk)
  )
  lines.push(("The paper takes {traveler.max_layers} layers", art.faint))
  for crease in 0..traveler.sheet.creases.size {
    (outlook, ink) = fold_outlook(traveler, crease)
    lines.push(("{crease + 1} {outlook}", ink))
  }

  lines
}

// What would come of folding at a crease now.
fn fold_outlook(traveler: Journey, crease: Size) -> (Text, Rgb) {
  var trial = copy traveler
  trial.fold(crease) catch reason {
    return match reason {
      :already_folded => ("is folded", art.faint)
      :would_cover => ("would cover her", art.warning)
      :too_thick(layers) => ("is too thick: {layers} layers", art.warning)
      else => panic("a marked crease was refused as {reason}")
    }
  }

  layers = trial.layout.thickest()
  ("makes {layers} {"■".repeat(layers)}{"□".repeat(traveler.max_layers - layers)}", art.crease)
}

fn draw_flat_side(
  edit frame: Frame,
  origin: (Int, Int),
  traveler: Journey,
  side: Side,
  palette: ColorSupport,
) {
  sheet = traveler.sheet
  up: Surface = if side is :front { :top } else { :bottom }
  is_her_side = traveler.side_showing(traveler.cell) == side
  label = if is_her_side { "{side.name} (here)" } else { "{side.name}" }
  frame.put(origin.0, origin.1, label, writing(if is_her_side { art.chalk } else { art.faint }))

  draw_dots(
    edit frame,
    (origin.0, origin.1 + 1),
    (sheet.width, sheet.height.ceil_div(2)),
    (x, y) => {
      if y >= sheet.height { return none }
      cell = y * sheet.width + sheet.turned_place(Place { x, y }, up).x
      if is_her_side and cell == traveler.cell { return art.cloak.color() }
      if traveler.holes[cell] { return none }
      terrain = sheet.terrain(cell, side)
      fewer_colors.ground_dot(terrain, art.tint(terrain, side), palette)
    },
  )
}
