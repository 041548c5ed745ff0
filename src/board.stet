// Draws the paper as it lies on the desk, seen from above.
import colors { ColorSupport }
import extra/tui { Frame, Style }
import ./art { cell_columns, cell_rows }
import ./fewer_colors
import ./full_color { rgb }
import ./geometry { Direction, Line, Place, Surface }
import ./journey { Journey }
import ./paper_map { Moon }
import ./picture { Glyph, Picture, Subject }

// The paper with one of its surfaces up. The traveler is in it if she is on that surface.
pub fn paper_picture(traveler: Journey, surface: Surface) -> Picture {
  sheet = traveler.sheet
  var paper = Picture.new(sheet.width * cell_columns, sheet.height * cell_rows)
  for y in 0..sheet.height {
    for x in 0..sheet.width { draw_stack(edit paper, traveler, surface, Place { x, y }) }
  }

  for (_, line) in open_creases(traveler, surface) { draw_crease(edit paper, line) }
  if surface == traveler.surface { draw_traveler(edit paper, traveler) }
  paper
}

fn draw_stack(edit paper: Picture, traveler: Journey, surface: Surface, on_desk: Place) {
  layout = traveler.layout
  place = traveler.sheet.turned_place(on_desk, surface)
  cell = layout.outermost(place, surface) else return
  side = layout.poses[cell].side_facing(surface)
  layers = layout.thickness(place)
  terrain = traveler.terrain(cell, side)
  subject: Subject = if terrain is :forest { :tree } else { :other }

  // Higher paper catches more of the moonlight.
  stamp = art.stamp(terrain)
  var ground = art.washed_paper(terrain, side)
  for _ in 1..layers { ground = ground.toward(rgb(0xffffff), 14) }
  is_closed_hole = traveler.holes[cell] and not traveler.is_pierced_through(place)
  ink = if is_closed_hole { ground.toward(art.pencil, 40) } else { stamp.ink }

  (left, top) = corner(on_desk)
  for row, line in stamp.rows {
    for column, char in line.char_list() {
      var glyph = Glyph { char, ink, paper: ground, subject }
      if layers > 1 and (column, row) == (cell_columns - 1, cell_rows - 1) {
        glyph = Glyph {
          char: layer_mark(layers),
          ink: ground.toward(art.pencil, 75),
          paper: ground,
          subject: :layer_count,
        }
      }

      if shadow_from(column) is some(direction) {
        beside = traveler.sheet.turned_place(on_desk.neighbor(direction), surface)
        if layout.thickness(beside) > layers { glyph = glyph.shaded(20) }
      }

      paper.set(left + column, top + row, glyph)
    }
  }
}

// The neighbor that shades this column of a cell, if it's the taller one.
fn shadow_from(column: Int) -> Direction? {
  if column == 0 { :west } else if column == cell_columns - 1 { :east } else { none }
}

fn layer_mark(layers: Size) -> Char {
  if layers <= 9 { Char('0' + u8(layers)) } else { '+' }
}

fn corner(place: Place) -> (Int, Int) { (place.x * cell_columns, place.y * cell_rows) }

// The key that folds each open crease, and where that crease lies on the desk.
fn open_creases(traveler: Journey, surface: Surface) -> List<(Int, Line)> {
  var open = List<(Int, Line)>()
  for crease in 0..traveler.sheet.creases.size {
    line = traveler.sheet.open_crease(crease, traveler.layout) else continue
    open.push((crease + 1, traveler.sheet.turned_line(line, surface)))
  }

  open
}

// A crease has no characters of its own, so it runs along the very edge of its neighbors'.
fn draw_crease(edit paper: Picture, line: Line) {
  match line.axis {
    :x => for row in 0..paper.rows {
      column = line.at * cell_columns
      glyph = paper.get(column, row) else continue
      paper.set(column, row, Glyph { ..glyph, char: '▏', ink: art.crease, subject: :other })
    }
    :y => for column in 0..paper.columns {
      row = line.at * cell_rows - 1
      glyph = paper.get(column, row) else continue
      ink = if glyph.char is ' ' | '.' | '~' { art.crease } else { glyph.ink }
      char = if glyph.char == ' ' { '_' } else { glyph.char }
      paper.set(column, row, Glyph { ..glyph, char, ink, is_underlined: true })
    }
  }
}

fn draw_traveler(edit paper: Picture, traveler: Journey) {
  (left, top) = corner(traveler.on_desk(traveler.place()))
  ground = if traveler.holes[traveler.cell] { art.night } else { art.cloak }
  for row, line in art.traveler {
    for column, char in line.char_list() {
      paper.set(left + column, top + row, Glyph {
        char,
        ink: art.chalk,
        paper: ground,
        subject: :traveler,
      })
    }
  }
}

// Draws the paper in the middle of the frame, with its creases' keys around it and the moon above.
pub fn draw(
  edit frame: Frame,
  traveler: Journey,
  surface: Surface,
  moon: Moon,
  palette: ColorSupport,
) {
  paper = paper_picture(traveler, surface)
  origin = paint_centered(edit frame, paper, palette)
  label_creases(edit frame, origin, traveler, surface)

  is_below_moon = surface == traveler.surface and traveler.on_desk(traveler.place()) == moon.place
  if not is_below_moon { mark_moon(edit frame, origin, paper, moon) }
}

// Draws one picture of the paper in motion.
pub fn draw_moving(edit frame: Frame, paper: Picture, moon: Moon, palette: ColorSupport) {
  origin = paint_centered(edit frame, paper, palette)
  mark_moon(edit frame, origin, paper, moon)
}

// Returns the column and row of the paper's corner.
fn paint_centered(edit frame: Frame, paper: Picture, palette: ColorSupport) -> (Int, Int) {
  origin = ((frame.columns - paper.columns) / 2, (frame.rows - paper.rows) / 2)
  paint(edit frame, origin, paper, palette)
  origin
}

pub fn paint(edit frame: Frame, origin: (Int, Int), paper: Picture, palette: ColorSupport) {
  for row in 0..paper.rows {
    for column in 0..paper.columns {
      glyph = paper.get(column, row) else continue
      style = Style {
        color: fewer_colors.glyph_ink(glyph, palette),
        background: glyph.paper.color(),
        bold: glyph.subject is :traveler,
        underline: glyph.is_underlined,
      }

      frame.put(origin.0 + column, origin.1 + row, "{glyph.char}", style)
    }
  }
}

fn label_creases(edit frame: Frame, origin: (Int, Int), traveler: Journey, surface: Surface) {
  (left, top) = origin
  style = art.writing(art.crease, is_bold: true)
  for (key, line) in open_creases(traveler, surface) {
    match line.axis {
      :x => frame.put(left + line.at * cell_columns - 1, top - 1, "{key}▏", style)
      :y => frame.put(left - 2, top + line.at * cell_rows - 1, "{key}_", style)
    }
  }
}

// The mark takes only the upper half of its cell, so that the ground below still shows, and it
// never hides the traveler.
fn mark_moon(edit frame: Frame, origin: (Int, Int), paper: Picture, moon: Moon) {
  (column, row) = corner(moon.place)
  style = Style { color: art.night.color(), background: art.moonlight.color(), bold: true }
  for offset, char in "(☾{moon.height})".char_list() {
    if paper.get(column + offset, row) is some(glyph) and glyph.subject is :traveler { continue }
    frame.put(origin.0 + column + offset, origin.1 + row, "{char}", style)
  }
}
