// What is printed on a sheet of paper: a country on each side, and the marked creases.
import ./geometry { Line, Place, Surface }
import ./layout { Layout, Side, home }

pub table Terrain | symbol: u8? | is_walkable: Bool {
  meadow          | '.'         | true
  flowers         | ','         | true
  bridge          | '='         | true
  water           | '~'         | false
  forest          | 'T'         | false
  mountain        | '^'         | false
  wall            | '#'         | false
  hole            | none        | true  // Only a punch makes one.
}

pub data Print { front: Terrain, back: Terrain }

pub type Sheet {
  pub readonly width: Size,
  pub readonly height: Size,
  pub readonly prints: List<Print>,
  // Each runs from edge to edge of the flat sheet.
  pub readonly creases: List<Line>,
} where width > 0 and prints.size == width * height
  claim every crease in @creases {
    0 < crease.at < if crease.axis is :x { @width } else { @height }
  }

pub type DrawingError = empty | uneven_rows | unknown_symbol | crease_outside

// Each line of a drawing has a row of the front, a space, and that row of the back. The back is
// drawn as it looks when the sheet is turned over like a page.
pub fn Sheet.from_drawing(drawing: Str, take creases: List<Line>) -> Sheet {
  rows = drawing.lines()
  first = rows.first() else fail DrawingError.empty
  width = first.find_or_end(' ')
  if width == 0 { fail DrawingError.empty }

  var prints = List<Print>()
  for row in rows {
    (front, some(back)) = row.cut(' ') else fail DrawingError.uneven_rows
    if front.size != width or back.size != width { fail DrawingError.uneven_rows }
    for x in 0..width {
      prints.push(Print { front: terrain_for(front[x]), back: terrain_for(back[width - 1 - x]) })
    }
  }

  far_corner = Place { x: width, y: rows.size }
  if not creases.all(crease => 0 < crease.at < far_corner.along(crease.axis)) {
    fail DrawingError.crease_outside
  }

  Sheet { width, height: rows.size, prints, creases }
}

fn terrain_for(symbol: u8) -> Terrain {
  Terrain.all.first_where(terrain => terrain.symbol == symbol) else fail DrawingError.unknown_symbol
}

pub fn Sheet.terrain(self, cell: Size, side: Side) -> Terrain {
  if side is :front { @prints[cell].front } else { @prints[cell].back }
}

pub spec fn is_layout_of(layout: Layout, sheet: Sheet) -> Bool {
  layout.width == sheet.width and layout.poses.size == sheet.prints.size
}

// On the flat sheet, both cells touch the crease, and from opposite sides.
spec fn runs_between(crease: Line, width: Int, a: Int, b: Int) -> Bool {
  require width > 0

  home(a, width, crease.axis) == crease.at - 1 and home(b, width, crease.axis) == crease.at
}

// All along the crease, the paper on one side of it is doubled back over the other.
pub spec fn is_bent_at(layout: Layout, crease: Line) -> Bool {
  every a, first in layout.poses {
    every b, second in layout.poses {
      if runs_between(crease, layout.width, a, b) {
        first.place.along(crease.axis) == second.place.along(crease.axis)
      }
    }
  }
}

// All along the crease, the cells that it runs between now touch this line from opposite sides.
pub spec fn lies_along(layout: Layout, crease: Line, line: Line) -> Bool {
  line.axis == crease.axis and every a, first in layout.poses {
    every b, second in layout.poses {
      if runs_between(crease, layout.width, a, b) {
        min(first.place.along(line.axis), second.place.along(line.axis)) == line.at - 1
          and max(first.place.along(line.axis), second.place.along(line.axis)) == line.at
      }
    }
  }
}

// The line that earlier folds have carried a crease to, or none if the paper is bent there.
pub fn Sheet.open_crease(self, crease: Size, layout: Layout) -> Line? {
  proved require is_layout_of(layout, self)
  require crease < @creases.size

  claim (result is none) == is_bent_at(layout, @creases[crease])
  claim if result is some(line) { lies_along(layout, @creases[crease], line) }

  Line { axis, at } = @creases[crease]

  // Follow two cells that the crease runs between.
  stride = if axis is :x { 1 } else { @width }
  prove runs_between(@creases[crease], @width, (at - 1) * stride, at * stride)
  before = layout.poses[(at - 1) * stride].place.along(axis)
  after = layout.poses[at * stride].place.along(axis)
  if before == after { none } else { Line { axis, at: max(before, after) } }
}

// Where a place comes to lie when that surface is turned up. The paper turns over like a page,
// about the middle of the flat sheet.
pub fn Sheet.turned_place(self, place: Place, up: Surface) -> Place {
  if up is :top { place } else { Place { x: @width - 1 - place.x, y: place.y } }
}

pub fn Sheet.turned_line(self, line: Line, up: Surface) -> Line {
  if up is :top or line.axis is :y { line } else { Line { axis: :x, at: @width - line.at } }
}
