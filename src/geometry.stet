// Places, and the lines that paper is folded along. All of them are as seen before the paper has
// been turned over, so turning it over changes only the surface that's looked at.

// A square the size of a cell. x grows to the east, and y to the south.
pub data Place { x: Int, y: Int }

pub table Direction | east_by: Int | south_by: Int {
  north             | 0            | -1
  south             | 0            | 1
  east              | 1            | 0
  west              | -1           | 0
}

pub fn Place.neighbor(self, direction: Direction) -> Place {
  Place { x: @x + direction.east_by, y: @y + direction.south_by }
}

pub type Axis = x | y

pub fn Place.along(self, axis: Axis) -> Int {
  match axis {
    :x => @x
    :y => @y
  }
}

// The line between the squares at `at - 1` and those at `at`, counted along `axis`.
pub data Line { axis: Axis, at: Int }

// One of the two parts that a line divides the plane into.
pub type Half = low | high

pub fn Line.half_with(self, place: Place) -> Half {
  if place.along(@axis) < @at { :low } else { :high }
}

pub fn Line.mirror(self, place: Place) -> Place {
  match @axis {
    :x => Place { x: 2 * @at - 1 - place.x, y: place.y }
    :y => Place { x: place.x, y: 2 * @at - 1 - place.y }
  }
}

// The two places are straight across the line from each other, and equally far from it.
pub spec fn are_opposite(line: Line, a: Place, b: Place) -> Bool {
  match line.axis {
    :x => a.y == b.y and line.at - a.x == b.x + 1 - line.at
    :y => a.x == b.x and line.at - a.y == b.y + 1 - line.at
  }
}

// The two outsides of the paper, however it's folded. On the flat sheet, the top is the front.
pub type Surface = top | bottom

pub fn Surface.other(self) -> Surface {
  if self is :top { :bottom } else { :top }
}

// Lifts all the paper in one half, which is the flap, and lays it on a surface of the other half.
pub data Fold { line: Line, flap: Half, onto: Surface }

pub fn Fold.lifts(self, place: Place) -> Bool { @line.half_with(place) == @flap }
