// Compares a Journey with a plain model of paper: piles of squares on a desk, which are really
// picked up and turned over. The model shares only types with the game.
import random
import ./geometry { Axis, Direction, Line, Place }
import ./journey { Journey, Move }
import ./sheet { Sheet }

const width = 9
const height = 5

const creases: List<Line> = [
  Line { axis: :x, at: 1 },
  Line { axis: :x, at: 4 },
  Line { axis: :x, at: 6 },
  Line { axis: :x, at: 8 },
  Line { axis: :y, at: 1 },
  Line { axis: :y, at: 4 },
]

// Both sides are meadow, except for one mountain on the front.
const mountain = (2, 2)
const drawing = """
  ......... .........
  ......... .........
  ..^...... .........
  ......... .........
  ......... .........
  """

data Square { home: (Int, Int), is_front_up: Bool = true, has_hole: Bool = false }

// Each pile is listed from the desk upward.
data Desk { piles: Map<(Int, Int), List<Square>> }

data Model {
  desk: Desk,
  earlier: List<Desk> = [],
  traveler: (Int, Int) = (0, 0),
  punches: Int,
  max_layers: Int,
}

fn upside_down(pile: [Square]) -> List<Square> {
  pile.reversed().map(square => Square { ..square, is_front_up: not square.is_front_up })
}

fn Desk.spot_of(self, home: (Int, Int)) -> (Int, Int) {
  for spot, pile in @piles {
    if pile.any(square => square.home == home) { return spot }
  }

  panic("a square is lost")
}

fn Desk.top(self, spot: (Int, Int)) -> Square { @pile(spot).last() else panic("no paper here") }

fn Desk.pile(self, spot: (Int, Int)) -> List<Square> {
  if @piles.get(spot) is some(pile) { pile } else { [] }
}

fn coordinate(spot: (Int, Int), axis: Axis) -> Int {
  if axis is :x { spot.0 } else { spot.1 }
}

fn Model.turn_over(edit self) {
  var piles = Map<(Int, Int), List<Square>>()
  for (x, y), pile in @desk.piles { piles[(width - 1 - x, y)] = upside_down(pile) }
  @desk = Desk { piles }
  @traveler = (width - 1 - @traveler.0, @traveler.1)
}

fn Model.walk(edit self, direction: Direction) -> Bool {
  (x, y) = @traveler
  ahead = match direction {
    :north => (x, y - 1)
    :south => (x, y + 1)
    :east => (x + 1, y)
    :west => (x - 1, y)
  }

  pile = @desk.pile(ahead)
  top = pile.last() else return false
  if top.home == mountain and top.is_front_up and not top.has_hole { return false }
  if pile.size > @desk.pile(@traveler).size + 2 { return false }
  @traveler = ahead
  true
}

fn Model.fold(edit self, crease: Line) -> Bool {
  homes = if crease.axis is :x {
    [(crease.at - 1, 3), (crease.at, 3)]
  } else {
    [(3, crease.at - 1), (3, crease.at)]
  }

  ends = homes.map(home => coordinate(@desk.spot_of(home), crease.axis))
  if ends[0] == ends[1] { return false }

  twice_line = ends[0] + ends[1]
  her_half = 2 * coordinate(@traveler, crease.axis) < twice_line
  var desk = copy @desk
  for (x, y), pile in @desk.piles {
    if (2 * coordinate((x, y), crease.axis) < twice_line) == her_half { continue }
    landing = if crease.axis is :x { (twice_line - x, y) } else { (x, twice_line - y) }
    _ = desk.piles.swap_remove((x, y))
    desk.piles[landing] = desk.pile(landing) + upside_down(pile)
    if landing == @traveler or desk.pile(landing).size > @max_layers { return false }
  }

  @earlier.push(replace(edit @desk, desk))
  true
}

fn Model.unfold(edit self) -> Bool {
  var desk = @earlier.pop() else return false
  holes = @desk.piles.values().flat_map(pile => pile.filter(square => square.has_hole))
  for spot in desk.piles.keys() {
    desk.piles[spot] = desk.pile(spot).map(square => {
      Square { ..square, has_hole: holes.any(hole => hole.home == square.home) }
    })
  }

  hers = @desk.top(@traveler)
  @desk = desk
  @traveler = @desk.spot_of(hers.home)
  if @desk.top(@traveler) != hers { @turn_over() }
  true
}

fn Model.make(edit self, move: Move) -> Bool {
  is_open = @desk.pile(@traveler).all(square => square.has_hole)
  match move {
    :walk(direction) => @walk(direction)
    :fold(crease) => @fold(creases[crease])
    :unfold => @unfold()
    :punch => {
      if is_open or @punches == 0 { return false }
      @punches -= 1
      @desk.piles[@traveler] =
        @desk.pile(@traveler).map(square => Square { ..square, has_hole: true })
      true
    }
    :go_through => {
      if is_open { @turn_over() }
      is_open
    }
  }
}

// The game's paper, in the model's terms.
fn desk_of(real: Journey) -> Desk {
  poses = real.layout.poses
  upward = if real.surface is :top { 1 } else { -1 }
  var piles = Map<(Int, Int), List<Square>>()
  for cell in List.filled_by(poses.size, i => i).sorted_by(i => upward * poses[i].level) {
    place = real.on_desk(poses[cell].place)
    piles.get_or_insert((place.x, place.y), []).push(Square {
      home: (cell % width, cell / width),
      is_front_up: real.side_showing(cell) is :front,
      has_hole: real.holes[cell],
    })
  }

  Desk { piles }
}

fn random_move(edit rng: random.Rng) -> Move {
  match rng.below(20) {
    0..=11 => :walk(Direction.all[rng.below(4)])
    12..=16 => :fold(rng.below(creases.size))
    17 => :unfold
    18 => :punch
    else => :go_through
  }
}

test "long random journeys agree with piles of real paper" {
  var rng = random.new(each(0..40))
  max_layers = each(4, 7, 16)
  var real = Journey.new(Sheet.from_drawing(drawing, creases), Place { x: 0, y: 0 }, max_layers, 8)
  var model = Model { desk: Desk { piles: Map() }, punches: 8, max_layers }
  for y in 0..height {
    for x in 0..width { model.desk.piles[(x, y)] = [Square { home: (x, y) }] }
  }

  for _ in 0..300 {
    move = random_move(edit rng)
    height_before = real.height()
    var is_made = true
    real.make(move) catch _ { is_made = false }
    expect is_made == model.make(move)
    expect desk_of(real) == model.desk
    expect real.on_desk(real.place()) == Place { x: model.traveler.0, y: model.traveler.1 }
    expect real.height() <= height_before + 2
    expect real.layout.thickest() <= max_layers
  }
}
