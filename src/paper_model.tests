// Compares a Journey with a plain model of paper: piles of squares on a desk, which are really
// picked up and turned over. The model shares only types with the game.
import random
import ./atlas { maps }
import ./geometry { Axis, Direction, Line, Place }
import ./journey { Journey, Move, Refusal }
import ./paper_map { PaperMap }
import ./sheet { Terrain }

pub data Square { home: (Int, Int), is_front_up: Bool = true, has_hole: Bool = false }

// Each pile is listed from the desk upward.
pub data Desk { piles: Map<(Int, Int), List<Square>> }

pub data Model {
  map: PaperMap,
  width: Size,
  height: Size,
  desk: Desk,
  earlier: List<Desk> = [],
  traveler: (Int, Int),
  punches: Int,
}

pub fn Model.new(map: PaperMap) -> Model {
  rows = map.drawing.lines()
  (width, height) = (rows[0].size / 2, rows.size)
  var piles = Map<(Int, Int), List<Square>>()
  for y in 0..height {
    for x in 0..width { piles[(x, y)] = [Square { home: (x, y) }] }
  }

  traveler = (map.start.x, map.start.y)
  Model { map, width, height, desk: Desk { piles }, traveler, punches: map.punches }
}

// What the upper face of a square shows.
pub fn Model.terrain(self, square: Square) -> Terrain {
  if square.has_hole { return :hole }

  (x, y) = square.home
  row = @map.drawing.lines()[y]
  match row[if square.is_front_up { x } else { row.size - 1 - x }] {
    '.' => :meadow
    ',' => :flowers
    '=' => :bridge
    '~' => :water
    'T' => :forest
    '^' => :mountain
    '#' => :wall
    else => panic("the map has an unknown symbol")
  }
}

fn upside_down(pile: [Square]) -> List<Square> {
  pile.reversed().map(square => Square { ..square, is_front_up: not square.is_front_up })
}

pub fn Desk.spot_of(self, home: (Int, Int)) -> (Int, Int) {
  for spot, pile in @piles {
    if pile.any(square => square.home == home) { return spot }
  }

  panic("a square is lost")
}

pub fn Desk.top(self, spot: (Int, Int)) -> Square { @pile(spot).last() else panic("no paper here") }

pub fn Desk.pile(self, spot: (Int, Int)) -> List<Square> {
  if @piles.get(spot) is some(pile) { pile } else { [] }
}

pub fn Desk.thickest(self) -> Int {
  @piles.map((_, pile) => pile.size).max() else panic("the paper is lost")
}

pub fn Desk.has_hole_in(self, home: (Int, Int)) -> Bool {
  @piles.any((_, pile) => pile.any(square => square.home == home and square.has_hole))
}

fn coordinate(spot: (Int, Int), axis: Axis) -> Int {
  if axis is :x { spot.0 } else { spot.1 }
}

pub fn Model.turn_over(edit self) {
  var piles = Map<(Int, Int), List<Square>>()
  for (x, y), pile in @desk.piles { piles[(@width - 1 - x, y)] = upside_down(pile) }
  @desk = Desk { piles }
  @traveler = (@width - 1 - @traveler.0, @traveler.1)
}

fn Model.walk(edit self, direction: Direction) {
  (x, y) = @traveler
  ahead = match direction {
    :north => (x, y - 1)
    :south => (x, y + 1)
    :east => (x + 1, y)
    :west => (x - 1, y)
  }

  pile = @desk.pile(ahead)
  top = pile.last() else fail Refusal.edge
  terrain = @terrain(top)
  if terrain is :water | :forest | :mountain | :wall { fail Refusal.blocked(terrain) }

  climb = pile.size - @desk.pile(@traveler).size
  if climb > 2 { fail Refusal.too_steep(climb) }
  @traveler = ahead
}

// Where a marked crease lies on the desk, or none if the paper is bent there.
pub fn Model.line_of(self, crease: Line) -> Line? {
  homes = if crease.axis is :x {
    [(crease.at - 1, 3), (crease.at, 3)]
  } else {
    [(3, crease.at - 1), (3, crease.at)]
  }

  ends = homes.map(home => coordinate(@desk.spot_of(home), crease.axis))
  if ends[0] == ends[1] { none } else { Line { axis: crease.axis, at: max(ends[0], ends[1]) } }
}

fn Model.fold(edit self, number: Size) {
  crease = @map.creases.get(number) else fail Refusal.no_such_crease
  line = @line_of(crease) else fail Refusal.already_folded
  twice_line = 2 * line.at - 1
  her_half = 2 * coordinate(@traveler, crease.axis) < twice_line
  var desk = copy @desk
  for (x, y), pile in @desk.piles {
    if (2 * coordinate((x, y), crease.axis) < twice_line) == her_half { continue }
    landing = if crease.axis is :x { (twice_line - x, y) } else { (x, twice_line - y) }
    _ = desk.piles.swap_remove((x, y))
    desk.piles[landing] = desk.pile(landing) + upside_down(pile)
    if landing == @traveler { fail Refusal.would_cover }
  }

  if desk.thickest() > @map.max_layers { fail Refusal.too_thick(desk.thickest()) }
  @earlier.push(replace(edit @desk, desk))
}

fn Model.unfold(edit self) {
  var desk = @earlier.pop() else fail Refusal.already_flat
  for spot in desk.piles.keys() {
    desk.piles[spot] = desk.pile(spot).map(square => {
      Square { ..square, has_hole: @desk.has_hole_in(square.home) }
    })
  }

  hers = @desk.top(@traveler)
  @desk = desk
  @traveler = @desk.spot_of(hers.home)
  if @desk.top(@traveler) != hers { @turn_over() }
}

pub fn Model.make(edit self, move: Move) {
  is_open = @desk.pile(@traveler).all(square => square.has_hole)
  match move {
    :walk(direction) => @walk(direction)
    :fold(crease) => @fold(crease)
    :unfold => @unfold()
    :punch => {
      if is_open { fail Refusal.already_pierced }
      if @punches == 0 { fail Refusal.no_punches_left }
      @punches -= 1
      @desk.piles[@traveler] =
        @desk.pile(@traveler).map(square => Square { ..square, has_hole: true })
    }
    :go_through => {
      if not @desk.top(@traveler).has_hole { fail Refusal.no_hole }
      if not is_open { fail Refusal.hole_is_closed }
      @turn_over()
    }
  }
}

// The game's paper, in the model's terms.
fn desk_of(real: Journey) -> Desk {
  poses = real.layout.poses
  upward = if real.surface is :top { 1 } else { -1 }
  var piles = Map<(Int, Int), List<Square>>()
  for cell in List.filled_by(poses.size, i => i).sorted_by(i => upward * poses[i].level) {
    place = real.on_desk(poses[cell].place)
    piles.get_or_insert((place.x, place.y), []).push(Square {
      home: (cell % real.sheet.width, cell / real.sheet.width),
      is_front_up: real.side_showing(cell) is :front,
      has_hole: real.holes[cell],
    })
  }

  Desk { piles }
}

// One map, played in the game and in the model at once.
pub data Twins { real: Journey, model: Model }

pub fn Twins.new(map: PaperMap) -> Twins { Twins { real: map.begin(), model: Model.new(map) } }

// Makes a move in both, and checks that they still agree.
pub fn Twins.make(edit self, move: Move) {
  height_before = @real.height()
  var refusal: Refusal? = none, expected: Refusal? = none
  @real.make(move) catch reason { refusal = reason }
  @model.make(move) catch reason { expected = reason }
  expect refusal == expected
  expect desk_of(@real) == @model.desk
  expect @real.punches_left == @model.punches
  expect @real.height() <= height_before + 2
  expect @real.layout.thickest() <= @model.map.max_layers

  spot = Place { x: @model.traveler.0, y: @model.traveler.1 }
  expect @real.on_desk(@real.place()) == spot
  moon = @model.map.moon
  expect moon.is_reached_by(@real)
    == (spot == moon.place and @model.desk.pile(@model.traveler).size >= moon.height)
}

pub fn random_move(edit rng: random.Rng) -> Move {
  match rng.below(20) {
    0..=11 => :walk(Direction.all[rng.below(4)])
    12..=16 => :fold(rng.below(6))
    17 => :unfold
    18 => :punch
    else => :go_through
  }
}

// Both sides are meadow, except for one mountain on the front, so she can roam and fold freely.
pub fn open_country(max_layers: Size) -> PaperMap {
  PaperMap {
    ..maps[0],
    drawing: """
      ......... .........
      ......... .........
      ..^...... .........
      ......... .........
      ......... .........
      """,
    creases: [1, 4, 6, 8].map(at => Line { axis: :x, at })
      + [1, 4].map(at => Line { axis: :y, at }),
    start: Place { x: 0, y: 0 },
    max_layers,
    punches: 8,
  }
}

test "long random journeys agree with piles of real paper" {
  var rng = random.new(each(0..40)), twins = Twins.new(open_country(each(4, 7, 16)))
  for _ in 0..300 { twins.make(random_move(edit rng)) }
}

test "each map agrees with piles of real paper, along its way and beyond" {
  map = maps[each(0..maps.size)]
  var rng = random.new(each(0..4)), twins = Twins.new(map)
  for move in map.way() { twins.make(move) }
  for _ in 0..200 { twins.make(random_move(edit rng)) }
}
