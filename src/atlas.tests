import ./geometry { Direction }
import ./journey { Journey, Move }

test "each map's way reaches the moon, on its last move" {
  map = maps[each(0..maps.size)]
  var traveler = map.begin()
  for move in map.way() {
    expect not map.moon.is_reached_by(traveler)
    traveler.make(move)
  }

  expect map.moon.is_reached_by(traveler)
}

test "she has to be right below the moon, and high enough" {
  traveler = maps[0].begin()
  here = traveler.place()
  expect Moon { place: here, height: 1 }.is_reached_by(traveler)
  expect not Moon { place: here, height: 2 }.is_reached_by(traveler)
  expect not Moon { place: here.neighbor(each(Direction.all)), height: 1 }.is_reached_by(traveler)
}

test "a stack that is taller than it need be reaches the moon too" {
  var traveler = maps[3].begin()
  for move in maps[3].way() { traveler.make(move) }
  expect traveler.height() == 4

  height = each(1..=5)
  expect Moon { place: maps[3].moon.place, height }.is_reached_by(traveler) == (height <= 4)
}

test "the moon stays where it is when the paper is turned over" {
  var traveler = maps[6].begin()
  traveler.punch()
  traveler.go_through()
  expect not Moon { place: Place { x: 1, y: 1 }, height: 1 }.is_reached_by(traveler)
  expect Moon { place: Place { x: 10, y: 1 }, height: 1 }.is_reached_by(traveler)
}

// A state of the game, and whether she has stood in a pierced wall on her way to it.
data Position { traveler: Journey, has_stood_in_wall: Bool = false }

// Tells apart all the positions on one map.
fn Position.name(self) -> Text {
  var name = "{@traveler.cell} {@traveler.surface} {@has_stood_in_wall} {@traveler.punches_left}"
  for cell, is_pierced in @traveler.holes {
    if is_pierced { name.add(" {cell}") }
  }

  var layout = @traveler.layout
  while layout.origin is some(origin) {
    name.add(" {origin.fold}")
    layout = origin.before
  }

  name
}

fn stands_in_wall(traveler: Journey) -> Bool {
  traveler.sheet.terrain(traveler.cell, traveler.side_showing(traveler.cell)) is :wall
}

fn pierced_walls(traveler: Journey) -> Int {
  var count = 0
  for cell, print in traveler.sheet.prints {
    if traveler.holes[cell] and (print.front is :wall or print.back is :wall) { count += 1 }
  }

  count
}

// Tries everything that she can do, and returns each position in which she is at the moon.
fn every_win(map: PaperMap) -> List<Position> {
  moves = Direction.all.map(direction => Move.walk(direction))
    + List.filled_by(map.creases.size, crease => Move.fold(crease))
    + [Move.unfold, :punch, :go_through]
  var pending: List<Position> = [Position { traveler: map.begin() }]
  var seen = Set<Text>(), wins = List<Position>()
  while pending.pop() is some(position) {
    if map.moon.is_reached_by(position.traveler) {
      wins.push(position)
      continue
    }

    for move in moves {
      var next = position
      next.traveler.make(move) catch _ { continue }
      if stands_in_wall(next.traveler) { next.has_stood_in_wall = true }
      name = next.name()
      if seen.has(name) { continue }
      seen.add(name)
      pending.push(next)
    }
  }

  wins
}

test "a map comes with a punch only if it needs one" {
  map = maps[each(0..maps.size)]
  expect every_win(PaperMap { ..map, punches: 0 }).is_empty() == (map.punches > 0)
}

test "no way to the moon on map 6 or map 8 gets around its walls" {
  set_time_limit(120s)  // Each map has over ten thousand positions.
  (number, walls) = each((6, 2), (8, 4))
  map = maps[number - 1]
  wins = every_win(map)
  expect map.punches == 1 and not wins.is_empty()
  for win in wins {
    expect pierced_walls(win.traveler) >= walls
    expect win.has_stood_in_wall
  }
}
