import ./geometry { Direction }
import ./journey { Journey, Move }

test "each map's route reaches the moon, on its last move" {
  map = levels[each(0..levels.size)]
  var traveler = map.begin()
  for move in map.solution() {
    expect not map.moon.is_reached_by(traveler)
    traveler.make(move)
  }

  expect map.moon.is_reached_by(traveler)
}

test "she has to be right below the moon, and high enough" {
  traveler = levels[0].begin()
  here = traveler.place()
  expect Moon { place: here, height: 1 }.is_reached_by(traveler)
  expect not Moon { place: here, height: 2 }.is_reached_by(traveler)
  expect not Moon { place: here.neighbor(each(Direction.all)), height: 1 }.is_reached_by(traveler)
}

test "a stack that is taller than it need be reaches the moon too" {
  var traveler = levels[3].begin()
  for move in levels[3].solution() { traveler.make(move) }
  expect traveler.height() == 4

  height = each(1..=5)
  expect Moon { place: levels[3].moon.place, height }.is_reached_by(traveler) == (height <= 4)
}

test "the moon stays where it is when the paper is turned over" {
  var traveler = levels[6].begin()
  traveler.punch()
  traveler.go_through()
  expect not Moon { place: Place { x: 1, y: 1 }, height: 1 }.is_reached_by(traveler)
  expect Moon { place: Place { x: 10, y: 1 }, height: 1 }.is_reached_by(traveler)
}

// Tells apart all the states of a journey that has no holes.
fn state_name(traveler: Journey) -> Text {
  var name = "{traveler.cell} {traveler.surface}", layout = traveler.layout
  while layout.origin is some(origin) {
    name.add(" {origin.fold}")
    layout = origin.before
  }

  name
}

// Tries everything that she can do by walking, folding and unfolding.
fn is_solvable_without_punching(map: Level) -> Bool {
  moves = Direction.all.map(direction => Move.walk(direction))
    + List.filled_by(map.creases.size, crease => Move.fold(crease))
    + [Move.unfold]
  var pending: List<Journey> = [map.begin()], seen = Set<Text>()
  while pending.pop() is some(traveler) {
    if map.moon.is_reached_by(traveler) { return true }
    for move in moves {
      var next = traveler
      next.make(move) catch _ { continue }
      name = state_name(next)
      if seen.has(name) { continue }
      seen.add(name)
      pending.push(next)
    }
  }

  false
}

test "a map comes with a punch only if it needs one" {
  map = levels[each(0..levels.size)]
  expect is_solvable_without_punching(map) == (map.punches == 0)
}
