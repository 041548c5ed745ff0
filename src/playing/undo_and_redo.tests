import ../atlas { maps }
import ../scenes { score }
import ./player { Player, on_map, screen_after }

const nothing_to_redo = "There's nothing to redo."

test "undo takes back a move, and skips those that were refused" {
  expect screen_after("1dddzz") == screen_after("")
  expect screen_after("bpz") == screen_after("b")
  expect screen_after("z") == screen_after("")
}

test "undo takes her away from the moon, which stays earned" {
  screen = screen_after("wwdd1dds{each("z", "\x7f")}")
  expect screen.contains("● ○") and not screen.contains("She reaches up")
}

test "undo and restart clear away a refusal, a motion or a look at the other side" {
  expect screen_after(each("u", "1", "\t") + each("z", "r")) == screen_after("")
}

test "redo goes on through all that was undone, and then says that there's no more" {
  var player = Player.new()
  swinging = player.press("wwdd1")
  still = player.wait(1s)
  expect score(player.press("zzz")) == "Moves 2" and score(player.press("y")) == "Moves 3"
  expect player.press("yy") == swinging and player.wait(1s) == still

  screen = player.press("y")
  expect score(screen) == "Moves 5" and screen.lines()[19].trim() == nothing_to_redo
  expect screen.lines()[23].trim()
    == "z undo  y redo  r restart  n next map  b previous map  ? show the way  q quit"
}

test "redo outlasts a refusal, and acts at once from the other side" {
  expect screen_after("wwddzzzu").contains("already flat")
  expect screen_after("wwddzzzu\ty") == screen_after("ww")
  expect screen_after("\ty") == screen_after("y")
}

test "a new move or restart forgets what could be redone, even if it's the one that was undone" {
  (keys, moves) = each(("wwddzzzu\tyd", 3), ("wwdrwzzzyyyzr", 0), ("wrwzzr", 0), ("wwz?x", 0))
  screen = screen_after(keys + "y")
  expect score(screen) == "Moves {moves}" and screen.contains(nothing_to_redo)
}

test "a move's key forgets nothing if it only turns the paper back, or she is at the moon" {
  expect screen_after("wwz\tay") == screen_after("ww")
  expect screen_after("wwdd1ddsrzay") == screen_after("wwdd1ddsr")
}

test "redo goes through a restart, and undo takes either back again" {
  var player = Player.new()
  expect score(player.press("wwdrwzzz")) == "Moves 2"
  for moves in [3, 0, 1] { expect score(player.press("y")) == "Moves {moves}" }
  for moves in [0, 3, 2] { expect score(player.press("z")) == "Moves {moves}" }
}

test "a redone punch makes its hole again" {
  var player = Player.new()
  _ = player.press("nnnnnnddsddddp s1")
  before = player.wait(1s)
  undone = player.press("zzzz")
  expect score(undone) == "Moves 7" and undone.contains("Punches 1")
  expect not player.state.traveler().holes.has(true)

  redone = player.press("y")
  expect score(redone) == "Moves 8" and redone.contains("Punches 0")
  expect player.state.traveler().holes.has(true)

  _ = player.press("yyy")
  expect player.wait(1s) == before and score(player.press("aa")) == "Moves 13 Best 13"
}

test "each move of each map's way is redone with the motion that it first had" {
  number = each(0..maps.size)
  var state = on_map(number)
  for move in maps[number].way() {
    state.play(move)
    first = copy state
    state.undo()
    state.redo()
    expect state == first
  }
}
