// The count of moves, the moons and the bests.
import ../scenes { score }
import ./player { Player, screen_after }

test "each kind of move counts one, and a refusal or a look counts nothing" {
  (keys, moves) = each(
    ("", 0),
    ("w", 1),
    ("1", 1),
    ("1u", 2),
    ("bp", 1),
    ("bp ", 2),
    ("wup 2", 1),
    ("w\t\t", 1),
    ("w\tw", 1),
    ("wwr", 0),
    ("wwrwzz", 2),
    ("wwdd1nsdd1b", 5),
  )

  expect score(screen_after(keys)) == "Moves {moves}"
}

test "the best is the fewest moves that have earned the moon" {
  var player = Player.new()
  expect score(player.watch()) == "Moves 8"
  expect score(player.press("radwwdd1dds")) == "Moves 10 Best 10"
  expect score(player.watch()) == "Moves 8 Best 10"
  expect score(player.press("rwwdd1ddsaa")) == "Moves 8 Best 8"
  expect score(player.press("radadwwdd1dds")) == "Moves 12 Best 8"
  expect score(player.press("n")) == "Moves 0"
}

test "she stays at the moon, and restarting remembers that she got there" {
  expect screen_after("wwdd1ddsaau").contains("She reaches up")
  again = screen_after("wwdd1ddsr")
  expect again.contains("● ○") and not again.contains("She reaches up")
}

test "a hole that pierces no wall is no shortcut on map 6 or map 8" {
  keys = each("nnnnndd1du2p ss", "nnnnnddp 1au2ss", "nnnnnnndddp 23dssauu3aa")
  expect not screen_after(keys).contains("She reaches up")
}
