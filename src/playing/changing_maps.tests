import ../art
import ../scenes { score }
import ./player { Player, screen_after }

test "leaving a map keeps the attempt, all that can be undone, and its moon" {
  keys = each("1w", "1wrw", "wwdd1dds")
  trip = each("nb", "bn", "nnnnnnnnnn", "nsdd1b")
  undos = "z".repeat(each(1, 2, 4))
  expect screen_after(keys + trip) == screen_after(keys)
  expect screen_after(keys + trip + undos) == screen_after(keys + undos)
}

test "undo and restart touch only the map being played" {
  expect screen_after("1wnz") == screen_after("n")
  expect screen_after("1wn{each("z", "r", "szz")}b") == screen_after("1w")
}

test "a refusal, a motion or a look at the other side is left behind with the map" {
  expect screen_after("{each("1w1", "w1", "1w\t")}nb") == screen_after("1w")
}

test "Enter goes from the last map to the first, even at a shown moon seen from the other side" {
  var player = Player.new()
  _ = player.press("b")
  _ = player.watch()
  shown = player.wait(2s)  // Her last move turns the paper over.
  expect player.press("\t\r") == screen_after("")

  expect player.press("b") == shown and shown.contains("10. The Far Side of the Moon")
  expect score(shown) == "Moves 14" and shown.contains("That way was shown")
  expect shown.contains(art.traveler[1]) and not shown.contains("This is the other side")
}
