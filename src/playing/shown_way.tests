// Watching the way to the moon, which earns nothing.
import ../journey
import ../motion
import ./player { Player, along_way, screen_after, shown_line }

test "the way is shown a move at a time, and the screen says how to stop it" {
  var player = Player.new()
  _ = player.press("?")
  var seen: List<journey.Journey> = [player.state.traveler()]
  for _ in 0..200 {
    screen = player.wait(motion.frame_time)
    expect screen.contains("Press any key to take over") != screen.contains("She reaches up")
    seen.push(player.state.traveler())
  }

  seen.dedup()
  expect seen == along_way(0).map(state => copy state.traveler())
}

test "a key stops the way, and undo returns to the player's own attempt" {
  var player = Player.new()
  attempt = player.press("1w")
  _ = player.press("?x")
  expect player.wait(1s) == screen_after("")
  expect player.press("z") == attempt
}

test "y only stops a way that's being shown" { expect screen_after("?y") == screen_after("") }

test "undo goes back through a shown way a move at a time" {
  var player = Player.new()
  _ = player.press("?")
  _ = player.wait(10s)
  expect player.press("z") == screen_after("wwdd1dd")
  expect player.press("zzzzzzz") == screen_after("")
}

test "being shown the way reaches the moon, but doesn't earn it" {
  var player = Player.new()
  _ = player.press(each("?", "b?"))
  screen = player.wait(10s)
  expect screen.contains("She reaches up") and not screen.contains("●")
}

test "finishing a way that was shown earns nothing, until a restart" {
  var player = Player.new()
  _ = player.watch()
  shown = player.press("zs")
  expect shown.contains("She reaches up") and not shown.contains("●")
  expect shown.contains(shown_line)
  expect player.press("rwwdd1dds").contains("● ○")

  again = player.watch()
  expect again.contains("● ○") and again.contains("Press Enter for the next map.")
}

test "undoing a restart brings back a shown attempt as shown" {
  var player = Player.new()
  _ = player.watch()
  screen = player.press("rzzs")
  expect screen.contains("She reaches up") and not screen.contains("●")
}

test "an attempt is the player's own once every shown move is undone" {
  (before, after) = each(("", "zzzzzzzzwwdd1dds"), ("wwdd1dd", "zzzzzzzzzs"))
  var player = Player.new()
  _ = player.press(before)
  _ = player.watch()
  expect player.press(after).contains("● ○")
}

test "a way that was shown earns nothing when it's redone" {
  var player = Player.new()
  shown = player.watch()
  expect player.press(each("zy", "zzys", "z".repeat(9) + "y".repeat(9))) == shown
}
