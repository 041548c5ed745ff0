// Looking at the other side of the paper.
import ../app { App }
import ../art
import ../atlas { maps }
import ../motion
import ./player { Player, after_keys, along_way, screen_after, screen_of }

test "Tab shows the other side, and a move then only turns it back" {
  var player = Player.new()
  front = player.press("")
  _ = player.press("\t")
  back = player.wait(1s)
  expect back.contains("This is the other side")
  expect front.contains(art.traveler[1]) and not back.contains(art.traveler[1])

  _ = player.press(each("\t", "w", "1"))
  expect player.wait(1s) == front
}

test "Tab turns the paper back the way that it came" {
  var state = App.new()
  state.peek()
  expect state.frames == motion.turning_over(state.traveler(), :top)
  state.peek()
  expect state.frames == motion.turning_over(state.traveler(), :bottom)
}

test "Tab says that it shows the other side, at the moon too" {
  screen = screen_after("wwdd1dds\t")
  expect screen.contains("This is the other side") and screen.contains("Press Enter")
}

test "she is out of sight exactly when the screen says that this is the other side" {
  keys = each("", "\t", "\t\t", "\tw", "\tz", "\ty", "z\ty", "\tr", "\t?", "\tn")
  for state in along_way(each(0..maps.size)) {
    screen = screen_of(after_keys(state, keys)).text()
    expect screen.contains(art.traveler[1]) != screen.contains("This is the other side")
  }
}

test "a refusal doesn't come back after a look at the other side" {
  expect not screen_after("u\t\t").contains("already flat")
}
