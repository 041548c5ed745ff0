// The tests in src/playing/ run the whole view too, a subject to a file.
import ./playing/player { Player, screen_after }

test "a fold comes to rest by itself, or at once at the next key" {
  var player = Player.new()
  moving = player.press("1")
  still = player.wait(1s)
  expect still != moving and still == screen_after("1ad").replace("Moves 3", "Moves 1")
  expect player.session.next_timeout() is none
}

test "a motion's frames are shown in order" {
  var player = Player.new()
  _ = player.press(each("1", "\t"))
  for frame in copy player.state.frames {
    expect player.state.frames.first() == frame
    _ = player.wait(motion.frame_time)
  }

  expect player.state.frames.is_empty()
}
