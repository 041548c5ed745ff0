// The game waits while the window is smaller than 80 by 24.
import ./player { Player, all_keys, each_player, is_quit, shown_line }

test "a small terminal is asked to grow" {
  var player = Player.new(each((79, 24), (80, 23)))
  expect player.press("").contains("needs 80 by 24")
}

test "keys do nothing while the window is too small" {
  var player = Player.new()
  before = player.press("ww")
  player.resize((79, 24))
  _ = player.press("ddn?")
  player.resize((80, 24))
  expect player.press("") == before
  expect player.press("dd1dds").contains("● ○")
}

test "a way that's being shown waits while the window is too small" {
  var player = Player.new()
  _ = player.press("?")
  before = player.wait(each(0s, 600ms, 1400ms))  // The last is in the middle of the fold.
  player.resize((80, 23))
  _ = player.wait(5s)
  player.resize((80, 24))
  expect player.press("") == before
  expect player.wait(3s).contains(shown_line)
}

test "while the map can't be shown, neither a key nor time changes anything, and q quits" {
  var player = each_player(each((79, 24), (80, 23), (200, 23), (79, 60), (1, 1), (0, 0)))
  before = copy player.state
  player.session.advance(each(0s, 1s))  // A timer may fall due just as the window shrinks.
  for key in all_keys().filter(key => not is_quit(key, :plain)) {
    player.session.send_event(:key(key, :plain))
    _ = player.render()
    expect player.state == before and not player.session.has_quit()
    player.session.advance(1s)
  }

  _ = player.press("q")
  expect player.session.has_quit()
}

test "keys act as soon as the window is large enough" {
  var player = Player.new((79, 23))
  _ = player.press("")
  player.resize(each((80, 24), (200, 60)))
  expect player.press("wwdd1dds").contains("● ○")
}
