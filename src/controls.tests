import ./atlas { maps }
import ./playing/player { Player, all_keys, arrow_keys_to_moon, each_player, is_quit, screen_after }
import ./scenes { score }

// The game after an event, and whether it has quit. The player is left as it was.
fn Player.outcome_of(self, event: tui.Event) -> (App, Bool) {
  var trial = Player.new(@size, @state)
  trial.session.send_event(event)
  _ = trial.render()
  (trial.state, trial.session.has_quit())
}

test "the whole game can be played from the keyboard" {
  var player = Player.new()
  for number, map in maps {
    expect player.press("").contains(map.title)
    screen = player.press(arrow_keys_to_moon(number))
    expect screen.contains("She reaches up")
    expect screen.contains("all 10 moons") == (number == 9)
    _ = player.press("\r")
  }
}

test "a map's way is written in the keys that win it" {
  number = each(0..maps.size)
  expect screen_after("n".repeat(number) + maps[number].way_keys).contains("She reaches up")
}

test "any keys can be typed at any size" (choices: List<u8>, width: u8, height: u8) {
  set_time_limit(480s)  // Every fold and turn draws all of its frames.
  keys = "wasd1234up zyrnb?\r\t"
  var player = Player.new((width, height))
  _ = player.press(choices.map(choice => "{Char(keys[choice % keys.size])}").join(""))
  expect player.state.traveler().layout.thickest() <= player.state.map().max_layers
}

test "Enter leaves a map only at its moon" { expect screen_after("w\r") == screen_after("w") }

test "the game can be played with Caps Lock on" {
  var player = Player.new()
  expect score(player.press("WWDD1DDS")) == "Moves 8 Best 8"
  expect score(player.press("ZZY")) == "Moves 7 Best 8"
  expect score(player.press("R")) == "Moves 0 Best 8"
  expect score(player.press("WWDD1U")) == "Moves 6 Best 8"
  expect player.press("NNNNNNNB").contains("7. Down the Well")
  expect score(player.press("DDSDDDDP S1AA")) == "Moves 13 Best 13"

  player.resize((79, 24))
  _ = player.press("Z")
  player.resize((80, 24))
  expect score(player.press("")) == "Moves 13 Best 13"
  player.resize((79, 24))
  _ = player.press("Q")
  expect player.session.has_quit()
}

test "a capital always does what its small letter does" {
  player = each_player(each((80, 24), (79, 24)))
  for at in 0..26 {
    (capital, small) = (Char('A' + u8(at)), Char('a' + u8(at)))
    for mods in [Mods.plain, :alt] {
      expect player.outcome_of(:key(:char(capital), mods))
        == player.outcome_of(:key(:char(small), mods))
    }
  }
}

fn check_takes_over(key: Str) {
  var player = Player.new()
  _ = player.press("?")
  expect player.wait(600ms).contains("Press any key to take over")
  expect player.press(key) == screen_after("ww") and player.wait(2s) == screen_after("ww")
}

test "Shift-Up, Shift-Tab, Ctrl-A and Alt-A stop a way being shown, and otherwise do nothing" {
  key = each("\x1b[1;2A", "\x1b[Z", "\x01", "\x1ba")
  check_takes_over(key)
  expect screen_after("ww" + key) == screen_after("ww")
}

test "a key that doesn't quit only stops a way being shown, whatever is held with it" {
  mods = each(Mods.all.filter(held => not held.has_super))
  var player = Player.new(), stopped = Player.new()
  _ = player.press("w?")
  _ = stopped.press("wr")
  for key in all_keys() {
    (state, has_quit) = player.outcome_of(:key(key, mods))
    expect has_quit == is_quit(key, mods)
    expect has_quit or state == stopped.state
  }
}

test "at other times, a key does nothing with Shift, Ctrl or Alt, but Ctrl-C quits" {
  mods = each(Mods.all.filter(held => held != :plain and not held.has_super))
  var player = Player.new()
  _ = player.press("wwz")
  for key in all_keys() {
    if (key, mods) is (:char('h'), :ctrl) { continue }  // That's Backspace.
    expect player.outcome_of(:key(key, mods)) == (player.state, is_quit(key, mods))
  }
}

test "Backspace undoes, and stops a way being shown, where it sends Ctrl-H" {
  var player = Player.new()
  expect score(player.press("ww\x08")) == "Moves 1"
  expect score(player.press("y")) == "Moves 2"
  expect score(player.press("\x7f")) == "Moves 1"
  check_takes_over("\x08")
}

fn event_for(typed: Str) -> tui.Event {
  var parser = tui.InputParser.new(typed.size)
  parser.push(typed)
  parser.next() else panic("that isn't a whole key")
}

test "both of Backspace's codes always act alike, alone or with Alt" {
  (player, alt) = (each_player(each((80, 24), (79, 24))), each("", "\x1b"))
  expect player.outcome_of(event_for(alt + "\x08")) == player.outcome_of(event_for(alt + "\x7f"))
}

test "a paste neither plays, nor quits, nor stops a way being shown" {
  paste = "\x1b[200~wwq\x1b[201~"
  var player = Player.new()
  expect player.press(paste) == screen_after("")

  _ = player.press("?" + paste)
  screen = player.wait(4s)
  expect score(screen) == "Moves 8" and screen.contains("That way was shown")
  expect not player.session.has_quit()
}
