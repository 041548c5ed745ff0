import ./progress
import ./playing/player {
  Player, after_keys, all_keys, along_route, arrow_keys_to_moon, each_player, is_quit, on_map,
  screen_after, screen_of,
}
import ./scenes { Marks, score }

test "the whole game can be played from the keyboard" {
  var player = Player.new()
  for number, map in levels {
    expect player.press("").contains(map.title)
    screen = player.press(arrow_keys_to_moon(number))
    expect screen.contains("She reaches up")
    expect screen.contains("all 10 moons") == (number == 9)
    _ = player.press("\r")
  }
}

test "each map's hint is shown in full" {
  number = each(0..levels.size)
  words = screen_after("n".repeat(number)).words().list().join(" ")
  expect words.contains("{levels[number].hint} arrows")
}

test "a refusal is explained until the next move" {
  expect screen_after("wwdwdd1").contains("would cover her")
  expect screen_after("nnn123").contains("Too thick! That fold would make 6 layers.")
  expect screen_after("dd").contains("She can't cross the water.")
  expect not screen_after("dda").contains("She can't cross")
}

test "undo takes back a move, and skips those that were refused" {
  expect screen_after("1dddzz") == screen_after("")
  expect screen_after("bpz") == screen_after("b")
  expect screen_after("z") == screen_after("")
}

test "she stays at the moon, and restarting remembers that she got there" {
  expect screen_after("wwdd1ddsaau").contains("She reaches up")
  again = screen_after("wwdd1ddsr")
  expect again.contains("● ○") and not again.contains("She reaches up")
}

test "a small terminal is asked to grow" {
  var player = Player.new(each((79, 24), (80, 23)))
  expect player.press("").contains("needs 80 by 24")
}

test "any keys can be typed at any size" (choices: List<u8>, width: u8, height: u8) {
  set_time_limit(120s)  // Every fold and turn draws all of its frames.
  keys = "wasd1234up zyrnb?\r\t"
  var player = Player.new((width, height))
  _ = player.press(choices.map(choice => "{Char(keys[choice % keys.size])}").join(""))
  expect player.state.traveler().layout.thickest() <= player.state.level().max_layers
}

test "a fold comes to rest by itself, or at once at the next key" {
  var player = Player.new()
  moving = player.press("1")
  still = player.wait(1s)
  expect still != moving and still == screen_after("1ad").replace("Moves 3", "Moves 1")
  expect player.session.next_timeout() is none
}

test "Tab shows the other side, and a move then only turns it back" {
  var player = Player.new()
  front = player.press("")
  _ = player.press("\t")
  back = player.wait(1s)
  expect back.contains("This is the other side")
  expect front.contains(art.traveler[1]) and not back.contains(art.traveler[1])

  _ = player.press(each("\t", "w", "1"))
  expect player.wait(1s) == front
}

test "Tab turns the paper back the way that it came" {
  var state = App.new()
  state.peek()
  expect state.frames == motion.turning_over(state.traveler(), :top)
  state.peek()
  expect state.frames == motion.turning_over(state.traveler(), :bottom)
}

test "being shown the way reaches the moon, but doesn't earn it" {
  var player = Player.new()
  _ = player.press(each("?", "b?"))
  screen = player.wait(10s)
  expect screen.contains("She reaches up") and not screen.contains("●")
}

test "a key stops the tour, and undo returns to the player's own attempt" {
  var player = Player.new()
  attempt = player.press("1w")
  _ = player.press("?x")
  expect player.wait(1s) == screen_after("")
  expect player.press("z") == attempt
}

test "undo goes back through the tour a move at a time" {
  var player = Player.new()
  _ = player.press("?")
  _ = player.wait(10s)
  expect player.press("z") == screen_after("wwdd1dd")
  expect player.press("zzzzzzz") == screen_after("")
}

test "undo takes her away from the moon, which stays earned" {
  screen = screen_after("wwdd1dds{each("z", "\x7f")}")
  expect screen.contains("● ○") and not screen.contains("She reaches up")
}

test "leaving a map keeps the attempt, all that can be undone, and its moon" {
  keys = each("1w", "1wrw", "wwdd1dds")
  trip = each("nb", "bn", "nnnnnnnnnn", "nsdd1b")
  undos = "z".repeat(each(1, 2, 4))
  expect screen_after(keys + trip) == screen_after(keys)
  expect screen_after(keys + trip + undos) == screen_after(keys + undos)
}

test "undo and restart touch only the map on the desk" {
  expect screen_after("1wnz") == screen_after("n")
  expect screen_after("1wn{each("z", "r", "szz")}b") == screen_after("1w")
}

test "a refusal, a motion or a look at the other side is left behind with the map" {
  expect screen_after("{each("1w1", "w1", "1w\t")}nb") == screen_after("1w")
}

test "Enter leaves a map only at its moon" { expect screen_after("w\r") == screen_after("w") }

test "each refusal says what's in the way" {
  (keys, words) = each(
    ("aa", "The paper ends there."),
    ("bss32d4s", "That's 3 layers up, and she can climb only 2."),
    ("wwa", "She can't cross the forest."),
    ("bddd", "She can't cross the mountain."),
    ("nnnnns", "She can't cross the wall."),
    ("2", "This map has no such crease."),
    ("9", "This map has no such crease."),
    ("11", "That crease is already folded."),
    ("u", "The paper is already flat."),
    ("p", "She has no punch to use."),
    ("bpp", "There's already a hole right through."),
    (" ", "There's no hole here."),
    ("bsspdddddddd12a ", "There's whole paper under this hole."),
  )

  expect screen_after(keys).contains(words)
}

test "all of each map fits on the screen, flat or folded, and Tab shows its other surface" {
  number = each(0..levels.size)
  route = levels[number].solution()
  is_peeking = each(false, true)
  var state = on_map(number)
  for move in route[..each(0, route.size - 1)] { state.play(move) }
  state = after_keys(state, if is_peeking { "\t" } else { "" })

  marks = Marks.of(screen_of(state))
  hers = state.traveler().surface
  paper = board.paper_picture(state.traveler(), if is_peeking { hers.other() } else { hers })
  moon = levels[number].moon.place
  (left, top) = (26 - paper.columns / 2, 10 - paper.rows / 2)
  for row in 0..paper.rows {
    for column in 0..paper.columns {
      if (column / 4, row) == (moon.x, 2 * moon.y) { continue }  // The moon's mark is in front.
      (mark, glyph) = (marks.at(left + column, top + row), paper.get(column, row))
      expect mark.char == (glyph?.char else ' ')
      expect mark.style.background == (glyph?.paper else art.night).color()
    }
  }
}

test "she isn't told to stand farther from a crease when she is as far as the paper goes" {
  screen = screen_after("nnna2")
  expect screen.contains("That fold would cover her") and not screen.contains("farther")
}

// A refusal's first sentence says what's in the way, and any other is advice.
test "the only advice in a refusal is a key, and that key works" {
  for state in along_route(each(0..levels.size)) {
    for key in "wasd1234up ".chars {
      var trial = copy state
      press(edit trial, :char(key))
      reason = trial.refusal else continue
      words = explain(reason)
      (_, some(advice)) = words.cut_text(". ") else continue
      expect advice.starts_with("Press ")

      name = advice.words().list()[1]
      press(edit trial, :char(if name == "Space" { ' ' } else { Char(name[0]) }))
      expect trial.refusal is none and trial.traveler() != state.traveler()
    }
  }
}

test "Tab says that it shows the other side, at the moon too" {
  screen = screen_after("wwdd1dds\t")
  expect screen.contains("This is the other side") and screen.contains("Press Enter")
}

test "she is out of sight exactly when the screen says that this is the other side" {
  keys = each("", "\t", "\t\t", "\tw", "\tz", "\ty", "z\ty", "\tr", "\t?", "\tn")
  for state in along_route(each(0..levels.size)) {
    screen = screen_of(after_keys(state, keys)).text()
    expect screen.contains(art.traveler[1]) != screen.contains("This is the other side")
  }
}

test "she keeps her head when she folds from below the moon" {
  screen = screen_after("bbssssddddd1")
  expect screen.contains(art.traveler[0]) and not screen.contains("☾")
}

test "the title and the row of moons follow the maps, in whatever order they're won" {
  var player = Player.new()
  for number in reverse 0..levels.size {
    _ = player.press("b{arrow_keys_to_moon(number)}")
    screen = player.render()
    expect screen.text().contains(" {number + 1}. {levels[number].title}")
    expect screen.text().contains("all 10 moons") == (number == 0)

    marks = Marks.of(screen)
    for other in 0..levels.size {
      mark = marks.at(57 + 2 * other, 0)
      expect mark.char == if other >= number { '●' } else { '○' }
      expect mark.style.underline == (other == number)
    }
  }
}

test "the screen has the whole panel, for her journey as it is now" {
  for state in along_route(each(0..levels.size)) {
    var strip = blank((panel.columns, 18))
    panel.draw(edit strip, state.traveler(), state.level().moon, :true_color)
    (expected, marks) = (Marks.of(strip), Marks.of(screen_of(state)))
    for row in 0..strip.rows {
      for column in 0..strip.columns {
        expect marks.at(53 + column, 1 + row) == expected.at(column, row)
      }
    }
  }
}

test "the moon's mark stays where it is while the paper turns" {
  var state = on_map(each(0..levels.size))
  (sheet, moon) = (state.traveler().sheet, state.level().moon.place)
  (column, row) = (27 - 2 * sheet.width + 4 * moon.x, 10 - sheet.height + 2 * moon.y)
  state.peek()
  for _ in 0..=state.frames.size {
    expect Marks.of(screen_of(state)).at(column, row).char == '☾'
    state.next_frame()
  }
}

test "the tour makes one move at a time, and says how to stop it" {
  var player = Player.new()
  _ = player.press("?")
  var seen: List<journey.Journey> = [player.state.traveler()]
  for _ in 0..200 {
    screen = player.wait(motion.frame_time)
    expect screen.contains("Press any key to take over") != screen.contains("She reaches up")
    seen.push(player.state.traveler())
  }

  seen.dedup()
  expect seen == along_route(0).map(state => copy state.traveler())
}

test "a motion's frames are shown in order" {
  var player = Player.new()
  _ = player.press(each("1", "\t"))
  for frame in copy player.state.frames {
    expect player.state.frames.first() == frame
    _ = player.wait(motion.frame_time)
  }

  expect player.state.frames.is_empty()
}

test "undo and restart clear away a refusal, a motion or a look at the other side" {
  expect screen_after(each("u", "1", "\t") + each("z", "r")) == screen_after("")
}

test "a refusal doesn't come back after a look at the other side" {
  expect not screen_after("u\t\t").contains("already flat")
}

test "a hole that pierces no wall is no shortcut on map 6 or map 8" {
  keys = each("nnnnndd1du2p ss", "nnnnnddp 1au2ss", "nnnnnnndddp 23dssauu3aa")
  expect not screen_after(keys).contains("She reaches up")
}

const shown_line = "That way was shown. Press r to earn this moon, or Enter for the next map."

test "finishing a way that was shown earns nothing, until a restart" {
  var player = Player.new()
  _ = player.watch()
  shown = player.press("zs")
  expect shown.contains("She reaches up") and not shown.contains("●")
  expect shown.contains(shown_line)
  expect player.press("rwwdd1dds").contains("● ○")

  again = player.watch()
  expect again.contains("● ○") and again.contains("Press Enter for the next map.")
}

test "undoing a restart brings back a shown attempt as shown" {
  var player = Player.new()
  _ = player.watch()
  screen = player.press("rzzs")
  expect screen.contains("She reaches up") and not screen.contains("●")
}

test "an attempt is the player's own once every shown move is undone" {
  (before, after) = each(("", "zzzzzzzzwwdd1dds"), ("wwdd1dd", "zzzzzzzzzs"))
  var player = Player.new()
  _ = player.press(before)
  _ = player.watch()
  expect player.press(after).contains("● ○")
}

test "keys do nothing while the window is too small" {
  var player = Player.new()
  before = player.press("ww")
  player.resize((79, 24))
  _ = player.press("ddn?")
  player.resize((80, 24))
  expect player.press("") == before
  expect player.press("dd1dds").contains("● ○")
}

test "a way that's being shown waits while the window is too small" {
  var player = Player.new()
  _ = player.press("?")
  before = player.wait(each(0s, 600ms, 1400ms))  // The last is in the middle of the fold.
  player.resize((80, 23))
  _ = player.wait(5s)
  player.resize((80, 24))
  expect player.press("") == before
  expect player.wait(3s).contains(shown_line)
}

test "while the map can't be shown, neither a key nor time changes anything, and q quits" {
  var player = each_player(each((79, 24), (80, 23), (200, 23), (79, 60), (1, 1), (0, 0)))
  before = copy player.state
  player.session.advance(each(0s, 1s))  // A timer may fall due just as the window shrinks.
  for key in all_keys().filter(key => not is_quit(key, :plain)) {
    player.session.send_event(:key(key, :plain))
    _ = player.render()
    expect player.state == before and not player.session.has_quit()
    player.session.advance(1s)
  }

  _ = player.press("q")
  expect player.session.has_quit()
}

test "keys act as soon as the window is large enough" {
  var player = Player.new((79, 23))
  _ = player.press("")
  player.resize(each((80, 24), (200, 60)))
  expect player.press("wwdd1dds").contains("● ○")
}

// The panel's drawings are made of half blocks, and all else that's on the night is writing.
fn check_writing(screen: Frame, palette: ColorSupport) {
  night = Marks.on_terminal(blank((1, 1)), palette).at(0, 0).style.background
  words = Marks.on_terminal(screen, palette)
    .inked()
    .filter(mark => mark.style.background == night and not mark.char is '▀' | '▄')
  expect not words.is_empty()
  for mark in words {
    expect mark.style.color != night and not is_dark_blue(mark.style.color)
  }
}

fn is_dark_blue(color: tui.Color) -> Bool {
  match color {
    // These are the blues that have little or no red and green.
    :blue | :numbered(4 | 12 | 17..=21 | 24..=27 | 54..=57 | 60..=63) => true
    :rgb(red, green, blue) => max(red, green) < min(blue, 128)
    else => false
  }
}

test "in any palette, no words are dark blue on black" {
  palette = each(ColorSupport.ansi16, :ansi256, :true_color)
  state = after_keys(App.new(), each("", "u", "\t", "?", "nnn12", "bp", "wwdd1dds"))
  check_writing(screen_of(state, palette, each((80, 24), (79, 24))), palette)
}

test "no bracket hangs by her head at the moon, and Tab shows the whole mark" {
  var player = Player.new()
  won = player.press("wwdd1dds")
  desk = won.lines()[1..19].flat_map(line => copy line.char_list().first_items(52))
  expect not desk.has('(') and not desk.has(')')

  _ = player.press("\t")
  expect player.wait(1s).contains("(☾2)")
}

test "each kind of move counts one, and a refusal or a look counts nothing" {
  (keys, moves) = each(
    ("", 0),
    ("w", 1),
    ("1", 1),
    ("1u", 2),
    ("bp", 1),
    ("bp ", 2),
    ("wup 2", 1),
    ("w\t\t", 1),
    ("w\tw", 1),
    ("wwr", 0),
    ("wwrwzz", 2),
    ("wwdd1nsdd1b", 5),
  )

  expect score(screen_after(keys)) == "Moves {moves}"
}

test "the best is the fewest moves that have earned the moon" {
  var player = Player.new()
  expect score(player.watch()) == "Moves 8"
  expect score(player.press("radwwdd1dds")) == "Moves 10 Best 10"
  expect score(player.watch()) == "Moves 8 Best 10"
  expect score(player.press("rwwdd1ddsaa")) == "Moves 8 Best 8"
  expect score(player.press("radadwwdd1dds")) == "Moves 12 Best 8"
  expect score(player.press("n")) == "Moves 0"
}

test "the score's row of the desk is free on every map" {
  for state in along_route(each(0..levels.size)) {
    var desk = Frame.new((52, 18))
    board.draw(edit desk, state.traveler(), state.surface_shown(), state.level().moon, :true_color)
    expect desk.runs()[score_row - 1].is_empty()
  }
}

test "a failed save is shown, even in a window that's too small" {
  has_save_failed = each(false, true)
  var player = Player { ..Player.new(each((80, 24), (79, 24))), has_save_failed }
  expect player.press("").contains("Not saved") == has_save_failed
}

test "five digits of each score fit beside the warning, and cover nothing" {
  var saved = App.new().saved()
  saved.maps[0].best = 88_888
  saved.maps[0].causes = List.filled_by(10_000, at => {
    progress.Cause.move(:walk(if at % 2 == 0 { :west } else { :east }), :player)
  })

  var player = Player { ..Player.new(state: App.restore(saved)), has_save_failed: true }
  words = "Moves 10000  Best 88888".pad_end(39) + "Not saved"
  expect player.press("") == screen_after("wwdd1ddsr").replace("Moves 0  Best 8", words)
}

const nothing_to_redo = "There's nothing to redo."

test "redo goes on through all that was undone, and then says that there's no more" {
  var player = Player.new()
  swinging = player.press("wwdd1")
  still = player.wait(1s)
  expect score(player.press("zzz")) == "Moves 2" and score(player.press("y")) == "Moves 3"
  expect player.press("yy") == swinging and player.wait(1s) == still

  screen = player.press("y")
  expect score(screen) == "Moves 5" and screen.lines()[19].trim() == nothing_to_redo
  expect screen.lines()[23].trim()
    == "z undo  y redo  r restart  n next map  b previous map  ? show the way  q quit"
}

test "redo outlasts a refusal, and acts at once from the other side" {
  expect screen_after("wwddzzzu").contains("already flat")
  expect screen_after("wwddzzzu\ty") == screen_after("ww")
  expect screen_after("\ty") == screen_after("y")
}

test "a new move or restart forgets what could be redone, even if it's the one that was undone" {
  (keys, moves) = each(("wwddzzzu\tyd", 3), ("wwdrwzzzyyyzr", 0), ("wrwzzr", 0), ("wwz?x", 0))
  screen = screen_after(keys + "y")
  expect score(screen) == "Moves {moves}" and screen.contains(nothing_to_redo)
}

test "a move's key forgets nothing if it only turns the paper back, or she is at the moon" {
  expect screen_after("wwz\tay") == screen_after("ww")
  expect screen_after("wwdd1ddsrzay") == screen_after("wwdd1ddsr")
}

test "redo goes through a restart, and undo takes either back again" {
  var player = Player.new()
  expect score(player.press("wwdrwzzz")) == "Moves 2"
  for moves in [3, 0, 1] { expect score(player.press("y")) == "Moves {moves}" }
  for moves in [0, 3, 2] { expect score(player.press("z")) == "Moves {moves}" }
}

test "a redone punch makes its hole again" {
  var player = Player.new()
  _ = player.press("nnnnnnddsddddp s1")
  before = player.wait(1s)
  undone = player.press("zzzz")
  expect score(undone) == "Moves 7" and undone.contains("Punches 1")
  expect not player.state.traveler().holes.has(true)

  redone = player.press("y")
  expect score(redone) == "Moves 8" and redone.contains("Punches 0")
  expect player.state.traveler().holes.has(true)

  _ = player.press("yyy")
  expect player.wait(1s) == before and score(player.press("aa")) == "Moves 13 Best 13"
}

test "each move of each map's route is redone with the motion that it first had" {
  number = each(0..levels.size)
  var state = on_map(number)
  for move in levels[number].solution() {
    state.play(move)
    first = copy state
    state.undo()
    state.redo()
    expect state == first
  }
}

test "a way that was shown earns nothing when it's redone" {
  var player = Player.new()
  shown = player.watch()
  expect player.press(each("zy", "zzys", "z".repeat(9) + "y".repeat(9))) == shown
}

test "y only stops a way that's being shown" { expect screen_after("?y") == screen_after("") }

// Map 6 with its left edge folded in, as a terminal with these colors shows it.
fn folded_walls(palette: ColorSupport) -> Marks {
  Marks.on_terminal(screen_of(after_keys(App.new(), "nnnnnaa1"), palette), palette)
}

test "with 16 colors, a count on blue is bright white" {
  counts = folded_walls(:ansi16)
    .inked()
    .filter(mark => mark.char == '2' and mark.style.background is :blue | :numbered(12))
  expect not counts.is_empty()
  for mark in counts { expect mark.style.color == :numbered(15) }
}

test "with 16 colors, her dot isn't lost among the walls" {
  marks = folded_walls(:ansi16)
  front = List.filled_by(12 * 8, cell => marks.dot(54 + cell % 12, 30 + cell / 12))
  expect front.count(dot => dot == marks.dot(54 + 8, 30 + 1)) == 1
}

test "with 16 colors, the back's forest, open ground, water and mountain all differ" {
  marks = folded_walls(:ansi16)
  dots = [0, 2, 6, 11].map(x => marks.dot(67 + x, 30))
  for dot in dots { expect dots.count(other => other == dot) == 1 }
}

test "with 256 colors, the trees are green on the front and on the flap" {
  crown = folded_walls(:ansi256).at(3 + 4 * each(10, 4), 2)
  expect crown.char == '▟' and scenes.is_green(crown.style.color)
}

test "the game can be played with Caps Lock on" {
  var player = Player.new()
  expect score(player.press("WWDD1DDS")) == "Moves 8 Best 8"
  expect score(player.press("ZZY")) == "Moves 7 Best 8"
  expect score(player.press("R")) == "Moves 0 Best 8"
  expect score(player.press("WWDD1U")) == "Moves 6 Best 8"
  expect player.press("NNNNNNNB").contains("7. Down the Well")
  expect score(player.press("DDSDDDDP S1AA")) == "Moves 13 Best 13"

  player.resize((79, 24))
  _ = player.press("Z")
  player.resize((80, 24))
  expect score(player.press("")) == "Moves 13 Best 13"
  player.resize((79, 24))
  _ = player.press("Q")
  expect player.session.has_quit()
}

test "Shift-Up, Shift-Tab, Ctrl-A and Alt-A stop a way being shown, and otherwise do nothing" {
  key = each("\x1b[1;2A", "\x1b[Z", "\x01", "\x1ba")
  check_takes_over(key)
  expect screen_after("ww" + key) == screen_after("ww")
}

fn check_takes_over(key: Str) {
  var player = Player.new()
  _ = player.press("?")
  expect player.wait(600ms).contains("Press any key to take over")
  expect player.press(key) == screen_after("ww") and player.wait(2s) == screen_after("ww")
}

// The game after an event, and whether it has quit. The player is left as it was.
fn Player.outcome_of(self, event: tui.Event) -> (App, Bool) {
  var trial = Player.new(@size, @state)
  trial.session.send_event(event)
  _ = trial.render()
  (trial.state, trial.session.has_quit())
}

test "a capital always does what its small letter does" {
  player = each_player(each((80, 24), (79, 24)))
  for at in 0..26 {
    (capital, small) = (Char('A' + u8(at)), Char('a' + u8(at)))
    for mods in [Mods.plain, :alt] {
      expect player.outcome_of(:key(:char(capital), mods))
        == player.outcome_of(:key(:char(small), mods))
    }
  }
}

test "a key that doesn't quit only stops a way being shown, whatever is held with it" {
  mods = each(Mods.all.filter(held => not held.has_super))
  var player = Player.new(), stopped = Player.new()
  _ = player.press("w?")
  _ = stopped.press("wr")
  for key in all_keys() {
    (state, has_quit) = player.outcome_of(:key(key, mods))
    expect has_quit == is_quit(key, mods)
    expect has_quit or state == stopped.state
  }
}

test "at other times, a key does nothing with Shift, Ctrl or Alt, but Ctrl-C quits" {
  mods = each(Mods.all.filter(held => held != :plain and not held.has_super))
  var player = Player.new()
  _ = player.press("wwz")
  for key in all_keys() {
    if (key, mods) is (:char('h'), :ctrl) { continue }  // That's Backspace.
    expect player.outcome_of(:key(key, mods)) == (player.state, is_quit(key, mods))
  }
}

test "Backspace undoes, and stops a way being shown, where it sends Ctrl-H" {
  var player = Player.new()
  expect score(player.press("ww\x08")) == "Moves 1"
  expect score(player.press("y")) == "Moves 2"
  expect score(player.press("\x7f")) == "Moves 1"
  check_takes_over("\x08")
}

fn event_for(typed: Str) -> tui.Event {
  var parser = tui.InputParser.new(typed.size)
  parser.push(typed)
  parser.next() else panic("that isn't a whole key")
}

test "both of Backspace's codes always act alike, alone or with Alt" {
  (player, alt) = (each_player(each((80, 24), (79, 24))), each("", "\x1b"))
  expect player.outcome_of(event_for(alt + "\x08")) == player.outcome_of(event_for(alt + "\x7f"))
}
