import ./progress
import ./playing/player {
  Player, after_keys, all_keys, along_route, arrow_keys_to_moon, each_player, is_quit, on_map,
  screen_after, screen_of, shown_line,
}
import ./scenes { Marks, score }

test "each map's hint is shown in full" {
  number = each(0..levels.size)
  words = screen_after("n".repeat(number)).words().list().join(" ")
  expect words.contains("{levels[number].hint} arrows")
}

test "a refusal is explained until the next move" {
  expect screen_after("wwdwdd1").contains("would cover her")
  expect screen_after("nnn123").contains("Too thick! That fold would make 6 layers.")
  expect screen_after("dd").contains("She can't cross the water.")
  expect not screen_after("dda").contains("She can't cross")
}

test "undo takes back a move, and skips those that were refused" {
  expect screen_after("1dddzz") == screen_after("")
  expect screen_after("bpz") == screen_after("b")
  expect screen_after("z") == screen_after("")
}

test "she stays at the moon, and restarting remembers that she got there" {
  expect screen_after("wwdd1ddsaau").contains("She reaches up")
  again = screen_after("wwdd1ddsr")
  expect again.contains("● ○") and not again.contains("She reaches up")
}

test "a fold comes to rest by itself, or at once at the next key" {
  var player = Player.new()
  moving = player.press("1")
  still = player.wait(1s)
  expect still != moving and still == screen_after("1ad").replace("Moves 3", "Moves 1")
  expect player.session.next_timeout() is none
}

test "Tab shows the other side, and a move then only turns it back" {
  var player = Player.new()
  front = player.press("")
  _ = player.press("\t")
  back = player.wait(1s)
  expect back.contains("This is the other side")
  expect front.contains(art.traveler[1]) and not back.contains(art.traveler[1])

  _ = player.press(each("\t", "w", "1"))
  expect player.wait(1s) == front
}

test "Tab turns the paper back the way that it came" {
  var state = App.new()
  state.peek()
  expect state.frames == motion.turning_over(state.traveler(), :top)
  state.peek()
  expect state.frames == motion.turning_over(state.traveler(), :bottom)
}

test "being shown the way reaches the moon, but doesn't earn it" {
  var player = Player.new()
  _ = player.press(each("?", "b?"))
  screen = player.wait(10s)
  expect screen.contains("She reaches up") and not screen.contains("●")
}

test "a key stops the tour, and undo returns to the player's own attempt" {
  var player = Player.new()
  attempt = player.press("1w")
  _ = player.press("?x")
  expect player.wait(1s) == screen_after("")
  expect player.press("z") == attempt
}

test "undo goes back through the tour a move at a time" {
  var player = Player.new()
  _ = player.press("?")
  _ = player.wait(10s)
  expect player.press("z") == screen_after("wwdd1dd")
  expect player.press("zzzzzzz") == screen_after("")
}

test "undo takes her away from the moon, which stays earned" {
  screen = screen_after("wwdd1dds{each("z", "\x7f")}")
  expect screen.contains("● ○") and not screen.contains("She reaches up")
}

test "leaving a map keeps the attempt, all that can be undone, and its moon" {
  keys = each("1w", "1wrw", "wwdd1dds")
  trip = each("nb", "bn", "nnnnnnnnnn", "nsdd1b")
  undos = "z".repeat(each(1, 2, 4))
  expect screen_after(keys + trip) == screen_after(keys)
  expect screen_after(keys + trip + undos) == screen_after(keys + undos)
}

test "undo and restart touch only the map on the desk" {
  expect screen_after("1wnz") == screen_after("n")
  expect screen_after("1wn{each("z", "r", "szz")}b") == screen_after("1w")
}

test "a refusal, a motion or a look at the other side is left behind with the map" {
  expect screen_after("{each("1w1", "w1", "1w\t")}nb") == screen_after("1w")
}

test "each refusal says what's in the way" {
  (keys, words) = each(
    ("aa", "The paper ends there."),
    ("bss32d4s", "That's 3 layers up, and she can climb only 2."),
    ("wwa", "She can't cross the forest."),
    ("bddd", "She can't cross the mountain."),
    ("nnnnns", "She can't cross the wall."),
    ("2", "This map has no such crease."),
    ("9", "This map has no such crease."),
    ("11", "That crease is already folded."),
    ("u", "The paper is already flat."),
    ("p", "She has no punch to use."),
    ("bpp", "There's already a hole right through."),
    (" ", "There's no hole here."),
    ("bsspdddddddd12a ", "There's whole paper under this hole."),
  )

  expect screen_after(keys).contains(words)
}

test "all of each map fits on the screen, flat or folded, and Tab shows its other surface" {
  number = each(0..levels.size)
  route = levels[number].solution()
  is_peeking = each(false, true)
  var state = on_map(number)
  for move in route[..each(0, route.size - 1)] { state.play(move) }
  state = after_keys(state, if is_peeking { "\t" } else { "" })

  marks = Marks.of(screen_of(state))
  hers = state.traveler().surface
  paper = board.paper_picture(state.traveler(), if is_peeking { hers.other() } else { hers })
  moon = levels[number].moon.place
  (left, top) = (26 - paper.columns / 2, 10 - paper.rows / 2)
  for row in 0..paper.rows {
    for column in 0..paper.columns {
      if (column / 4, row) == (moon.x, 2 * moon.y) { continue }  // The moon's mark is in front.
      (mark, glyph) = (marks.at(left + column, top + row), paper.get(column, row))
      expect mark.char == (glyph?.char else ' ')
      expect mark.style.background == (glyph?.paper else art.night).color()
    }
  }
}

test "she isn't told to stand farther from a crease when she is as far as the paper goes" {
  screen = screen_after("nnna2")
  expect screen.contains("That fold would cover her") and not screen.contains("farther")
}

// A refusal's first sentence says what's in the way, and any other is advice.
test "the only advice in a refusal is a key, and that key works" {
  for state in along_route(each(0..levels.size)) {
    for key in "wasd1234up ".chars {
      var trial = copy state
      press(edit trial, :char(key))
      reason = trial.refusal else continue
      words = explain(reason)
      (_, some(advice)) = words.cut_text(". ") else continue
      expect advice.starts_with("Press ")

      name = advice.words().list()[1]
      press(edit trial, :char(if name == "Space" { ' ' } else { Char(name[0]) }))
      expect trial.refusal is none and trial.traveler() != state.traveler()
    }
  }
}

test "Tab says that it shows the other side, at the moon too" {
  screen = screen_after("wwdd1dds\t")
  expect screen.contains("This is the other side") and screen.contains("Press Enter")
}

test "she is out of sight exactly when the screen says that this is the other side" {
  keys = each("", "\t", "\t\t", "\tw", "\tz", "\ty", "z\ty", "\tr", "\t?", "\tn")
  for state in along_route(each(0..levels.size)) {
    screen = screen_of(after_keys(state, keys)).text()
    expect screen.contains(art.traveler[1]) != screen.contains("This is the other side")
  }
}

test "she keeps her head when she folds from below the moon" {
  screen = screen_after("bbssssddddd1")
  expect screen.contains(art.traveler[0]) and not screen.contains("☾")
}

test "the title and the row of moons follow the maps, in whatever order they're won" {
  var player = Player.new()
  for number in reverse 0..levels.size {
    _ = player.press("b{arrow_keys_to_moon(number)}")
    screen = player.render()
    expect screen.text().contains(" {number + 1}. {levels[number].title}")
    expect screen.text().contains("all 10 moons") == (number == 0)

    marks = Marks.of(screen)
    for other in 0..levels.size {
      mark = marks.at(57 + 2 * other, 0)
      expect mark.char == if other >= number { '●' } else { '○' }
      expect mark.style.underline == (other == number)
    }
  }
}

test "the screen has the whole panel, for her journey as it is now" {
  for state in along_route(each(0..levels.size)) {
    var strip = blank((panel.columns, 18))
    panel.draw(edit strip, state.traveler(), state.level().moon, :true_color)
    (expected, marks) = (Marks.of(strip), Marks.of(screen_of(state)))
    for row in 0..strip.rows {
      for column in 0..strip.columns {
        expect marks.at(53 + column, 1 + row) == expected.at(column, row)
      }
    }
  }
}

test "the moon's mark stays where it is while the paper turns" {
  var state = on_map(each(0..levels.size))
  (sheet, moon) = (state.traveler().sheet, state.level().moon.place)
  (column, row) = (27 - 2 * sheet.width + 4 * moon.x, 10 - sheet.height + 2 * moon.y)
  state.peek()
  for _ in 0..=state.frames.size {
    expect Marks.of(screen_of(state)).at(column, row).char == '☾'
    state.next_frame()
  }
}

test "the tour makes one move at a time, and says how to stop it" {
  var player = Player.new()
  _ = player.press("?")
  var seen: List<journey.Journey> = [player.state.traveler()]
  for _ in 0..200 {
    screen = player.wait(motion.frame_time)
    expect screen.contains("Press any key to take over") != screen.contains("She reaches up")
    seen.push(player.state.traveler())
  }

  seen.dedup()
  expect seen == along_route(0).map(state => copy state.traveler())
}

test "a motion's frames are shown in order" {
  var player = Player.new()
  _ = player.press(each("1", "\t"))
  for frame in copy player.state.frames {
    expect player.state.frames.first() == frame
    _ = player.wait(motion.frame_time)
  }

  expect player.state.frames.is_empty()
}

test "undo and restart clear away a refusal, a motion or a look at the other side" {
  expect screen_after(each("u", "1", "\t") + each("z", "r")) == screen_after("")
}

test "a refusal doesn't come back after a look at the other side" {
  expect not screen_after("u\t\t").contains("already flat")
}

test "a hole that pierces no wall is no shortcut on map 6 or map 8" {
  keys = each("nnnnndd1du2p ss", "nnnnnddp 1au2ss", "nnnnnnndddp 23dssauu3aa")
  expect not screen_after(keys).contains("She reaches up")
}

test "finishing a way that was shown earns nothing, until a restart" {
  var player = Player.new()
  _ = player.watch()
  shown = player.press("zs")
  expect shown.contains("She reaches up") and not shown.contains("●")
  expect shown.contains(shown_line)
  expect player.press("rwwdd1dds").contains("● ○")

  again = player.watch()
  expect again.contains("● ○") and again.contains("Press Enter for the next map.")
}

test "undoing a restart brings back a shown attempt as shown" {
  var player = Player.new()
  _ = player.watch()
  screen = player.press("rzzs")
  expect screen.contains("She reaches up") and not screen.contains("●")
}

test "an attempt is the player's own once every shown move is undone" {
  (before, after) = each(("", "zzzzzzzzwwdd1dds"), ("wwdd1dd", "zzzzzzzzzs"))
  var player = Player.new()
  _ = player.press(before)
  _ = player.watch()
  expect player.press(after).contains("● ○")
}

test "no bracket hangs by her head at the moon, and Tab shows the whole mark" {
  var player = Player.new()
  won = player.press("wwdd1dds")
  desk = won.lines()[1..19].flat_map(line => copy line.char_list().first_items(52))
  expect not desk.has('(') and not desk.has(')')

  _ = player.press("\t")
  expect player.wait(1s).contains("(☾2)")
}

test "each kind of move counts one, and a refusal or a look counts nothing" {
  (keys, moves) = each(
    ("", 0),
    ("w", 1),
    ("1", 1),
    ("1u", 2),
    ("bp", 1),
    ("bp ", 2),
    ("wup 2", 1),
    ("w\t\t", 1),
    ("w\tw", 1),
    ("wwr", 0),
    ("wwrwzz", 2),
    ("wwdd1nsdd1b", 5),
  )

  expect score(screen_after(keys)) == "Moves {moves}"
}

test "the best is the fewest moves that have earned the moon" {
  var player = Player.new()
  expect score(player.watch()) == "Moves 8"
  expect score(player.press("radwwdd1dds")) == "Moves 10 Best 10"
  expect score(player.watch()) == "Moves 8 Best 10"
  expect score(player.press("rwwdd1ddsaa")) == "Moves 8 Best 8"
  expect score(player.press("radadwwdd1dds")) == "Moves 12 Best 8"
  expect score(player.press("n")) == "Moves 0"
}

test "the score's row of the desk is free on every map" {
  for state in along_route(each(0..levels.size)) {
    var desk = Frame.new((52, 18))
    board.draw(edit desk, state.traveler(), state.surface_shown(), state.level().moon, :true_color)
    expect desk.runs()[score_row - 1].is_empty()
  }
}

test "a failed save is shown, even in a window that's too small" {
  has_save_failed = each(false, true)
  var player = Player { ..Player.new(each((80, 24), (79, 24))), has_save_failed }
  expect player.press("").contains("Not saved") == has_save_failed
}

test "five digits of each score fit beside the warning, and cover nothing" {
  var saved = App.new().saved()
  saved.maps[0].best = 88_888
  saved.maps[0].causes = List.filled_by(10_000, at => {
    progress.Cause.move(:walk(if at % 2 == 0 { :west } else { :east }), :player)
  })

  var player = Player { ..Player.new(state: App.restore(saved)), has_save_failed: true }
  words = "Moves 10000  Best 88888".pad_end(39) + "Not saved"
  expect player.press("") == screen_after("wwdd1ddsr").replace("Moves 0  Best 8", words)
}

const nothing_to_redo = "There's nothing to redo."

test "redo goes on through all that was undone, and then says that there's no more" {
  var player = Player.new()
  swinging = player.press("wwdd1")
  still = player.wait(1s)
  expect score(player.press("zzz")) == "Moves 2" and score(player.press("y")) == "Moves 3"
  expect player.press("yy") == swinging and player.wait(1s) == still

  screen = player.press("y")
  expect score(screen) == "Moves 5" and screen.lines()[19].trim() == nothing_to_redo
  expect screen.lines()[23].trim()
    == "z undo  y redo  r restart  n next map  b previous map  ? show the way  q quit"
}

test "redo outlasts a refusal, and acts at once from the other side" {
  expect screen_after("wwddzzzu").contains("already flat")
  expect screen_after("wwddzzzu\ty") == screen_after("ww")
  expect screen_after("\ty") == screen_after("y")
}

test "a new move or restart forgets what could be redone, even if it's the one that was undone" {
  (keys, moves) = each(("wwddzzzu\tyd", 3), ("wwdrwzzzyyyzr", 0), ("wrwzzr", 0), ("wwz?x", 0))
  screen = screen_after(keys + "y")
  expect score(screen) == "Moves {moves}" and screen.contains(nothing_to_redo)
}

test "a move's key forgets nothing if it only turns the paper back, or she is at the moon" {
  expect screen_after("wwz\tay") == screen_after("ww")
  expect screen_after("wwdd1ddsrzay") == screen_after("wwdd1ddsr")
}

test "redo goes through a restart, and undo takes either back again" {
  var player = Player.new()
  expect score(player.press("wwdrwzzz")) == "Moves 2"
  for moves in [3, 0, 1] { expect score(player.press("y")) == "Moves {moves}" }
  for moves in [0, 3, 2] { expect score(player.press("z")) == "Moves {moves}" }
}

test "a redone punch makes its hole again" {
  var player = Player.new()
  _ = player.press("nnnnnnddsddddp s1")
  before = player.wait(1s)
  undone = player.press("zzzz")
  expect score(undone) == "Moves 7" and undone.contains("Punches 1")
  expect not player.state.traveler().holes.has(true)

  redone = player.press("y")
  expect score(redone) == "Moves 8" and redone.contains("Punches 0")
  expect player.state.traveler().holes.has(true)

  _ = player.press("yyy")
  expect player.wait(1s) == before and score(player.press("aa")) == "Moves 13 Best 13"
}

test "each move of each map's route is redone with the motion that it first had" {
  number = each(0..levels.size)
  var state = on_map(number)
  for move in levels[number].solution() {
    state.play(move)
    first = copy state
    state.undo()
    state.redo()
    expect state == first
  }
}

test "a way that was shown earns nothing when it's redone" {
  var player = Player.new()
  shown = player.watch()
  expect player.press(each("zy", "zzys", "z".repeat(9) + "y".repeat(9))) == shown
}

test "y only stops a way that's being shown" { expect screen_after("?y") == screen_after("") }
