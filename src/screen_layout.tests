import ./progress
import ./playing/player {
  Player, after_keys, along_way, arrow_keys_to_moon, on_map, screen_after, screen_of,
}
import ./scenes { Marks }

test "the game is in the middle of a larger window" {
  (size, left, top) = each(((100, 30), 10, 3), ((81, 25), 0, 0))
  state = after_keys(App.new(), "wwdd1")
  (snug, roomy) = (Marks.of(screen_of(state)), Marks.of(screen_of(state, size: size)))
  for row in 0..size.1 {
    for column in 0..size.0 {
      if left <= column < left + 80 and top <= row < top + 24 {
        expect roomy.at(column, row) == snug.at(column - left, row - top)
      } else {
        expect roomy.at(column, row).char == ' '
      }
    }
  }
}

test "all of each map fits on the screen, flat or folded, and Tab shows its other surface" {
  number = each(0..maps.size)
  way = maps[number].way()
  is_peeking = each(false, true)
  var state = on_map(number)
  for move in way[..each(0, way.size - 1)] { state.play(move) }
  state = after_keys(state, if is_peeking { "\t" } else { "" })

  marks = Marks.of(screen_of(state))
  hers = state.traveler().surface
  paper = board.paper_picture(state.traveler(), if is_peeking { hers.other() } else { hers })
  moon = maps[number].moon.place
  (left, top) = (26 - paper.columns / 2, 10 - paper.rows / 2)
  for row in 0..paper.rows {
    for column in 0..paper.columns {
      if (column / 4, row) == (moon.x, 2 * moon.y) { continue }  // The moon's mark is in front.
      (mark, glyph) = (marks.at(left + column, top + row), paper.get(column, row))
      expect mark.char == (glyph?.char else ' ')
      expect mark.style.background == (glyph?.paper else art.night).color()
    }
  }
}

test "the screen has the whole panel, for her journey as it is now" {
  for state in along_way(each(0..maps.size)) {
    var strip = blank((panel.columns, 18))
    panel.draw(edit strip, state.traveler(), state.map().moon, :true_color)
    (expected, marks) = (Marks.of(strip), Marks.of(screen_of(state)))
    for row in 0..strip.rows {
      for column in 0..strip.columns {
        expect marks.at(53 + column, 1 + row) == expected.at(column, row)
      }
    }
  }
}

test "the title and the row of moons follow the maps, in whatever order they're won" {
  var player = Player.new()
  for number in reverse 0..maps.size {
    _ = player.press("b{arrow_keys_to_moon(number)}")
    screen = player.render()
    expect screen.text().contains(" {number + 1}. {maps[number].title}")
    expect screen.text().contains("all 10 moons") == (number == 0)

    marks = Marks.of(screen)
    for other in 0..maps.size {
      mark = marks.at(57 + 2 * other, 0)
      expect mark.char == if other >= number { '●' } else { '○' }
      expect mark.style.underline == (other == number)
    }
  }
}

test "the score's row of the board is free on every map" {
  for state in along_way(each(0..maps.size)) {
    var area = Frame.new((52, 18))
    board.draw(edit area, state.traveler(), state.surface_shown(), state.map().moon, :true_color)
    expect area.runs()[score_row - 1].is_empty()
  }
}

test "five digits of each score fit beside the warning, and cover nothing" {
  var saved = App.new().saved()
  saved.maps[0].best = 88_888
  saved.maps[0].causes = List.filled_by(10_000, at => {
    progress.Cause.move(:walk(if at % 2 == 0 { :west } else { :east }), :player)
  })

  var player = Player { ..Player.new(state: App.restore(saved)), has_save_failed: true }
  words = "Moves 10000  Best 88888".pad_end(39) + "Not saved"
  expect player.press("") == screen_after("wwdd1ddsr").replace("Moves 0  Best 8", words)
}

test "a failed save is shown, even in a window that's too small" {
  has_save_failed = each(false, true)
  var player = Player { ..Player.new(each((80, 24), (79, 24))), has_save_failed }
  expect player.press("").contains("Not saved") == has_save_failed
}

test "the moon's mark stays where it is while the paper turns" {
  var state = on_map(each(0..maps.size))
  (sheet, moon) = (state.traveler().sheet, state.map().moon.place)
  (column, row) = (27 - 2 * sheet.width + 4 * moon.x, 10 - sheet.height + 2 * moon.y)
  state.peek()
  for _ in 0..=state.frames.size {
    expect Marks.of(screen_of(state)).at(column, row).char == '☾'
    state.next_frame()
  }
}

test "she keeps her head when she folds from below the moon" {
  screen = screen_after("bbssssddddd1")
  expect screen.contains(art.traveler[0]) and not screen.contains("☾")
}

test "no bracket hangs by her head at the moon, and Tab shows the whole mark" {
  var player = Player.new()
  won = player.press("wwdd1dds")
  area = won.lines()[1..19].flat_map(line => copy line.char_list().first_items(52))
  expect not area.has('(') and not area.has(')')

  _ = player.press("\t")
  expect player.wait(1s).contains("(☾2)")
}
