import extra/tui { Frame }
import ./atlas { maps }
import ./paper_map { Moon }
import ./scenes

// The frames of the last of these moves.
fn frames_of(map_number: Size, moves: [Move]) -> List<Picture> {
  var traveler = maps[map_number].begin(), frames = List<Picture>()
  for move in moves {
    before = copy traveler
    traveler.make(move)
    frames = of_move(before, move, traveler)
  }

  frames
}

fn paper_width(frame: Picture) -> Int {
  List.filled_by(frame.columns, column => frame.get(column, 0)).count(glyph => glyph is not none)
}

test "a flap narrows to its crease as it's folded, and widens as it's unfolded" {
  closing = frames_of(0, [:fold(0)]).map(paper_width)
  expect closing.first() == 10 * cell_columns and closing.last() == 7 * cell_columns
  opening = frames_of(0, [:fold(0), :unfold]).map(paper_width)
  expect opening.is_sorted() and opening == closing.reversed()
}

test "a thicker fold is slower" {
  expect frames_of(3, [:fold(0), :fold(2)]).size > frames_of(3, [:fold(2)]).size
}

test "the paper passes edge on as it turns over" {
  widths = frames_of(6, [:punch, :go_through]).map(paper_width)
  expect widths[0] > 40 and widths[turn_frames / 2] < 8 and widths == widths.reversed()
}

// Each character of this picture is in the other too, at most a column away. That's as far as the
// slight tilt of a first or last frame can move one.
fn Picture.is_nearly_part_of(self, other: Picture) -> Bool {
  for row in 0..@rows {
    for column in 0..@columns {
      glyph = @get(column, row) else continue
      if not [-1, 0, 1].any(shift => other.get(column + shift, row)?.char == glyph.char) {
        return false
      }
    }
  }

  true
}

test "a motion starts from the paper as it was, and ends with it as it is" {
  game = scenes.of_game(each(0..scenes.game_count))
  for at in 0..game.size by 3 {
    before = game[at].real
    for move in [Move.fold(at / 3 % before.sheet.creases.size), :unfold, :go_through] {
      var after = copy before
      after.make(move) catch _ { continue }
      frames = of_move(before, move, after)

      // She is through a hole before the paper starts to turn.
      start = paper_picture(if move is :go_through { after } else { before }, before.surface)
      expect frames[0].is_nearly_part_of(start)
      expect frames[frames.size - 1].is_nearly_part_of(paper_picture(after, after.surface))
    }
  }
}

test "a flap that's unfolded from underneath never shows through the paper above it" {
  var before = maps[6].begin()
  for move in [Move.fold(0), :punch, :go_through] { before.make(move) }
  var after = copy before
  after.unfold()

  // The crease is at the second cell, and its mark takes one more column.
  above = paper_picture(before, :bottom)
  opened = paper_picture(after, :bottom)
  for frame in of_move(before, :unfold, after) {
    for row in 0..frame.rows {
      for column in 2 * cell_columns + 1..frame.columns {
        expect [above.get(column, row), opened.get(column, row)].has(frame.get(column, row))
      }
    }
  }
}

test "however the paper moves, the moon's mark is in front of everything but her" {
  game = scenes.of_game(each(0..scenes.game_count))
  for at in 0..game.size by 5 {
    before = game[at].real
    moon = Moon { place: before.on_desk(before.place()), height: 9 }
    for move in [Move.fold(at / 5 % before.sheet.creases.size), :unfold, :go_through] {
      var after = copy before
      after.make(move) catch _ { continue }
      for paper in of_move(before, move, after) { check_moon_mark(paper, moon) }
    }

    for paper in turning_over(before, before.surface) { check_moon_mark(paper, moon) }
  }
}

fn check_moon_mark(paper: Picture, moon: Moon) {
  var frame = Frame.new((paper.columns, paper.rows))
  board.draw_moving(edit frame, paper, moon, :true_color)
  marks = scenes.Marks.of(frame)
  for offset, char in "(☾{moon.height})".char_list() {
    (column, row) = (moon.place.x * cell_columns + offset, moon.place.y * cell_rows)
    expected = if paper.get(column, row) is some(glyph) and glyph.subject is :traveler {
      glyph.char
    } else {
      char
    }

    expect marks.at(column, row).char == expected
  }
}
