import ./atlas { levels }

// The frames of the last of these moves.
fn frames_of(level_number: Size, moves: [Move]) -> List<Picture> {
  var traveler = levels[level_number].begin(), frames = List<Picture>()
  for move in moves {
    before = copy traveler
    traveler.make(move)
    frames = of_move(before, move, traveler)
  }

  frames
}

fn paper_width(frame: Picture) -> Int {
  List.filled_by(frame.columns, column => frame.get(column, 0)).count(glyph => glyph is not none)
}

test "a flap narrows to its crease as it's folded, and widens as it's unfolded" {
  closing = frames_of(0, [:fold(0)]).map(paper_width)
  expect closing.first() == 10 * cell_columns and closing.last() == 7 * cell_columns
  opening = frames_of(0, [:fold(0), :unfold]).map(paper_width)
  expect opening.is_sorted() and opening == closing.reversed()
}

test "a thicker fold is slower" {
  expect frames_of(3, [:fold(0), :fold(2)]).size > frames_of(3, [:fold(2)]).size
}

test "the paper passes edge on as it turns over" {
  widths = frames_of(6, [:punch, :go_through]).map(paper_width)
  expect widths[0] > 40 and widths[turn_frames / 2] < 8 and widths == widths.reversed()
}
