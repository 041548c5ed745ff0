import ./atlas { levels }
import ./journey { Move }

const stairs = 3

fn after(moves: [Move]) -> Journey {
  var traveler = levels[stairs].begin()
  for move in moves { traveler.make(move) }
  traveler
}

fn outlooks(moves: [Move]) -> List<Text> {
  status_lines(after(moves), levels[stairs].moon)[2..].map(line => line.0)
}

test "each fold makes the next ones harder" {
  expect outlooks([]) == ["1 makes 2 ■■□□", "2 would cover her", "3 makes 2 ■■□□"]
  expect outlooks([:fold(0)]) == ["1 is folded", "2 makes 3 ■■■□", "3 makes 4 ■■■■"]
  expect outlooks([:fold(0), :fold(1)])[2] == "3 is too thick: 6 layers"
}

test "the side view has a dot for each layer, and two for the traveler" {
  traveler = after([:fold(0), :fold(1)])
  heights = List.filled_by(7, x => {
    [0, 1, 2, 3, 4].count(
      altitude => sky_dot(traveler, levels[stairs].moon, 2 * x, altitude) is not none
    )
  })

  expect heights == [1, 1 + 2, 1, 3, 3, 3, 0]
}

test "the flat sheet says which side she is on" {
  var frame = Frame.new((columns, 18))
  draw(edit frame, after([]), levels[stairs].moon)
  expect frame.text().contains("front (here)") and not frame.text().contains("back (here)")
  draw(edit frame, after(levels[stairs].solution()), levels[stairs].moon)
  expect frame.text().contains("back (here)") and frame.text().contains("Height 4 of 4")
}
