import ./geometry { Line }

// A journey on a strip of paper that is one cell high.
fn on_strip(drawing: Str, creases: [Int], start: Int = 0, max_layers: Size = 8) -> Journey {
  strip = Sheet.from_drawing(drawing, creases.map(at => Line { axis: :x, at }))
  Journey.new(strip, Place { x: start, y: 0 }, max_layers, punches: 1)
}

test "she keeps to the paper, and to open ground" {
  var journey = on_strip(".,={each("~", "T", "^", "#")} ....", [])
  expect journey.walk(each(:north, :south, :west)) fails :edge
  journey.walk(:east)
  journey.walk(:east)
  expect journey.walk(:east) fails :blocked(_)
  expect journey.cell == 2
}

test "one step takes her to the far end of the sheet, once the ends touch" {
  var journey = on_strip(".~~~~ ,~~~~", [3])
  journey.fold(0)
  journey.walk(:east)
  expect journey.cell == 4 and journey.side_showing(4) == :back and journey.height() == 2
}

test "unfolding carries her along, and turns the paper over" {
  var journey = on_strip(".~~~~ ,.~~~", [3])
  journey.fold(0)
  journey.walk(:east)
  journey.unfold()
  expect journey.surface == :bottom and journey.on_desk(journey.place()).x == 0
  journey.walk(:east)
  expect journey.cell == 3
  expect journey.unfold() fails :already_flat
}

test "a fold that would cover her is refused, from either side of the crease" {
  var journey = on_strip("..... .....", [3], start: each(1..5))
  expect journey.fold(0) fails :would_cover
}

test "a fold may be as thick as the paper takes, and no thicker" {
  var thin = on_strip("......... .........", [5, 3], max_layers: 3)
  thin.fold(0)
  expect thin.fold(1) fails :too_thick(4)

  var strong = on_strip("......... .........", [5, 3], max_layers: 4)
  strong.fold(0)
  strong.fold(1)
  expect strong.walk(:east) fails :too_steep(3)
}

test "she can climb two layers, but not three" {
  var journey = on_strip("...... ......", [4, 3])
  journey.fold(0)
  journey.fold(1)
  journey.walk(:east)
  expect journey.walk(:east) fails :too_steep(3)

  var gentle = on_strip("........ ........", [7, 5], start: 2)
  gentle.fold(0)
  gentle.fold(1)
  gentle.walk(:east)
  expect gentle.height() == 3
}

test "she folds only at a marked crease that is open" {
  var journey = on_strip("..... .....", [3])
  expect journey.fold(1) fails :no_such_crease
  journey.fold(0)
  expect journey.fold(0) fails :already_folded
}

test "one punch through a fold opens two walls" {
  var journey = on_strip(".#..# .~~~~", [3])
  journey.fold(0)
  journey.walk(:east)
  journey.punch()
  expect journey.holes == [false, true, false, false, true]
  expect journey.punch() fails :already_pierced

  journey.walk(:west)
  expect journey.punch() fails :no_punches_left
  journey.unfold()
  for _ in 0..4 { journey.walk(:east) }
  expect journey.cell == 4
}

test "a hole leads to the back, and to the front again" {
  var journey = on_strip(".. .~", [])
  expect journey.go_through() fails :no_hole
  journey.punch()
  journey.go_through()
  journey.walk(:west)
  expect journey.cell == 1 and journey.side_showing(1) == :back

  journey.walk(:east)
  journey.go_through()
  expect journey.cell == 0 and journey.side_showing(0) == :front
}

test "a hole that lies on whole paper leads nowhere" {
  var journey = on_strip("... ...", [2], start: 2)
  journey.punch()
  journey.walk(:west)
  journey.walk(:west)
  journey.fold(0)
  journey.walk(:east)
  expect journey.go_through() fails :hole_is_closed
}
