import ./geometry { Axis, Half, Line }

fn Layout.after(self, axis: Axis, at: Int, flap: Half, onto: Surface = :top) -> Layout {
  @folded(Fold { line: Line { axis, at }, flap, onto })
}

// The cells at a place from the bottom up, each with the side that faces up.
fn Layout.stack(self, x: Int, y: Int) -> List<(Int, Side)> {
  var stack = List<(Int, Side)>()
  for cell, pose in @poses {
    if pose.place == (Place { x, y }) { stack.push((cell, pose.side_up)) }
  }

  stack.sorted_by(((cell, _)) => @poses[cell].level)
}

test "a fold brings the far edge over, with its back up" {
  strip = Layout.flat(5, 1).after(:x, 3, :high)
  expect strip.stack(0, 0) == [(0, :front)]
  expect strip.stack(1, 0) == [(1, :front), (4, :back)]
  expect strip.stack(2, 0) == [(2, :front), (3, :back)]
  expect strip.stack(3, 0) == []
}

test "a second fold reverses the layers that it lifts" {
  square = Layout.flat(2, 2).after(:x, 1, :high).after(:y, 1, :low)
  expect square.stack(0, 1) == [(2, :front), (3, :back), (1, :front), (0, :back)]
  expect square.thickest() == 4
  expect square.outermost(Place { x: 0, y: 1 }, :top) == 0
  expect square.outermost(Place { x: 0, y: 1 }, :bottom) == 2
  expect square.outermost(Place { x: 0, y: 0 }, :top) is none
}

test "a long flap reaches past the sheet's edge" {
  strip = Layout.flat(3, 1).after(:x, 1, :high)
  expect strip.stack(-1, 0) == [(2, :back)]
  expect strip.stack(0, 0) == [(0, :front), (1, :back)]
}

test "folds onto alternate surfaces make a zigzag" {
  strip = Layout.flat(3, 1).after(:x, 2, :high).after(:x, 1, :low, :bottom)
  expect strip.stack(1, 0) == [(0, :back), (1, :front), (2, :back)]
}
