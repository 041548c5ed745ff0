// Why the traveler's paper never lies outside the flat sheet's outline, which is all that's drawn.
// Folded paper has no gaps, so a flap that was long enough to stick out would cover her on the way.
import ./geometry { Axis, Fold, Place, are_opposite }
import ./layout { Layout, home }
import ./sheet { Sheet, is_layout_of }

// The paper is inside the outline, and will be after any number of folds have been opened.
pub spec fn has_stayed_inside(layout: Layout, sheet: Sheet) -> Bool {
  every pose in layout.poses {
    0 <= pose.place.x < sheet.width and 0 <= pose.place.y < sheet.height
  } and if layout.origin is some(origin) { has_stayed_inside(origin.before, sheet) }
}

// If a flap doesn't land on a cell that stays, all of it lands between that cell and the line.
pub proof fn flap_falls_short(layout: Layout, sheet: Sheet, fold: Fold, cell: Int) {
  require is_layout_of(layout, sheet), 0 <= cell < layout.poses.size
  require not fold.lifts(layout.poses[cell].place)
  require every pose in layout.poses {
    not are_opposite(fold.line, pose.place, layout.poses[cell].place)
  }

  spec axis = fold.line.axis
  spec opposite = 2 * fold.line.at - 1 - layout.poses[cell].place.along(axis)
  claim every other, pose in layout.poses {
    if fold.flap is :high {
      pose.place.along(axis) < opposite
    } else {
      pose.place.along(axis) > opposite
    }
  } by {
    has_no_gap(layout, sheet, cell, other, axis, opposite)
  }
}

// `place` is what's reached from `start` by going along an axis as far as `at`.
spec fn is_in_line(start: Place, axis: Axis, at: Int, place: Place) -> Bool {
  if axis is :x {
    place.x == at and place.y == start.y
  } else {
    place.y == at and place.x == start.x
  }
}

// Going along an axis from cell `a`, there's paper at least until level with cell `b`.
proof fn has_no_gap(layout: Layout, sheet: Sheet, a: Int, b: Int, axis: Axis, at: Int) {
  require is_layout_of(layout, sheet), 0 <= a < layout.poses.size, 0 <= b < layout.poses.size

  spec start = layout.poses[a].place
  spec end = layout.poses[b].place
  claim if start.along(axis) <= at <= end.along(axis)
      or end.along(axis) <= at <= start.along(axis) {
    any pose in layout.poses { is_in_line(start, axis, at, pose.place) }
  }

  decreases (home(a, sheet.width, axis) - home(b, sheet.width, axis)).abs()

  if home(a, sheet.width, axis) != home(b, sheet.width, axis) {
    has_no_gap(layout, sheet, step_toward(sheet, a, b, axis), b, axis, at)
  }
}

// The cell next to `a` on the flat sheet, one step nearer to `b` along this axis.
spec fn step_toward(sheet: Sheet, a: Int, b: Int, axis: Axis) -> Int {
  require 0 <= a < sheet.prints.size, 0 <= b < sheet.prints.size
  require home(a, sheet.width, axis) != home(b, sheet.width, axis)

  spec sign = if home(a, sheet.width, axis) < home(b, sheet.width, axis) { 1 } else { -1 }
  claim 0 <= result < sheet.prints.size
  claim home(result, sheet.width, :x)
    == home(a, sheet.width, :x) + if axis is :x { sign } else { 0 }
  claim home(result, sheet.width, :y)
    == home(a, sheet.width, :y) + if axis is :y { sign } else { 0 }

  stride = if axis is :x { 1 } else { sheet.width }
  if home(a, sheet.width, axis) < home(b, sheet.width, axis) { a + stride } else { a - stride }
}
