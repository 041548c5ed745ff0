// How a sheet is folded: where each cell is, which side is up, and what is on top of what.
// A cell is known by its number, counted in reading order on the front of the flat sheet.
import ./geometry { Axis, Fold, Line, Place, Surface, are_opposite }

pub type Side = front | back

pub fn Side.other(self) -> Side {
  match self {
    :front => :back
    :back => :front
  }
}

// Of two cells in one place, the one with the greater `level` is above. Levels may skip numbers.
pub data Pose { place: Place, side_up: Side, level: Int }

pub fn Pose.side_facing(self, surface: Surface) -> Side {
  if surface is :top { @side_up } else { @side_up.other() }
}

// The last fold that was made, and what it was made from.
pub data Origin { fold: Fold, before: Frozen<Layout> }

pub type Layout {
  // How many cells each row of the flat sheet has.
  pub readonly width: Size,
  pub readonly poses: List<Pose>,
  pub readonly origin: Origin?,
  ceiling: Int,
} where width > 0
  claim every pose in @poses { -@ceiling < pose.level < @ceiling }
  // Paper never passes through paper, so each stack has one order.
  claim are_apart(@poses)
  claim is_whole(@poses, @width)
  claim match @origin {
    none => is_flat(@poses, @width)
    some(origin) =>
      origin.before.width == @width and is_folded(origin.before.poses, origin.fold, @poses)
  }

// Where a cell is on the flat sheet, along one axis.
pub spec fn home(cell: Int, width: Int, axis: Axis) -> Int {
  require width > 0

  if axis is :x { cell % width } else { cell / width }
}

spec fn is_flat(poses: [Pose], width: Int) -> Bool {
  require width > 0

  every cell, pose in poses {
    pose.side_up == :front
      and pose.place.x == home(cell, width, :x)
      and pose.place.y == home(cell, width, :y)
  }
}

// Paper neither tears nor stretches, so no two cells are farther apart than on the flat sheet.
pub spec fn is_whole(poses: [Pose], width: Int) -> Bool {
  require width > 0

  every a in 0..poses.size {
    every b in 0..poses.size {
      (poses[a].place.x - poses[b].place.x).abs() <= (home(a, width, :x) - home(b, width, :x)).abs()
        and (poses[a].place.y - poses[b].place.y).abs()
          <= (home(a, width, :y) - home(b, width, :y)).abs()
    }
  }
}

pub spec fn are_apart(poses: [Pose]) -> Bool {
  every a in 0..poses.size {
    every b in 0..poses.size {
      a == b or poses[a].place != poses[b].place or poses[a].level != poses[b].level
    }
  }
}

// What a fold does to real paper.
pub spec fn is_folded(before: [Pose], fold: Fold, after: [Pose]) -> Bool {
  after.size == before.size
    and every cell in 0..before.size { is_carried(before[cell], fold, after[cell]) }
    and every a in 0..before.size {
      every b in 0..before.size {
        // A cell of the flap lands over all that stayed, and over what used to lie over it.
        if fold.lifts(before[a].place) {
          lies_over(after[a], after[b], fold.onto)
            == (not fold.lifts(before[b].place) or lies_over(before[b], before[a], fold.onto))
        }
      }
    }
}

// Seen from this surface, `near` is in front of `far`.
spec fn lies_over(near: Pose, far: Pose, surface: Surface) -> Bool {
  if surface is :top { near.level > far.level } else { near.level < far.level }
}

spec fn is_carried(before: Pose, fold: Fold, after: Pose) -> Bool {
  if fold.lifts(before.place) {
    are_opposite(fold.line, before.place, after.place) and after.side_up != before.side_up
  } else {
    after == before
  }
}

pub fn Layout.flat(width: Size, height: Size) -> Layout {
  require width > 0

  claim result.origin is none and result.poses.size == width * height
  claim every cell, pose in result.poses {
    pose.side_up == :front
      and 0 <= pose.place.x < width
      and pose.place.y * width + pose.place.x == cell
  }

  claim every pose in result.poses { layers_at(result.poses, pose.place) == 1 }

  poses = List.filled_by(width * height, cell => {
    Pose { place: Place { x: cell % width, y: cell / width }, side_up: :front, level: 0 }
  })

  Layout { width, poses, origin: none, ceiling: 1 }
}

pub fn Layout.folded(self, fold: Fold) -> Layout {
  claim is_folded(@poses, fold, result.poses)
  claim result.origin is some(origin) and origin.fold == fold and origin.before == Frozen.of(self)

  // The flap makes half a turn about a hinge that is clear of all of the paper.
  hinge = if fold.onto is :top { @ceiling } else { -@ceiling }
  poses = @poses.map(pose => {
    if not fold.lifts(pose.place) { return pose }
    Pose {
      place: fold.line.mirror(pose.place),
      side_up: pose.side_up.other(),
      level: 2 * hinge - pose.level,
    }
  })

  Layout {
    width: @width,
    poses,
    origin: Origin { fold, before: Frozen.of(self) },
    ceiling: 3 * @ceiling,
  }
}

// No paper lies between this cell and that surface of its stack.
pub spec fn is_exposed(poses: [Pose], cell: Int, surface: Surface) -> Bool {
  0 <= cell < poses.size and every other in 0..poses.size {
    if other != cell and poses[other].place == poses[cell].place {
      lies_over(poses[cell], poses[other], surface)
    }
  }
}

// The cell that shows on a surface at this place, or none if there's no paper there.
pub fn Layout.outermost(self, place: Place, surface: Surface) -> Size? {
  claim (result is none) == every pose in @poses { pose.place != place }
  claim if result is some(cell) {
    is_exposed(@poses, cell, surface) and @poses[cell].place == place
  }

  var found: Size? = none
  for cell, pose in @poses {
    if pose.place != place { continue }
    if found is some(best) and @poses[best].hides(pose, surface) { continue }
    found = cell
  }

  found
}

fn Pose.hides(self, other: Pose, surface: Surface) -> Bool {
  match surface {
    :top => @level > other.level
    :bottom => @level < other.level
  }
}

pub spec fn layers_at(poses: [Pose], place: Place) -> Int {
  poses.count(pose => pose.place == place)
}

// The layers at a place, and those straight across the line from it.
pub spec fn layers_once_folded(poses: [Pose], line: Line, place: Place) -> Int {
  layers_at(poses, place) + poses.count(pose => are_opposite(line, pose.place, place))
}

// Each stack is carried whole, onto the one across the line. So unfolding never thickens one.
pub proof fn folding_joins_stacks(before: [Pose], fold: Fold, after: [Pose]) {
  require is_folded(before, fold, after)

  claim every cell, pose in before {
    layers_at(after, after[cell].place) == layers_once_folded(before, fold.line, pose.place)
  }
}

// How many layers lie at this place.
pub fn Layout.thickness(self, place: Place) -> Size {
  claim result == layers_at(@poses, place)

  @poses.count(pose => pose.place == place)
}

// How many layers the thickest stack has.
pub fn Layout.thickest(self) -> Size {
  claim every pose in @poses { @thickness(pose.place) <= result }
  claim result == 0 or any pose in @poses { @thickness(pose.place) == result }

  @poses.map(pose => @thickness(pose.place)).max() else 0
}
