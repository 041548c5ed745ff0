// When each move is allowed, and all that it does. `Journey.make` is proved to keep to this.
// It calls none of the helpers that the moves use, so that a slip in one of those can't hide.
import ./geometry { Direction, Line, Place, are_opposite }
import ./journey { Journey, Move, Refusal }
import ./layout { is_exposed, is_folded, layers_at }
import ./sheet { Terrain, is_bent_at, lies_along }

pub spec fn is_allowed(journey: Journey, move: Move) -> Bool {
  match move {
    :walk(direction) => any cell in 0..journey.layout.poses.size {
      is_ahead(journey, direction, journey.layout.poses[cell].place)
        and is_exposed(journey.layout.poses, cell, journey.surface)
        and is_open_ground(journey, cell)
        and layers_at(journey.layout.poses, journey.layout.poses[cell].place)
          <= layers_under_her(journey) + 2
    }
    :fold(crease) => crease < journey.sheet.creases.size and any line: Line {
      lies_along(journey.layout, journey.sheet.creases[crease], line)
        and not would_cover_her(journey, line)
        and not would_be_too_thick(journey, line)
    }
    :unfold => journey.layout.origin is not none
    :punch => journey.punches_left > 0 and not is_at_open_hole(journey)
    :go_through => is_at_open_hole(journey)
  }
}

// The reason is a true one for this move. If there are several, any of them will do.
pub spec fn is_refused_for(journey: Journey, move: Move, reason: Refusal) -> Bool {
  match move {
    :walk(direction) => stops_step(journey, direction, reason)
    :fold(crease) => stops_fold(journey, crease, reason)
    :unfold => reason is :already_flat
    :punch => (reason is :no_punches_left and journey.punches_left == 0)
      or (reason is :already_pierced and is_at_open_hole(journey))
    :go_through => if journey.holes[journey.cell] {
      reason is :hole_is_closed
    } else {
      reason is :no_hole
    }
  }
}

spec fn stops_step(journey: Journey, direction: Direction, reason: Refusal) -> Bool {
  poses = journey.layout.poses
  match reason {
    :edge => every pose in poses { not is_ahead(journey, direction, pose.place) }
    :blocked(terrain) => any cell in 0..poses.size {
      is_ahead(journey, direction, poses[cell].place)
        and is_exposed(poses, cell, journey.surface)
        and not is_open_ground(journey, cell)
        and terrain == print_showing(journey, cell)
    }
    :too_steep(layers) => layers > 2 and any pose in poses {
      is_ahead(journey, direction, pose.place)
        and layers_at(poses, pose.place) == layers_under_her(journey) + layers
    }
    else => false
  }
}

spec fn stops_fold(journey: Journey, crease: Size, reason: Refusal) -> Bool {
  marked = journey.sheet.creases.get(crease) else return reason is :no_such_crease
  match reason {
    :already_folded => is_bent_at(journey.layout, marked)
    :would_cover => any line: Line {
      lies_along(journey.layout, marked, line) and would_cover_her(journey, line)
    }
    :too_thick(layers) => layers > journey.max_layers and any line: Line {
      lies_along(journey.layout, marked, line) and any pose in journey.layout.poses {
        layout.layers_once_folded(journey.layout.poses, line, pose.place) == layers
      }
    }
    else => false
  }
}

// Each field is left as it was, except by the moves that are named beside it.
pub spec fn changes_nothing_else(before: Journey, move: Move, after: Journey) -> Bool {
  after.sheet == before.sheet
    and after.max_layers == before.max_layers
    and (move is :fold(_) | :unfold or after.layout == before.layout)
    and (move is :punch
      or (after.holes == before.holes and after.punches_left == before.punches_left))
    and (move is :walk(_) | :go_through or after.cell == before.cell)
    and (move is :unfold | :go_through or after.surface == before.surface)
}

pub spec fn has_taken_effect(before: Journey, move: Move, after: Journey) -> Bool {
  match move {
    :walk(direction) => is_ahead(before, direction, her_place(after))
    :fold(crease) => after.layout.origin is some(origin)
      and origin.before == before.layout
      and crease < before.sheet.creases.size
      and lies_along(before.layout, before.sheet.creases[crease], origin.fold.line)
      and origin.fold.onto == before.surface
      and is_folded(before.layout.poses, origin.fold, after.layout.poses)
      and her_place(after) == her_place(before)
    :unfold => before.layout.origin is some(origin)
      and after.layout == origin.before
      and shows_front(after, after.cell) == shows_front(before, before.cell)
    :punch => after.punches_left == before.punches_left - 1
      and after.holes.size == before.holes.size
      and every cell, pose in before.layout.poses {
        after.holes[cell] == (before.holes[cell] or pose.place == her_place(before))
      }
    :go_through => her_place(after) == her_place(before) and after.surface != before.surface
  }
}

spec fn her_place(journey: Journey) -> Place { journey.layout.poses[journey.cell].place }

spec fn layers_under_her(journey: Journey) -> Int {
  layers_at(journey.layout.poses, her_place(journey))
}

// Directions are the player's, so east and west change places when the paper is turned over.
spec fn is_ahead(journey: Journey, direction: Direction, place: Place) -> Bool {
  here = her_place(journey)
  eastward = if journey.surface is :top { 1 } else { -1 }
  match direction {
    :north => place.x == here.x and place.y == here.y - 1
    :south => place.x == here.x and place.y == here.y + 1
    :east => place.y == here.y and place.x == here.x + eastward
    :west => place.y == here.y and place.x == here.x - eastward
  }
}

spec fn shows_front(journey: Journey, cell: Int) -> Bool {
  require 0 <= cell < journey.layout.poses.size

  (journey.layout.poses[cell].side_up is :front) == (journey.surface is :top)
}

spec fn print_showing(journey: Journey, cell: Int) -> Terrain {
  require 0 <= cell < journey.layout.poses.size

  print = journey.sheet.prints[cell]
  if shows_front(journey, cell) { print.front } else { print.back }
}

pub spec fn is_open_ground(journey: Journey, cell: Int) -> Bool {
  require 0 <= cell < journey.layout.poses.size

  journey.holes[cell] or not (print_showing(journey, cell) is :water | :forest | :mountain | :wall)
}

// Some paper lies straight across the line from her.
pub spec fn would_cover_her(journey: Journey, line: Line) -> Bool {
  any pose in journey.layout.poses { are_opposite(line, pose.place, her_place(journey)) }
}

// Some stack, together with the one across the line from it, is more than the paper takes.
pub spec fn would_be_too_thick(journey: Journey, line: Line) -> Bool {
  any pose in journey.layout.poses {
    layout.layers_once_folded(journey.layout.poses, line, pose.place) > journey.max_layers
  }
}

spec fn is_at_open_hole(journey: Journey) -> Bool {
  every cell, pose in journey.layout.poses {
    pose.place != her_place(journey) or journey.holes[cell]
  }
}

pub proof fn she_stands_on_open_ground(journey: Journey) {
  claim is_open_ground(journey, journey.cell)
}
