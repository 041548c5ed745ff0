// What makes a map's history true. Every Progress is proved to keep to this.
part of progress

// The attempt as it was after this many of the changes.
spec fn attempt_at(earlier: [Change], latest: Attempt, count: Int) -> Attempt {
  if 0 <= count < earlier.size { earlier[count].before } else { latest }
}

// The attempt as it will be when only this many are left to redo.
spec fn attempt_with(later: [Undone], now: Attempt, left: Int) -> Attempt {
  if 0 <= left < later.size { later[left].after } else { now }
}

spec fn can_follow(later: [Undone], now: Attempt, moon: Moon, start: Journey) -> Bool {
  every at, undone in later {
    follows(undone, attempt_with(later, now, at + 1), moon, start)
  }
}

spec fn follows(undone: Undone, before: Attempt, moon: Moon, start: Journey) -> Bool {
  opaque
  leads_to(Change { before, cause: undone.cause }, undone.after, moon, start)
    and undone.after.traveler.max_layers == start.max_layers
}

spec fn leads_to(change: Change, after: Attempt, moon: Moon, start: Journey) -> Bool {
  match change.cause {
    :move(move, mover) => not moon.is_reached_by(change.before.traveler)
      and outcome(change.before.traveler, move) == after.traveler
      and after.moves == change.before.moves + 1
      and after.is_own == (change.before.is_own and mover is :player)
    :restart => after == Attempt { traveler: start }
  }
}

// For claims, which can't catch a refusal.
fn outcome(traveler: Journey, move: Move) -> Journey? {
  moved(traveler, move) catch _ { none }
}

// If this move earned the moon, the best has taken it into account.
spec fn is_scored(cause: Cause, after: Attempt, moon: Moon, best: Size?) -> Bool {
  if cause is :move(_, _) and after.is_own and moon.is_reached_by(after.traveler) {
    is_no_worse(best, after.moves)
  }
}

spec fn is_no_worse(best: Size?, other: Size?) -> Bool {
  if other is some(moves) { best is some(fewest) and fewest <= moves }
}

// An attempt is the moves since the last restart, and is the player's own if none was shown.
pub proof fn attempts_are_counted_truly(kept: Progress, count: Size) {
  require count <= kept.earlier.size

  spec attempt = attempt_at(kept.earlier, kept.attempt, count)
  spec first = count - attempt.moves
  claim first == 0 or (first > 0 and kept.earlier[first - 1].cause is :restart)
  claim every at in first..count { kept.earlier[at].cause is :move(_, _) }
  claim attempt.is_own == every at in first..count { kept.earlier[at].cause is :move(_, :player) }

  if count > 0 { attempts_are_counted_truly(kept, count - 1) }
}
