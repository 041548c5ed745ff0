// All that has been done on one map: the attempt, what can be undone and redone, and its best.
import ./journey { Journey, Move }
import ./level { Level, Moon, is_start_of }

pub type Mover = player | tour

pub type Cause = move(Move, Mover) | restart

// Where the moves since the last restart have led.
pub data Attempt {
  traveler: Journey,
  moves: Size = 0,
  // None of them was shown.
  is_own: Bool = true,
}

// Something that can be undone.
pub data Change { before: Attempt, cause: Cause }

// Something that can be redone.
pub data Undone { cause: Cause, after: Attempt }

pub type Progress {
  pub readonly map: Frozen<Level>,
  // Every restart shares this one's paper.
  pub readonly start: Journey,
  pub readonly attempt: Attempt,
  pub readonly earlier: List<Change> = [],
  // The last of these is the next to be redone.
  pub readonly later: List<Undone> = [],
  // The fewest moves of any attempt that has earned the moon.
  pub readonly best: Size? = none,
}
  claim is_start_of(@start, @map) and @start.max_layers == @map.max_layers
  // The paper takes as many layers as its map says, even after an undo.
  claim @attempt.traveler.max_layers == @map.max_layers
  claim every change in @earlier { change.before.traveler.max_layers == @map.max_layers }
  // The history is true: it begins at the map's start, and each change led to the next attempt.
  claim @start == @map.begin()
  claim attempt_at(@earlier, @attempt, 0) == Attempt { traveler: @start }
  claim every at, change in @earlier {
    leads_to(change, attempt_at(@earlier, @attempt, at + 1), @map.moon, @start)
      and is_scored(change.cause, attempt_at(@earlier, @attempt, at + 1), @map.moon, @best)
  }
  // What was undone follows on from the attempt, by the same rules.
  claim can_follow(@later, @attempt, @map.moon, @start)

// The attempt as it was after this many of the changes.
spec fn attempt_at(earlier: [Change], latest: Attempt, count: Int) -> Attempt {
  if 0 <= count < earlier.size { earlier[count].before } else { latest }
}

// The attempt as it will be when only this many are left to redo.
spec fn attempt_with(later: [Undone], now: Attempt, left: Int) -> Attempt {
  if 0 <= left < later.size { later[left].after } else { now }
}

spec fn can_follow(later: [Undone], now: Attempt, moon: Moon, start: Journey) -> Bool {
  every at, undone in later {
    follows(undone, attempt_with(later, now, at + 1), moon, start)
  }
}

spec fn follows(undone: Undone, before: Attempt, moon: Moon, start: Journey) -> Bool {
  opaque
  leads_to(Change { before, cause: undone.cause }, undone.after, moon, start)
    and undone.after.traveler.max_layers == start.max_layers
}

spec fn leads_to(change: Change, after: Attempt, moon: Moon, start: Journey) -> Bool {
  match change.cause {
    :move(move, mover) => not moon.is_reached_by(change.before.traveler)
      and outcome(change.before.traveler, move) == after.traveler
      and after.moves == change.before.moves + 1
      and after.is_own == (change.before.is_own and mover is :player)
    :restart => after == Attempt { traveler: start }
  }
}

// If this move earned the moon, the best has taken it into account.
spec fn is_scored(cause: Cause, after: Attempt, moon: Moon, best: Size?) -> Bool {
  if cause is :move(_, _) and after.is_own and moon.is_reached_by(after.traveler) {
    is_no_worse(best, after.moves)
  }
}

spec fn is_no_worse(best: Size?, other: Size?) -> Bool {
  if other is some(moves) { best is some(fewest) and fewest <= moves }
}

fn moved(take traveler: Journey, move: Move) -> Journey {
  traveler.make(move)
  traveler
}

// For claims, which can't catch a refusal.
fn outcome(traveler: Journey, move: Move) -> Journey? {
  moved(traveler, move) catch _ { none }
}

// An attempt is the moves since the last restart, and is the player's own if none was shown.
pub proof fn attempts_are_counted_truly(kept: Progress, count: Size) {
  require count <= kept.earlier.size

  spec attempt = attempt_at(kept.earlier, kept.attempt, count)
  spec first = count - attempt.moves
  claim first == 0 or (first > 0 and kept.earlier[first - 1].cause is :restart)
  claim every at in first..count { kept.earlier[at].cause is :move(_, _) }
  claim attempt.is_own == every at in first..count { kept.earlier[at].cause is :move(_, :player) }

  if count > 0 { attempts_are_counted_truly(kept, count - 1) }
}

pub fn Progress.new(take map: Level) -> Progress {
  start = map.begin()
  Progress { map: Frozen.of(map), start, attempt: Attempt { traveler: start } }
}

pub fn Progress.is_earned(self) -> Bool { @best is not none }

pub fn Progress.is_at_moon(self) -> Bool { @map.moon.is_reached_by(@attempt.traveler) }

// Fails if the move is refused.
pub fn Progress.make(edit self, move: Move, mover: Mover) {
  proved require not @is_at_moon()

  after = @attempt.after(move, mover)
  @best = best_after(after, @map.moon, @best)
  @earlier.push(Change { before: replace(edit @attempt, after), cause: :move(move, mover) })
  @later.clear()
}

fn Attempt.after(self, move: Move, mover: Mover) -> Attempt {
  traveler = moved(copy @traveler, move)
  Attempt { traveler, moves: @moves + 1, is_own: @is_own and mover is :player }
}

// The best once a move has led to this attempt.
fn best_after(attempt: Attempt, moon: Moon, best: Size?) -> Size? {
  if not attempt.is_own or not moon.is_reached_by(attempt.traveler) { return best }
  min(attempt.moves, best else attempt.moves)
}

pub fn Progress.restart(edit self) {
  fresh = Attempt { traveler: @start }
  @earlier.push(Change { before: replace(edit @attempt, fresh), cause: :restart })
  @later.clear()
}

pub fn Progress.undo(edit self) {
  change = @earlier.pop() else return
  @later.push(Undone { cause: change.cause, after: replace(edit @attempt, change.before) })
}

pub fn Progress.redo(edit self) {
  Undone { cause, after } = @later.pop() else return
  if cause is :move(_, _) { @best = best_after(after, @map.moon, @best) }
  @earlier.push(Change { before: replace(edit @attempt, after), cause })
}

// What's saved of a map. It has moves and not positions, since the map may be redrawn.
// The last of `undone` is the next to be redone.
pub data Record { causes: List<Cause>, best: Size?, undone: List<Cause> = [] }

pub fn Progress.record(self) -> Record {
  Record {
    causes: @earlier.map(change => change.cause),
    best: @best,
    undone: @later.map(undone => undone.cause),
  }
}

spec fn is_record_of(kept: Progress, map: Level, record: Record) -> Bool {
  kept.map.value == map
    and record.best == kept.best
    and has_causes(kept.earlier, record.causes)
    and has_undone(kept.later, record.undone)
}

spec fn has_causes(earlier: [Change], causes: [Cause]) -> Bool {
  causes.size == earlier.size and every at, change in earlier { causes[at] == change.cause }
}

spec fn has_undone(later: [Undone], causes: [Cause]) -> Bool {
  causes.size == later.size and every at, undone in later { causes[at] == undone.cause }
}

// Makes the kept moves again. If they can't all be made, only the best is kept.
pub fn Progress.restore(map: Level, record: Record) -> Progress {
  claim result.map.value == map

  // On a map that hasn't been redrawn, everything comes back as it was.
  claim every kept: Progress {
    if is_record_of(kept, map, record) { result == kept }
  }

  // On any map, either all the moves are kept or none is, and the best gets no worse.
  claim has_causes(result.earlier, record.causes)
    or (result.earlier.is_empty() and result.best == record.best)
  claim is_no_worse(result.best, record.best)

  // Either nothing can be redone, or all that was undone can, and all the moves were kept.
  claim result.later.is_empty()
    or (has_undone(result.later, record.undone) and has_causes(result.earlier, record.causes))

  afresh = Progress { ..Progress.new(map), best: record.best }
  var progress = copy afresh
  for at, cause in record.causes {
    invariant progress.map == afresh.map and is_no_worse(progress.best, record.best)
    invariant has_causes(progress.earlier, record.causes[..at]) and progress.later.is_empty()
    invariant every kept: Progress {
      if is_record_of(kept, map, record) {
        progress.earlier == kept.earlier[..at]
          and progress.attempt == attempt_at(kept.earlier, kept.attempt, at)
          and progress.best == kept.best
      }
    }

    match cause {
      :move(_, _) if progress.is_at_moon() => return afresh
      :move(move, mover) => progress.make(move, mover) catch _ { return afresh }
      :restart => progress.restart()
    }
  }

  progress.later = progress.retrace(record.undone) else []
  progress
}

// Where each of the undone moves and restarts would lead, if they can all still be made. She stays
// where she is, so this earns nothing.
fn Progress.retrace(self, undone: [Cause]) -> List<Undone>? {
  claim if result is some(later) {
    has_undone(later, undone) and can_follow(later, @attempt, @map.moon, @start)
  }

  claim every kept: Progress {
    if kept.map == @map and kept.attempt == @attempt and has_undone(kept.later, undone) {
      result == kept.later
    }
  }

  var attempt = copy @attempt, ahead = List<Undone>()
  for left, cause in reverse undone {
    invariant ahead.size == undone.size - left
    invariant attempt == attempt_with(ahead, @attempt, ahead.size - 1)
    invariant attempt.traveler.max_layers == @start.max_layers
    invariant every at, step in ahead { step.cause == undone[undone.size - 1 - at] }
    invariant every at, step in ahead {
      follows(step, attempt_with(ahead, @attempt, at - 1), @map.moon, @start)
    }

    invariant every kept: Progress {
      if kept.map == @map and kept.attempt == @attempt and has_undone(kept.later, undone) {
        attempt == attempt_with(kept.later, kept.attempt, left)
          and every at, step in ahead { step == kept.later[undone.size - 1 - at] }
      }
    }

    attempt = match cause {
      :move(_, _) if @map.moon.is_reached_by(attempt.traveler) => return none
      :move(move, mover) => attempt.after(move, mover) catch _ { return none }
      :restart => Attempt { traveler: @start }
    }

    ahead.push(Undone { cause, after: attempt })
  }

  spec forward = ahead
  ahead.reverse()
  prove every at, step in ahead {
    step == forward[ahead.size - 1 - at]
      and attempt_with(ahead, @attempt, at + 1)
        == attempt_with(forward, @attempt, ahead.size - 2 - at)
  }

  prove every at, step in ahead {
    follows(step, attempt_with(ahead, @attempt, at + 1), @map.moon, @start)
  } by {
    spec mirror = ahead.size - 1 - at
    prove follows(forward[mirror], attempt_with(forward, @attempt, mirror - 1), @map.moon, @start)
    prove identical(step, forward[mirror])
    prove identical(
      attempt_with(ahead, @attempt, at + 1),
      attempt_with(forward, @attempt, mirror - 1),
    )
  }

  ahead
}
