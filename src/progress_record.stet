// What's saved of a map, and how its history is made again from that.
part of progress

// This has moves and not positions, since the map may be redrawn.
// The last of `undone` is the next to be redone.
pub data Record { causes: List<Cause>, best: Size?, undone: List<Cause> = [] }

pub fn Progress.record(self) -> Record {
  Record {
    causes: @earlier.map(change => change.cause),
    best: @best,
    undone: @later.map(undone => undone.cause),
  }
}

spec fn is_record_of(kept: Progress, map: PaperMap, record: Record) -> Bool {
  kept.map.value == map
    and record.best == kept.best
    and has_causes(kept.earlier, record.causes)
    and has_undone(kept.later, record.undone)
}

spec fn has_causes(earlier: [Change], causes: [Cause]) -> Bool {
  causes.size == earlier.size and every at, change in earlier { causes[at] == change.cause }
}

spec fn has_undone(later: [Undone], causes: [Cause]) -> Bool {
  causes.size == later.size and every at, undone in later { causes[at] == undone.cause }
}

// Makes the kept moves again. If they can't all be made, only the best is kept.
pub fn Progress.restore(map: PaperMap, record: Record) -> Progress {
  claim result.map.value == map

  // On a map that hasn't been redrawn, everything comes back as it was.
  claim every kept: Progress {
    if is_record_of(kept, map, record) { result == kept }
  }

  // On any map, either all the moves are kept or none is, and the best gets no worse.
  claim has_causes(result.earlier, record.causes)
    or (result.earlier.is_empty() and result.best == record.best)
  claim is_no_worse(result.best, record.best)

  // Either nothing can be redone, or all that was undone can, and all the moves were kept.
  claim result.later.is_empty()
    or (has_undone(result.later, record.undone) and has_causes(result.earlier, record.causes))

  afresh = Progress { ..Progress.new(map), best: record.best }
  var progress = copy afresh
  for at, cause in record.causes {
    invariant progress.map == afresh.map and is_no_worse(progress.best, record.best)

    // Every kept move and restart up to here has been made.
    invariant has_causes(progress.earlier, record.causes[..at]) and progress.later.is_empty()

    // If this is the record of a history on this map, that history is made again up to here.
    invariant every kept: Progress {
      if is_record_of(kept, map, record) {
        progress.earlier == kept.earlier[..at]
          and progress.attempt == attempt_at(kept.earlier, kept.attempt, at)
          and progress.best == kept.best
      }
    }

    after = progress.remake(progress.attempt, cause) else return afresh
    progress.go_on_to(after, cause)
  }

  progress.later = progress.retrace(record.undone) else []
  progress
}

// Where each of the undone moves and restarts would lead, if they can all still be made. She stays
// where she is, so this earns nothing.
fn Progress.retrace(self, undone: [Cause]) -> List<Undone>? {
  claim if result is some(later) {
    has_undone(later, undone) and can_follow(later, @attempt, @map.moon, @start)
  }

  // On a map that hasn't been redrawn, all that could be redone comes back as it was.
  claim every kept: Progress {
    if kept.map == @map and kept.attempt == @attempt and has_undone(kept.later, undone) {
      result == kept.later
    }
  }

  // The next to be redone is the last, so the list's attempts are filled in from its end.
  var later = undone.map(cause => Undone { cause, after: @attempt })
  for left, cause in reverse undone {
    invariant has_undone(later, undone)

    // Each that has been filled in follows from the one that's redone before it.
    invariant every at in left..later.size {
      follows(later[at], attempt_with(later, @attempt, at + 1), @map.moon, @start)
    }

    // If these were undone on this map, each has the attempt that it had then.
    invariant every kept: Progress {
      if kept.map == @map and kept.attempt == @attempt and has_undone(kept.later, undone) {
        every at in left..later.size { later[at] == kept.later[at] }
      }
    }

    before = if left + 1 < later.size { later[left + 1].after } else { @attempt }
    later[left].after = try @remake(before, cause)
  }

  later
}

// Where a kept move or restart leads from this attempt, or none if this map doesn't allow it.
fn Progress.remake(self, before: Attempt, cause: Cause) -> Attempt? {
  match cause {
    :move(_, _) if @map.moon.is_reached_by(before.traveler) => none
    :move(move, mover) => before.after(move, mover) catch _ { none }
    :restart => Attempt { traveler: @start }
  }
}
