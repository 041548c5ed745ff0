// All that has been done on one map: the attempt, what can be undone and redone, and its best.
part progress_record, progress_rules

import ./journey { Journey, Move }
import ./paper_map { Moon, PaperMap, is_start_of }

// `tour` marks a move of the way being shown. The save depends on that name, so it stays.
pub type Mover = player | tour

pub type Cause = move(Move, Mover) | restart

// Where the moves since the last restart have led.
pub data Attempt {
  traveler: Journey,
  moves: Size = 0,
  // None of them was shown.
  is_own: Bool = true,
}

// Something that can be undone.
pub data Change { before: Attempt, cause: Cause }

// Something that can be redone.
pub data Undone { cause: Cause, after: Attempt }

pub type Progress {
  pub readonly map: Frozen<PaperMap>,
  // Every restart shares this one's paper.
  pub readonly start: Journey,
  pub readonly attempt: Attempt,
  pub readonly earlier: List<Change> = [],
  // The last of these is the next to be redone.
  pub readonly later: List<Undone> = [],
  // The fewest moves of any attempt that has earned the moon.
  pub readonly best: Size? = none,
}
  claim is_start_of(@start, @map) and @start.max_layers == @map.max_layers
  // The paper takes as many layers as its map says, even after an undo.
  claim @attempt.traveler.max_layers == @map.max_layers
  claim every change in @earlier { change.before.traveler.max_layers == @map.max_layers }
  // The history is true: it begins at the map's start, and each change led to the next attempt.
  claim @start == @map.begin()
  claim attempt_at(@earlier, @attempt, 0) == Attempt { traveler: @start }
  claim every at, change in @earlier {
    leads_to(change, attempt_at(@earlier, @attempt, at + 1), @map.moon, @start)
      and is_scored(change.cause, attempt_at(@earlier, @attempt, at + 1), @map.moon, @best)
  }
  // What was undone follows on from the attempt, by the same rules.
  claim can_follow(@later, @attempt, @map.moon, @start)

pub fn Progress.new(take map: PaperMap) -> Progress {
  start = map.begin()
  Progress { map: Frozen.of(map), start, attempt: Attempt { traveler: start } }
}

pub fn Progress.is_earned(self) -> Bool { @best is not none }

pub fn Progress.is_at_moon(self) -> Bool { @map.moon.is_reached_by(@attempt.traveler) }

// Fails if the move is refused.
pub fn Progress.make(edit self, move: Move, mover: Mover) {
  proved require not @is_at_moon()

  @go_on_to(@attempt.after(move, mover), :move(move, mover))
}

pub fn Progress.restart(edit self) { @go_on_to(Attempt { traveler: @start }, :restart) }

// Adds a move or a restart to the history, which forgets all that could be redone.
fn Progress.go_on_to(edit self, take after: Attempt, cause: Cause) {
  proved require leads_to(Change { before: @attempt, cause }, after, @map.moon, @start)
  proved require after.traveler.max_layers == @map.max_layers

  if cause is :move(_, _) { @best = best_after(after, @map.moon, @best) }
  @earlier.push(Change { before: replace(edit @attempt, after), cause })
  @later.clear()
}

fn Attempt.after(self, move: Move, mover: Mover) -> Attempt {
  traveler = moved(copy @traveler, move)
  Attempt { traveler, moves: @moves + 1, is_own: @is_own and mover is :player }
}

fn moved(take traveler: Journey, move: Move) -> Journey {
  traveler.make(move)
  traveler
}

// The best once a move has led to this attempt.
fn best_after(attempt: Attempt, moon: Moon, best: Size?) -> Size? {
  if not attempt.is_own or not moon.is_reached_by(attempt.traveler) { return best }
  min(attempt.moves, best else attempt.moves)
}

pub fn Progress.undo(edit self) {
  change = @earlier.pop() else return
  @later.push(Undone { cause: change.cause, after: replace(edit @attempt, change.before) })
}

pub fn Progress.redo(edit self) {
  Undone { cause, after } = @later.pop() else return
  if cause is :move(_, _) { @best = best_after(after, @map.moon, @best) }
  @earlier.push(Change { before: replace(edit @attempt, after), cause })
}
