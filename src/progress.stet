// All that has been done on one map: the attempt, what can be undone, and its best.
import ./journey { Journey, Move }
import ./level { Level, is_start_of }

pub type Mover = player | tour

pub type Cause = move(Move, Mover) | restart

// Where the moves since the last restart have led.
pub data Attempt {
  traveler: Journey,
  moves: Size = 0,
  // None of them was shown.
  is_own: Bool = true,
}

// Something that can be undone.
pub data Change { before: Attempt, cause: Cause }

pub type Progress {
  pub readonly map: Frozen<Level>,
  // Every restart shares this one's paper.
  pub readonly start: Journey,
  pub readonly attempt: Attempt,
  pub readonly earlier: List<Change> = [],
  // The fewest moves of any attempt that has earned the moon.
  pub readonly best: Size? = none,
}
  claim is_start_of(@start, @map) and @start.max_layers == @map.max_layers
  // The paper takes as many layers as its map says, even after an undo.
  claim @attempt.traveler.max_layers == @map.max_layers
  claim every change in @earlier { change.before.traveler.max_layers == @map.max_layers }

pub fn Progress.new(take map: Level) -> Progress {
  start = map.begin()
  Progress { map: Frozen.of(map), start, attempt: Attempt { traveler: start } }
}

pub fn Progress.is_earned(self) -> Bool { @best is not none }

pub fn Progress.is_at_moon(self) -> Bool { @map.moon.is_reached_by(@attempt.traveler) }

// Fails if the move is refused.
pub fn Progress.make(edit self, move: Move, mover: Mover) {
  proved require not @is_at_moon()

  after = @attempt.after(move, mover)
  if after.is_own and @map.moon.is_reached_by(after.traveler) {
    @best = min(after.moves, @best else after.moves)
  }

  @earlier.push(Change { before: replace(edit @attempt, after), cause: :move(move, mover) })
}

fn Attempt.after(self, move: Move, mover: Mover) -> Attempt {
  var traveler = @traveler
  traveler.make(move)
  Attempt { traveler, moves: @moves + 1, is_own: @is_own and mover is :player }
}

pub fn Progress.restart(edit self) {
  fresh = Attempt { traveler: @start }
  @earlier.push(Change { before: replace(edit @attempt, fresh), cause: :restart })
}

pub fn Progress.undo(edit self) {
  if @earlier.pop() is some(change) { @attempt = change.before }
}

// What's saved of a map. It has moves and not positions, since the map may be redrawn.
pub data Record { causes: List<Cause>, best: Size? }

pub fn Progress.record(self) -> Record {
  Record { causes: @earlier.map(change => change.cause), best: @best }
}

// Makes the kept moves again. If they can't all be made, only the best is kept.
pub fn Progress.restore(take map: Level, record: Record) -> Progress {
  afresh = Progress { ..Progress.new(map), best: record.best }
  var progress = copy afresh
  for cause in record.causes {
    match cause {
      :move(_, _) if progress.is_at_moon() => return afresh
      :move(move, mover) => progress.make(move, mover) catch _ { return afresh }
      :restart => progress.restart()
    }
  }

  progress
}
