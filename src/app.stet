// The state of a sitting: what has been done on each map, and which one is being played.
import ./atlas { maps }
import ./geometry { Surface }
import ./journey { Journey, Move, Refusal }
import ./motion
import ./paper_map { PaperMap, is_start_of }
import ./picture { Picture }
import ./progress { Cause, Change, Mover, Progress, Undone }
import ./rules
import ./save_format { Saved }

// Why a key did nothing.
pub type KeyRefusal = move(Refusal) | nothing_to_redo

pub type App {
  pub readonly map_number: Size,
  // One for each map. The App is copied for every key and frame, which mustn't copy their
  // histories.
  pub readonly progress: List<Frozen<Progress>>,
  // Why the last move or redo wasn't made.
  pub readonly refusal: KeyRefusal? = none,
  // What's left to show of the paper's last motion. The move itself has already been made.
  pub readonly frames: List<Picture> = [],
  // The player is looking at the surface that she isn't on.
  pub readonly is_peeking: Bool = false,
  // The rest of the way to the moon, while it's being shown.
  pub readonly way_left: List<Move> = [],
}
  claim @map_number < maps.size and @progress.size == maps.size
  claim every number, kept in @progress { kept.map.value == maps[number] }
  // Nothing touches a map that isn't being played.
  claim every method {
    every number, kept in @progress { number == old @map_number or kept == (old @progress)[number] }
  }
  // Only the player's own move, new or redone, earns a moon or changes a best.
  claim every method except [play, make, redo] {
    every number, kept in @progress { kept.best == (old @progress)[number].best }
  }
  // Nothing takes a moon away, or makes a best worse.
  claim every method {
    every number, kept in old @progress {
      if kept.best is some(before) { @progress[number].best is some(after) and after <= before }
    }
  }
  // Looking, the passing of a motion and turning to another map change nothing on any map.
  claim every method except [play, make, show_way, continue_way, undo, redo, restart] {
    @progress == old @progress
  }
  claim every method except [next_map, previous_map, open] { @map_number == old @map_number }

pub fn App.new() -> App {
  claim result.map_number == 0
  claim every number, kept in result.progress {
    is_start_of(kept.attempt.traveler, maps[number])
      and kept.earlier.is_empty()
      and kept.best is none
  }

  App { map_number: 0, progress: maps.map(map => Frozen.of(Progress.new(map))) }
}

// The game without what a save leaves out.
pub fn App.at_rest(self) -> App { App { map_number: @map_number, progress: @progress } }

pub fn App.saved(self) -> Saved {
  Saved { level_number: @map_number, maps: @progress.map(kept => kept.record()) }
}

pub fn App.restore(saved: Saved) -> App {
  progress = List.filled_by(maps.size, number => {
    Frozen.of(Progress.restore(maps[number], saved.maps[number]))
  })

  App { map_number: saved.level_number, progress }
}

// A save can always be read, and brings back which map was being played, and all that was done on
// every map.
pub fn restoring_undoes_saving(game: App) -> Bool {
  claim succeeds and result

  file = save_format.encode(game.saved())
  restored = App.restore(save_format.decode(file))
  restored.map_number == game.map_number and restored.progress == game.progress
}

pub fn App.map(self) -> read PaperMap { maps[@map_number] }

// What has been done on the map that's being played.
pub fn App.current(self) -> read Progress { @progress[@map_number].value }

pub fn App.traveler(self) -> read Journey { @current().attempt.traveler }

pub fn App.is_at_moon(self) -> Bool { @current().is_at_moon() }

// One more thing can be undone, which would bring back the attempt as it was.
spec fn is_recorded(before: Progress, cause: Cause, after: Progress) -> Bool {
  after.earlier == before.earlier + [Change { before: before.attempt, cause }]
}

// The same, for a new move or restart, which forgets all that could be redone.
spec fn is_newly_recorded(before: Progress, cause: Cause, after: Progress) -> Bool {
  is_recorded(before, cause, after) and after.later.is_empty()
}

// A move that leaves her at the moon, in the player's own attempt, makes that attempt's length the
// best, unless the best is fewer already. Otherwise the best stays as it was.
spec fn has_right_best(before: Progress, is_move: Bool, after: Progress) -> Bool {
  if is_move and after.is_at_moon() and after.attempt.is_own {
    after.best == match before.best {
      some(best) if best < after.attempt.moves => best
      else => after.attempt.moves
    }
  } else {
    after.best == before.best
  }
}

// Makes a move that the player chose.
pub fn App.play(edit self, move: Move) {
  spec before = (old self).traveler()
  spec is_heeded = not (old @is_peeking) and not (old self).is_at_moon()
  spec is_made = is_heeded and rules.is_allowed(before, move)
  claim if is_made {
    rules.has_taken_effect(before, move, @traveler())
      and rules.changes_nothing_else(before, move, @traveler())
      and is_newly_recorded((old self).current(), :move(move, :player), @current())
  } else {
    @progress == old @progress
  }

  claim if is_heeded {
    if rules.is_allowed(before, move) {
      @refusal is none
    } else {
      @refusal is some(:move(reason)) and rules.is_refused_for(before, move, reason)
    }
  }

  claim not @is_peeking
  claim has_right_best((old self).current(), is_heeded, @current())

  if @is_peeking { return @peek() }
  @make(move, :player)
}

fn App.make(edit self, move: Move, mover: Mover) {
  if @is_at_moon() { return }

  before = copy @traveler()
  @settle()
  @progress[@map_number].edit_value(current => current.make(move, mover)) catch reason {
    @refusal = :move(reason)
    return
  }

  @frames = motion.of_move(before, move, @traveler())
}

pub fn App.show_way(edit self) {
  claim is_newly_recorded((old self).current(), :restart, @current())

  @restart()
  @way_left = @map().way()
}

pub fn App.continue_way(edit self) {
  // The way never moves her without leaving its mark on the attempt.
  claim @progress == old @progress
    or ((old @way_left).first() is some(move)
      and is_newly_recorded((old self).current(), :move(move, :tour), @current())
      and not @current().attempt.is_own)

  if not @way_left.is_empty() { @make(@way_left.remove(0), :tour) }
}

pub fn App.stop_way(edit self) { @way_left.clear() }

// Clears away what the last key left on the screen, so that no key has to wait for it.
fn App.settle(edit self) {
  @refusal = none
  @frames.clear()
  @is_peeking = false
}

pub fn App.surface_shown(self) -> Surface {
  if @is_peeking { @traveler().surface.other() } else { @traveler().surface }
}

// Turns the paper over for a look, or back again.
pub fn App.peek(edit self) {
  @refusal = none
  @frames = motion.turning_over(@traveler(), @surface_shown())
  @is_peeking = not @is_peeking
}

pub fn App.next_frame(edit self) {
  if not @frames.is_empty() { @frames.remove(0) }
}

pub fn App.undo(edit self) {
  spec before = (old self).current()
  claim match before.earlier.last() {
    none => @current() == before
    some(change) => before.earlier == @current().earlier + [change]
      and @current().attempt == change.before
      and @current().later == before.later + [Undone { cause: change.cause, after: before.attempt }]
  }

  @settle()
  @progress[@map_number].edit_value(current => current.undo())
}

pub fn App.redo(edit self) {
  spec before = (old self).current()
  claim match before.later.last() {
    none => @current() == before and @refusal == :nothing_to_redo
    some(undone) => before.later == @current().later + [undone]
      and @current().attempt == undone.after
      and is_recorded(before, undone.cause, @current())
      and @refusal is none
  }

  claim not @is_peeking

  spec is_move = before.later.last() is some(redone) and redone.cause is :move(_, _)
  claim has_right_best(before, is_move, @current())

  @settle()
  next = @current().later.last() else {
    @refusal = :nothing_to_redo
    return
  }

  if next.cause is :move(move, _) {
    @frames = motion.of_move(@traveler(), move, next.after.traveler)
  }

  @progress[@map_number].edit_value(current => current.redo())
}

// Undoing any number of moves and restarts, and redoing as many, leaves every map as it was.
pub fn redoing_reverses_undoing(edit game: App, count: Size) {
  require count <= game.current().earlier.size

  claim game.map_number == old game.map_number and game.progress == old game.progress

  if count == 0 { return }
  game.undo()
  redoing_reverses_undoing(edit game, count - 1)
  game.redo()
}

// This can be undone too, in case the key was pressed by mistake.
pub fn App.restart(edit self) {
  claim is_start_of(@traveler(), maps[@map_number])
  claim is_newly_recorded((old self).current(), :restart, @current())

  @settle()
  @progress[@map_number].edit_value(current => current.restart())
}

pub fn App.next_map(edit self) { @open((@map_number + 1) % maps.size) }

pub fn App.previous_map(edit self) { @open((@map_number - 1).floor_mod(maps.size)) }

fn App.open(edit self, map_number: Size) {
  require map_number < maps.size

  claim @map_number == map_number

  self = App { map_number, progress: @progress }
}
