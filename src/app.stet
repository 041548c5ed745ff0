// The state of a sitting: which map is on the desk, and what has been done to it.
import ./atlas { levels }
import ./geometry { Surface }
import ./journey { Journey, Move, Refusal }
import ./level { Level, is_start_of }
import ./motion
import ./picture { Picture }
import ./rules

type Cause = own_move | shown_move | restart

// Something that can be undone.
data Change { before: Journey, cause: Cause }

pub type App {
  pub readonly level_number: Size,
  pub readonly traveler: Journey,
  // Why the last move wasn't made.
  pub readonly refusal: Refusal? = none,
  // The maps whose moon has been earned.
  pub readonly finished: Set<Size> = Set(),
  // What's left to show of the paper's last motion. The move itself has already been made.
  pub readonly frames: List<Picture> = [],
  // The player is looking at the surface that she isn't on.
  pub readonly is_peeking: Bool = false,
  // The rest of the way to the moon, while it's being shown.
  pub readonly tour: List<Move> = [],
  earlier: List<Change> = [],
}
  claim @level_number < levels.size
  // The paper takes as many layers as its map says, even after an undo.
  claim @traveler.max_layers == levels[@level_number].max_layers
  claim every change in @earlier { change.before.max_layers == @traveler.max_layers }
  // Only the player's own move earns a moon, and nothing takes one away.
  claim every method except [play] { identical(@finished, old @finished) }
  // Looking, and the passing of a motion, change nothing in the game.
  claim every method except [
    play,
    make,
    start_tour,
    continue_tour,
    undo,
    restart,
    next_level,
    previous_level,
    open,
  ] {
    @traveler == old @traveler and @earlier == old @earlier and @level_number == old @level_number
  }

pub fn App.new() -> App {
  claim result.level_number == 0 and is_start_of(result.traveler, levels[0])
  claim result.finished.is_empty()

  App { level_number: 0, traveler: levels[0].begin() }
}

pub fn App.level(self) -> read Level { levels[@level_number] }

pub fn App.is_at_moon(self) -> Bool { @level().moon.is_reached_by(@traveler) }

// The attempt is the moves since the last restart.
fn App.is_own_attempt(self) -> Bool {
  claim result == every at, change in @earlier {
    if change.cause is :shown_move {
      any later in at + 1..@earlier.size { @earlier[later].cause is :restart }
    }
  }

  @earlier.last_where(change => change.cause != :own_move)?.cause != :shown_move
}

// Makes a move that the player chose.
pub fn App.play(edit self, move: Move) {
  spec is_heeded = not (old @is_peeking) and not (old self).is_at_moon()
  claim if is_heeded and rules.is_allowed(old @traveler, move) {
    rules.has_taken_effect(old @traveler, move, @traveler)
      and rules.changes_nothing_else(old @traveler, move, @traveler)
      and @earlier == old @earlier + [Change { before: old @traveler, cause: :own_move }]
  } else {
    @traveler == old @traveler and @earlier == old @earlier
  }

  claim if is_heeded {
    (@refusal is none) == rules.is_allowed(old @traveler, move)
      and if @refusal is some(reason) { rules.is_refused_for(old @traveler, move, reason) }
  }

  claim @level_number == old @level_number and not @is_peeking
  claim every number: Size {
    @finished.has(number)
      == ((old @finished).has(number)
        or (is_heeded and number == @level_number and @is_at_moon() and @is_own_attempt()))
  }

  if @is_peeking { return @peek() }
  if @is_at_moon() { return }

  @make(move, :own_move)
  if @is_at_moon() and @is_own_attempt() { @finished.add(@level_number) }
}

fn App.make(edit self, move: Move, cause: Cause) {
  before = copy @traveler
  @settle()
  @traveler.make(move) catch reason {
    @refusal = reason
    return
  }

  @frames = motion.of_move(before, move, @traveler)
  @earlier.push(Change { before, cause })
}

pub fn App.start_tour(edit self) {
  claim @earlier == old @earlier + [Change { before: old @traveler, cause: :restart }]

  @restart()
  @tour = @level().solution()
}

pub fn App.continue_tour(edit self) {
  // The tour never moves her without leaving its mark on the attempt.
  claim (@traveler == old @traveler and @earlier == old @earlier)
    or @earlier == old @earlier + [Change { before: old @traveler, cause: :shown_move }]

  if not @tour.is_empty() { @make(@tour.remove(0), :shown_move) }
}

pub fn App.stop_tour(edit self) { @tour.clear() }

// Clears away what the last key left on the screen, so that no key has to wait for it.
fn App.settle(edit self) {
  @refusal = none
  @frames.clear()
  @is_peeking = false
}

pub fn App.surface_shown(self) -> Surface {
  if @is_peeking { @traveler.surface.other() } else { @traveler.surface }
}

// Turns the paper over for a look, or back again.
pub fn App.peek(edit self) {
  @refusal = none
  @frames = motion.turning_over(@traveler, @surface_shown())
  @is_peeking = not @is_peeking
}

pub fn App.next_frame(edit self) {
  if not @frames.is_empty() { @frames.remove(0) }
}

pub fn App.undo(edit self) {
  claim if (old @earlier).is_empty() {
    @traveler == old @traveler and @earlier.is_empty()
  } else {
    (old @earlier).last() is some(change)
      and old @earlier == @earlier + [change]
      and @traveler == change.before
  }

  @settle()
  if @earlier.pop() is some(change) { @traveler = change.before }
}

// This can be undone too, in case the key was pressed by mistake.
pub fn App.restart(edit self) {
  claim @level_number == old @level_number and is_start_of(@traveler, levels[@level_number])
  claim @earlier == old @earlier + [Change { before: old @traveler, cause: :restart }]

  @settle()
  fresh = @level().begin()
  @earlier.push(Change { before: replace(edit @traveler, fresh), cause: :restart })
}

pub fn App.next_level(edit self) { @open((@level_number + 1) % levels.size) }

pub fn App.previous_level(edit self) { @open((@level_number - 1).floor_mod(levels.size)) }

fn App.open(edit self, level_number: Size) {
  claim @level_number == level_number and is_start_of(@traveler, levels[level_number])
  claim @earlier.is_empty()

  self = App { level_number, traveler: levels[level_number].begin(), finished: @finished }
}
