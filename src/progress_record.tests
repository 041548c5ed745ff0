import ./atlas { maps }
import ./geometry { Place }
import ./paper_map { Moon }

// She makes this many moves of the first map's way, restarts, and takes a step.
fn played(moves: Size) -> Progress {
  var progress = Progress.new(maps[0])
  for move in maps[0].way()[..moves] { progress.make(move, :player) }
  progress.restart()
  progress.make(:walk(:west), :player)
  progress
}

// The first map, with its moon two steps along the way.
fn with_nearer_moon() -> PaperMap {
  PaperMap { ..maps[0], moon: Moon { place: Place { x: 1, y: 1 }, height: 1 } }
}

test "a map that no longer takes all its kept moves starts afresh, and keeps its best" {
  redrawn = each(
    PaperMap { ..maps[0], drawing: maps[0].drawing.replace("T...~~", "T.#.~~") },
    PaperMap { ..maps[0], creases: [] },
    with_nearer_moon(),  // She can't walk on from the moon.
  )

  before = played(each(7, 8))
  after = Progress.restore(redrawn, before.record())
  expect after.attempt == Attempt { traveler: redrawn.begin() } and after.earlier.is_empty()
  expect after.best == before.best
}

test "moves that can still be made are made on the new drawing" {
  redrawn = PaperMap { ..maps[0], drawing: maps[0].drawing.replace("TT.....TTT", "TT..#..TTT") }
  before = played(8)
  var after = Progress.restore(redrawn, before.record())
  expect after.record() == before.record()

  after.undo()
  after.undo()
  expect after.is_at_moon() and after.attempt.traveler.sheet == redrawn.begin().sheet
}

test "the player's kept moves earn a moon that they now reach" {
  expect Progress.restore(with_nearer_moon(), played(2).record()).best == 2
}

fn Progress.after_undoing(self, count: Size) -> Progress {
  var progress = copy self
  for _ in 0..count { progress.undo() }
  progress
}

test "what was undone is kept with the map" {
  before = played(8).after_undoing(each(0..=10))
  expect before.earlier.size + before.later.size == 10
  expect Progress.restore(maps[0], before.record()) == before
}

test "a map that refuses only an undone move keeps its attempt, and has nothing to redo" {
  // On either, the first of the undone moves can still be made.
  redrawn = each(PaperMap { ..maps[0], creases: [] }, with_nearer_moon())
  record = played(7).after_undoing(8).record()
  after = Progress.restore(redrawn, record)
  expect after.attempt.moves == 1 and after.record() == Record { ..record, undone: [] }
}

test "a map that starts afresh has nothing to redo, even if that could be made" {
  record = played(8).after_undoing(each(1, 2)).record()
  after = Progress.restore(PaperMap { ..maps[0], creases: [] }, record)
  expect after.record() == Record { causes: [], best: 8, undone: [] }
}

test "undone moves that now reach the moon earn it only when they're redone" {
  var after = Progress.restore(with_nearer_moon(), played(2).after_undoing(4).record())
  after.redo()
  expect after.best is none
  after.redo()
  expect after.is_at_moon() and after.best == 2
}
