// Runs the built program with 10,000 moves kept on every map, and then with as many undone.
//
// `stet test --scripts` passes a development build, which starts about ten times slower. So the
// times are checked only with IS_TIMED=true, for which PROGRAM should be what `stet build` made.
import io
import settings
import ../src/atlas { maps }
import ../src/paper_map { PaperMap }
import ../src/progress { Cause, Record }
import ../src/save_format { Saved }
import ./game { Game }

// A fold is the slowest move to make again, and takes the most memory.
fn folding_and_unfolding(map: PaperMap) -> Record {
  for crease in 0..map.creases.size {
    var traveler = map.begin()
    traveler.fold(crease) catch _ { continue }
    causes = List.filled_by(10_000, at => {
      Cause.move(if at % 2 == 0 { :fold(crease) } else { :unfold }, :player)
    })

    return Record { causes, best: none }
  }

  panic("{map.title} can't be folded at its start")
}

fn check_time(what: Str, limit: Duration, since: MonotonicTime) {
  time = Clock.monotonic() - since
  if settings.bool("IS_TIMED") == true and time > limit { panic("{what} took {time}") }
}

fn all_undone(record: Record) -> Record {
  Record { ..record, causes: [], undone: record.causes.reversed() }
}

fn main() {
  program = settings.text("PROGRAM") else panic("PROGRAM isn't set")
  io.make_folders("long")
  saved = Saved { level_number: 9, maps: maps.map(folding_and_unfolding) }
  io.save("long/save", save_format.encode(saved))

  started = Clock.monotonic()
  var sitting = Game.start("{program} --save long")
  sitting.press("", "Moves 10000")
  check_time("starting", 1s, started)

  typed = Clock.monotonic()
  for count in 1..=200 {
    sitting.press(if count % 2 == 1 { "s" } else { "w" }, "Moves {10_000 + count}")
  }

  check_time("200 keys", 30ms * 200, typed)  // That's as fast as a held key repeats.
  sitting.quit()

  var again = Game.start("{program} --save long")
  again.press("", "Moves 10200")
  again.press("n", "Moves 10000")
  again.quit()

  io.save("long/save", save_format.encode(Saved { ..saved, maps: saved.maps.map(all_undone) }))
  reopened = Clock.monotonic()
  var undone = Game.start("{program} --save long")
  undone.press("", "Moves 0")
  check_time("starting with all undone", 1s, reopened)

  held = Clock.monotonic()
  for count in 1..=50 { undone.press("y", "Moves {count}") }
  check_time("50 redos", 30ms * 50, held)
  undone.quit()
}
