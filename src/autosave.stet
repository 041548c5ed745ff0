// Saves the game in a task beside the view, so that no key waits for the disk.
import tasks
import ./app { App }
import ./save_format { Saved }
import ./store { Failure, Store }

// Changes that come this close together share a save.
const pause = 200ms

const offered = tasks.Notify.new()

// This is woken when saving begins to fail, or works again.
pub const status_changed = tasks.Notify.new()

pub shared port Autosave = Status { offer, take_offer, is_saved, note, failure }

// After a failure, the disk may have either the old save or the new one.
type Outcome = saved(Saved) | failed(Failure)

pub type Status { last: Outcome, waiting: App? = none }

pub fn Status.new(game: App) -> Status { Status { last: :saved(game.saved()) } }

// The view offers the game whenever it runs, whether or not that has changed.
fn Status.offer(edit self, game: App) {
  @waiting = game.at_rest()
  offered.wake_all()
}

fn Status.take_offer(edit self) -> App? { @waiting.take() }

fn Status.is_saved(self, saved: Saved) -> Bool { @last is :saved(on_disk) and on_disk == saved }

fn Status.note(edit self, take outcome: Outcome) {
  if (outcome is :failed(_)) != (@last is :failed(_)) { status_changed.wake_all() }
  @last = outcome
}

fn Status.failure(self) -> Failure? {
  if @last is :failed(e) { e } else { none }
}

// Saves what's offered, until the task is canceled. With no Store, nothing is saved.
pub fn keep_up(edit keeper: Store?) {
  while offered.wait_for_item(() => Autosave.take_offer()) is :ok(game) {
    catch_up(edit keeper, game)
    if tasks.sleep(pause) is not :woke { return }
  }
}

// Tries to save the game, unless the disk is known to have it.
pub fn catch_up(edit keeper: Store?, game: App) {
  edit folder = keeper else return
  saved = game.saved()
  if Autosave.is_saved(saved) { return }

  folder.save(saved) catch e { return Autosave.note(:failed(e)) }
  Autosave.note(:saved(saved))
}
