// Saves the game in a task beside the view, so that no key waits for the disk.
import tasks
import ./app { App }
import ./store { Failure, Store }

// Changes that come this close together share a save.
const pause = 200ms

const offered = tasks.Notify.new()

// This is woken when saving begins to fail, or works again.
pub const status_changed = tasks.Notify.new()

pub shared port Autosave = Mailbox { offer, take_offer, report, failure }

// What the view and the saving task pass to each other.
pub type Mailbox {
  // The latest game that the task hasn't taken.
  waiting: App? = none,
  // Why the latest try at saving failed, if it did.
  reported: Failure? = none,
}

pub fn Mailbox.new() -> Mailbox { Mailbox {} }

// The view offers the game whenever it runs, whether or not that has changed.
fn Mailbox.offer(edit self, game: App) {
  @waiting = game.at_rest()
  offered.wake_all()
}

fn Mailbox.take_offer(edit self) -> App? { @waiting.take() }

fn Mailbox.report(edit self, take failure: Failure?) {
  if (failure is none) != (@reported is none) { status_changed.wake_all() }
  @reported = failure
}

fn Mailbox.failure(self) -> Failure? { @reported }

// Saves what's offered, until the task is canceled. With no Store, nothing is saved.
pub fn keep_up(edit store: Store?) {
  while offered.wait_for_item(() => Autosave.take_offer()) is :ok(game) {
    catch_up(edit store, game)
    if tasks.sleep(pause) is not :woke { return }
  }
}

// Tries to save the game, and reports how that went.
pub fn catch_up(edit store: Store?, game: App) {
  store?.save(game) catch e { return Autosave.report(e) }
  Autosave.report(none)
}
