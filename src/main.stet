// fold-and-walk
//
// Runs the game on the whole terminal until the player quits.
import cli
import io
import screen_io { ScreenIo }
import settings
import tasks
import terminal
import extra/term_ui as ui
import ./app { App }
import ./autosave { Autosave }
import ./store { Problem, Store }
import ./view

// Fold a paper map, and walk across its layers to the moon.
data Options {
  save: cli.File?,  // keep the save in DIR, in place of fold-and-walk in your state folder
  no_save: Bool,    // play a new game, and read and write no file
} where save is none or not no_save, "--save and --no-save can't be given together"

Options is cli.Cli { save as "--save DIR" }

// How long the program has to finish after a signal such as SIGTERM.
const time_to_stop = 5s

fn run_view(edit app: App) -> ui.Ending {
  options = ui.Options { uses_mouse: false, redraw_on: autosave.status_changed }
  ui.run(edit app, options, (edit draft, edit provider) => with ui.View = edit provider {
    view.show(edit draft, ScreenIo.size(), ScreenIo.palette(), Autosave.failure() is not none)
    Autosave.offer(draft)
  })
}

// Takes over the terminal, runs the view until it ends, saves, and then puts the terminal back.
fn run_on_screen(edit app: App, edit store: Store?) -> ui.Ending {
  (ending, received) = terminal.full_screen(time_to_stop, screen => with ScreenIo = screen.io() {
    how = tasks.cancel_when_with(edit store, () => run_view(edit app), autosave.keep_up)

    // Signals are still caught here, so one that comes just after q can't cut this short.
    as_cleanup(() => autosave.catch_up(edit store, app))
    how
  })

  // If a signal stopped the program, it exits by that signal once main has returned.
  if received is some(signal) { Signals.exit_with_signal(signal) }
  ending
}

fn play(take app: App, take store: Store?) -> u8 {
  with Autosave = autosave.Mailbox.new() {
    ending: ui.Ending? = run_on_screen(edit app, edit store) catch e {
      Log.line("fold-and-walk: can't use the terminal: {e}")
      none
    }

    failure = Autosave.failure()
    if failure is some(e) { Log.line("fold-and-walk: couldn't save {e}") }
    match ending {
      some(:quit) => if failure is none { 0 } else { 1 }
      some(:interrupted) => 130  // as a shell reports Ctrl-C
      none => 1
    }
  }
}

// A relative XDG_STATE_HOME counts as not set, or each working folder would have its own save.
fn state_folder() -> Path? {
  state_home = try settings.text("XDG_STATE_HOME")
  if state_home.starts_with("/") { settings.path("XDG_STATE_HOME/fold-and-walk") } else { none }
}

fn save_folder(options: Options) -> Path {
  options.save?.path()
    else state_folder()
    else settings.path("HOME/.local/state/fold-and-walk")
    else fail Problem.no_folder
}

fn resume(folder: Path) -> u8 {
  var store = Store.open(folder)
  play(store.load(), take store)
}

fn main() -> u8 {
  options = cli.read<Options>("fold-and-walk") catch e { return cli.report(e) }
  if options.no_save { return play(App.new(), none) }

  resume(save_folder(options)) catch e {
    io.report(1, "fold-and-walk: {e}. To play without saving, use --no-save")
  }
}
