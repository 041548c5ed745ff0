// fold-and-walk
//
// Runs the game on the whole terminal until the player quits.
import cli
import io
import screen_io { ScreenIo }
import settings
import terminal
import extra/term_ui as ui
import ./app { App }
import ./store { Problem, Store }
import ./view

// Fold a paper map, and walk across its layers to the moon.
data Options {
  save: cli.File?,  // keep the save in DIR, in place of fold-and-walk in your state folder
  no_save: Bool,    // play a new game, and read and write no file
} where save is none or not no_save, "--save and --no-save can't be given together"

Options is cli.Cli { save as "--save DIR" }

// How long the program has to finish after a signal such as SIGTERM.
const time_to_stop = 5s

// Takes over the terminal, runs the view until it ends, saves, and then puts the terminal back.
fn play(take app: App, keeper: Store?) -> u8 {
  var failure: io.Error? = none
  at_start = app.saved()
  (ending, received) = terminal.full_screen(time_to_stop, screen => with ScreenIo = screen.io() {
    how = run_view(edit app)

    // Signals are still caught here, so one that comes just after q can't cut this short.
    if keeper is some(kept) and app.saved() != at_start {
      as_cleanup(() => kept.save(app.saved())) catch e { failure = e }
    }

    how
  }) catch e {
    return io.report(1, "fold-and-walk: can't use the terminal: {e}")
  }

  // If a signal stopped the program, it exits by that signal once main has returned.
  if received is some(signal) { Signals.exit_with_signal(signal) }
  if failure is some(e) { Log.line("fold-and-walk: couldn't save {e}") }
  match ending {
    :quit => if failure is none { 0 } else { 1 }
    :interrupted => 130  // as a shell reports Ctrl-C
  }
}

fn run_view(edit app: App) -> ui.Ending {
  options = ui.Options { uses_mouse: false }
  ui.run(edit app, options, (edit draft, edit provider) => with ui.View = edit provider {
    view.show(edit draft, ScreenIo.size(), ScreenIo.palette())
  })
}

fn save_folder(options: Options) -> Path {
  options.save?.path()
    else settings.path("XDG_STATE_HOME/fold-and-walk")
    else settings.path("HOME/.local/state/fold-and-walk")
    else fail Problem.no_folder
}

fn resume(folder: Path) -> u8 {
  keeper = Store.open(folder)
  play(if keeper.load() is some(saved) { App.restore(saved) } else { App.new() }, take keeper)
}

fn main() -> u8 {
  options = cli.read<Options>("fold-and-walk") catch e { return cli.report(e) }
  if options.no_save { return play(App.new(), none) }

  resume(save_folder(options)) catch e {
    io.report(1, "fold-and-walk: {e}. To play without saving, use --no-save")
  }
}
