// What the tests in this folder share. They run the real main on a simulated machine, which has a
// disk of its own.
import io
import extra/tui
import server/scenarios {
  HostProcess, becomes_true, main_host, read_file_bytes, run_command, start_command, wait,
}
import ../main
import ../scenes { score }

// Runs the scene on a new machine, which has these variables and files.
pub fn on_machine(settings: [Str] = [], files: [(Str, [u8])] = [], scene: fn()) {
  scenarios.run(main.main, autostart: false, settings: settings, files: files, scene)
}

// Does what the player might do to the files, from another window.
pub fn by_hand<T>(action: fn() -> T fails io.Error) -> T {
  main_host().run_function(() => action() catch e { panic("{e}") })
}

// The save in the folder that a Sitting has unless it's given another.
pub fn kept_save() -> List<u8> { read_file_bytes("kept/save") else panic("there's no save") }

// With these arguments, the game doesn't start, and gives this reason.
pub fn expect_refusal(arguments: Str, reason: Str) {
  result = run_command(arguments)
  expect result.exit_code == 1 and result.stdout == ""
  expect result.stderr == "fold-and-walk: {reason}. To play without saving, use --no-save\n"
}

// A game that's running on a terminal.
pub data Sitting { process: HostProcess }

pub fn Sitting.new(arguments: Str = "--save kept") -> Sitting {
  sitting = Sitting { process: start_command(arguments, has_terminal: true) }
  expect becomes_true(1s, () => sitting.shows("Fold and Walk"))
  sitting
}

pub fn Sitting.screen(self) -> Text {
  var pane = tui.Pane.new(80, 24, 0)
  _ = pane.push(@process.terminal_output().bytes)
  pane.frame(0).text()
}

pub fn Sitting.screen_at_rest(self) -> Text {
  wait(1s)
  @screen()
}

pub fn Sitting.shows(self, words: Str) -> Bool { @screen().contains(words) }

pub fn Sitting.score(self) -> Text { score(@screen()) }

// Types the keys, and returns the score after a pause.
pub fn Sitting.press(self, keys: Str, pause: Duration = 20ms) -> Text {
  @process.type_text(keys)
  wait(pause)
  @score()
}

// Types the keys, and returns the score once they've had time to be saved.
pub fn Sitting.press_and_wait(self, keys: Str) -> Text { @press(keys, pause: 2s) }

// Asks for the way, and waits until she is at the moon.
pub fn Sitting.watch(self) {
  _ = @press("?", pause: 4s)
  expect @shows("She reaches up")
}

// Returns the exit code.
pub fn Sitting.quit(self) -> Int? {
  @process.type_text("q")
  @process.wait_for_exit(5s)
}

pub fn Sitting.reopen(edit self) {
  expect @quit() == 0
  self = Sitting.new()
}
