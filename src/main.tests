// These tests run the real main on a fake terminal. Time is simulated, so waiting takes no time.
import sockets { FakeSignals }
import system { FakeDisk, FakeEnv, FakeLog, FakeStdin, FakeStdout }
import unix { FakeTerminal }
import extra/tui

fn with_home() -> FakeEnv {
  var env = FakeEnv.new()
  env.vars["HOME"] = "/home/player"
  env
}

with Env = with_home(),
  Fs, Disk, FileInfo, FileControl = FakeDisk.new(),
  Log = FakeLog.new(),
  Signals = FakeSignals.new(),
  Stdin = FakeStdin { input: [], stays_open: true },
  Stdout, Console = FakeStdout.new(),
  Terminal = FakeTerminal.new()

test "q quits, and the terminal is put back" {
  // If the q were lost, the program would rightly keep running.
  run_as_written()
  Stdin.after(1s, "1")
  Stdin.after(2s, "q")
  expect main() == 0 and Terminal.mode is :normal
  expect Stdout.out.contains("Fold and Walk")
}

test "Ctrl-C isn't a success" {
  run_as_written()
  Stdin.after(1s, each("\x03", "?\x03"))
  expect main() == 130
}

test "the terminal is put back after SIGTERM" {
  run_as_written()  // If the signal were lost, the program would rightly keep running.
  Signals.after(1s, :term)
  _ = main()
  expect Terminal.mode is :normal and Signals.exit_signal == :term
}

test "it says so if there's no terminal" {
  Terminal.attached = false
  expect main() == 1 and Log.lines.any(line => line.contains("can't use the terminal"))
}

test "the game follows the terminal's size" {
  run_as_written()
  Terminal.after(1s, 79, 24)
  Stdin.after(2s, "n")
  Terminal.after(3s, 80, 24)
  Stdin.after(4s, "wwdd1dds")
  Stdin.after(5s, "q")
  expect main() == 0
  expect Stdout.out.contains("She reaches up") and not Stdout.out.contains("Bridge")
}

test "Ctrl-C works in a window that's too small" {
  run_as_written()
  Terminal.columns = 79
  Stdin.after(1s, "\x03")
  expect main() == 130
}

test "with 16 colors, walls and water have patterns, and the key help isn't dark blue" {
  run_as_written()
  Env.vars["TERM"] = "xterm"
  Stdin.after(1s, each("nnnnn", "nnnnn\t"))
  Stdin.after(2s, "q")
  expect main() == 0

  var screen = tui.Pane.new(80, 24, 0)
  _ = screen.push(Stdout.out.cut_bytes("\x1b[?1049l").0)  // That leaves the full screen.
  runs = screen.frame(0).runs().flat_map(row => row)
  patterns = runs.filter(run => run.text.chars.any(char => char is '┴' | '┬' | '~'))
  expect not patterns.is_empty()
  for run in patterns { expect run.style.color != run.style.background }

  help = runs.last_where(run => run.text.contains("walk")) else panic("there's no key help")
  expect help.style.color != :blue and help.style.background == :black
}

test "--no-save neither reads the save nor writes anything" {
  run_as_written()
  Env.arguments = ["--no-save"]
  Fs.files["/home/player/.local/state/fold-and-walk/save"] = []
  Stdin.after(1s, "wwdd1dds")
  Stdin.after(3s, "q")
  expect main() == 0 and Fs.changes_tried == 0
}
