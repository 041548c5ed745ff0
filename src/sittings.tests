// Whole sittings of the real main, on a simulated machine that has a disk of its own.
import file_details
import extra/tui
import server/scenarios {
  HostProcess, becomes_true, main_host, read_file_bytes, run_command, start_command, wait,
  write_file,
}
import ./main

// A game that's running on a terminal.
pub data Sitting { process: HostProcess }

pub fn Sitting.new(arguments: Str = "--save kept") -> Sitting {
  sitting = Sitting { process: start_command(arguments, has_terminal: true) }
  expect becomes_true(1s, () => sitting.shows("Fold and Walk"))
  sitting
}

pub fn Sitting.screen(self) -> Text {
  var pane = tui.Pane.new(80, 24, 0)
  _ = pane.push(@process.terminal_output().bytes)
  pane.frame(0).text()
}

pub fn Sitting.shows(self, words: Str) -> Bool { @screen().contains(words) }

// The words below the paper, such as "Moves 5 Best 8".
pub fn Sitting.score(self) -> Text {
  @screen().lines()[18].first_bytes(52).words().list().join(" ")
}

// Types the keys, and returns the score.
pub fn Sitting.press(self, keys: Str) -> Text {
  @process.type_text(keys)
  wait(20ms)
  @score()
}

pub fn Sitting.quit(self) -> Int? {
  @process.type_text("q")
  @process.wait_for_exit(5s)
}

fn Sitting.reopen(edit self) {
  expect @quit() == 0
  self = Sitting.new()
}

fn Sitting.watch(self) {
  @process.type_text("?")
  wait(4s)
  expect @shows("She reaches up")
}

test "each map's attempt, and all that can be undone, outlast a sitting" with scenarios {
  scenarios.run(main.main, autostart: false, () => {
    var game = Sitting.new()
    start = game.screen()
    folded = ["wwdd1", "nsdd1"].map(keys => {
      _ = game.press(keys)
      wait(1s)
      game.screen()
    })

    expect game.press("b") == "Moves 5" and game.screen() == folded[0]
    game.reopen()
    expect game.screen() == folded[0]
    expect game.press("zzzzzz") == "Moves 0" and game.screen() == start
    expect game.press("n") == "Moves 4" and game.screen() == folded[1]
  })
}

test "a best outlasts a longer win and a sitting" with scenarios {
  scenarios.run(main.main, autostart: false, () => {
    var game = Sitting.new()
    expect game.press("adwwdd1dds") == "Moves 10 Best 10"
    expect game.press("rwwpdz") == "Moves 2 Best 10"
    expect game.press("dd1dds") == "Moves 8 Best 8"
    _ = game.press("radadwwdd1dds")
    game.reopen()
    expect game.score() == "Moves 12 Best 8" and game.shows("She reaches up") and game.shows("● ○")
  })
}

test "a move that was shown is still shown in the next sitting" with scenarios {
  scenarios.run(main.main, autostart: false, () => {
    var game = Sitting.new()
    game.watch()
    _ = game.press("znb")
    game.reopen()
    expect game.press("s") == "Moves 8"
      and game.shows("That way was shown.")
      and not game.shows("●")

    _ = game.press("radwwdd1dds")
    game.watch()
    game.reopen()
    expect game.press("zs") == "Moves 8 Best 10"
  })
}

test "undo goes back through the last sitting's tour, to the player's own attempt" with scenarios {
  scenarios.run(main.main, autostart: false, () => {
    var game = Sitting.new()
    _ = game.press("wwdd1dd")
    game.watch()
    game.reopen()
    expect game.press("z".repeat(9)) == "Moves 7"
    expect game.press("s") == "Moves 8 Best 8" and game.shows("● ○")
  })
}

fn expect_refusal(arguments: Str, reason: Str) {
  result = run_command(arguments)
  expect result.exit_code == 1 and result.stdout == ""
  expect result.stderr == "fold-and-walk: {reason}. To play without saving, use --no-save\n"
}

test "a damaged save is refused, and left as it was" with scenarios {
  scenarios.run(main.main, autostart: false, () => {
    game = Sitting.new()
    _ = game.press("wwdd1dds")
    expect game.quit() == 0

    good = read_file_bytes("kept/save") else panic("there's no save")
    var changed = copy good
    changed[good.size / 2] ^= 1
    damaged: List<(List<u8>, Text)> = [
      (copy good[..good.size - 1], "is cut short"),
      (changed, "is damaged: its bytes have changed"),
      ([], "is empty"),
      (copy "hello".bytes, "is damaged: its bytes have changed"),
    ]

    for (file, reason) in damaged {
      write_file("kept/save", file)
      expect_refusal("--save kept", "the save kept/save {reason}")
      expect read_file_bytes("kept/save") == file
    }

    write_file("kept/save", good)
    expect Sitting.new().score() == "Moves 8 Best 8"
  })
}

test "the game doesn't start without a folder to write in and a save that it can read"
    with scenarios {
  scenarios.run(main.main, autostart: false, files: [("file", ""), ("kept/save/inner", "")], () => {
    expect_refusal("", "there's no folder for the save, since XDG_STATE_HOME and HOME aren't set")
    expect_refusal("--save file", `can't use the folder file: it isn't a folder`)
    expect_refusal("--save kept", `can't read the save "kept/save": it's a folder`)

    main_host()
      .run_function(() => file_details.make_folder("closed", 0o555) catch e { panic("{e}") })
    expect_refusal("--save closed", `can't use the folder closed: access is denied`)
  })
}

test "only one game runs on a folder, and one with --no-save leaves it alone" with scenarios {
  (variable, folder) = each(
    ("XDG_STATE_HOME=/state", "/state/fold-and-walk"),
    ("XDG_STATE_HOME=", "/home/player/.local/state/fold-and-walk"),
  )

  scenarios.run(main.main, autostart: false, settings: ["HOME=/home/player", variable], () => {
    first = Sitting.new("")
    _ = first.press("ww")
    expect_refusal("", "another game is running on the folder {folder}")

    guest = Sitting.new("--no-save")
    expect guest.score() == "Moves 0" and guest.press("wwdd1dds") == "Moves 8 Best 8"
    expect guest.quit() == 0 and first.quit() == 0
    expect read_file_bytes("{folder}/save") is not none

    again = Sitting.new("")
    expect again.score() == "Moves 2" and not again.shows("●")
  })
}

test "--help gives both options, which can't be given together" with scenarios {
  scenarios.run(main.main, autostart: false, () => {
    help = run_command("--help").stdout
    expect help.contains("--save DIR") and help.contains("--no-save")
    expect run_command("--save kept --no-save").exit_code == 2
  })
}
