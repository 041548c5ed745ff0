// Whole sittings of the real main, on a simulated machine that has a disk of its own.
import file_details
import io
import server/scenarios {
  becomes_true, read_file, read_file_bytes, remove_file, run_command, set_disk_fault, wait,
  write_file,
}
import ./save_format
import ./sittings/sitting { Sitting, by_hand, expect_refusal, kept_save, on_machine }

with scenarios

test "each map's attempt, and all that can be undone, outlast a sitting" {
  on_machine(() => {
    var game = Sitting.new()
    start = game.screen()
    folded = ["wwdd1", "nsdd1"].map(keys => {
      _ = game.press(keys)
      game.screen_at_rest()
    })

    expect game.press("b") == "Moves 5" and game.screen() == folded[0]
    game.reopen()
    expect game.screen() == folded[0]
    expect game.press("zzzzzz") == "Moves 0" and game.screen() == start
    expect game.press("n") == "Moves 4" and game.screen() == folded[1]
  })
}

test "a best outlasts a longer win and a sitting" {
  on_machine(() => {
    var game = Sitting.new()
    expect game.press("adwwdd1dds") == "Moves 10 Best 10"
    expect game.press("rwwpdz") == "Moves 2 Best 10"
    expect game.press("dd1dds") == "Moves 8 Best 8"
    _ = game.press("radadwwdd1dds")
    game.reopen()
    expect game.score() == "Moves 12 Best 8" and game.shows("She reaches up") and game.shows("● ○")
  })
}

test "a move that was shown is still shown in the next sitting" {
  on_machine(() => {
    var game = Sitting.new()
    game.watch()
    _ = game.press("znb")
    game.reopen()
    expect game.press("s") == "Moves 8"
      and game.shows("That way was shown.")
      and not game.shows("●")

    _ = game.press("radwwdd1dds")
    game.watch()
    game.reopen()
    expect game.press("zs") == "Moves 8 Best 10"
  })
}

test "undo goes back through the last sitting's tour, to the player's own attempt" {
  on_machine(() => {
    var game = Sitting.new()
    _ = game.press("wwdd1dd")
    game.watch()
    game.reopen()
    expect game.press("z".repeat(9)) == "Moves 7"
    expect game.press("s") == "Moves 8 Best 8" and game.shows("● ○")
  })
}

const no_folder =
  "there's no folder for the save, since neither HOME nor an absolute " + "XDG_STATE_HOME is set"

test "a damaged save is refused, and left as it was" {
  on_machine(() => {
    game = Sitting.new()
    _ = game.press("wwdd1dds")
    expect game.quit() == 0

    good = kept_save()
    var changed = copy good
    changed[good.size / 2] ^= 1
    damaged: List<(List<u8>, Text)> = [
      (copy good[..good.size - 1], "is cut short"),
      (changed, "is damaged: its bytes have changed"),
      ([], "is empty"),
      (copy "hello".bytes, "is damaged: its bytes have changed"),
    ]

    for (file, reason) in damaged {
      write_file("kept/save", file)
      expect_refusal("--save kept", "the save kept/save {reason}")
      expect read_file_bytes("kept/save") == file
    }

    write_file("kept/save", good)
    expect Sitting.new().score() == "Moves 8 Best 8"
  })
}

test "the game doesn't start without a folder to write in and a save that it can read" {
  on_machine(files: [("file", ""), ("kept/save/inner", "")], () => {
    expect_refusal("", no_folder)
    expect_refusal("--save file", `can't use the folder file: it isn't a folder`)
    expect_refusal("--save kept", `can't read the save "kept/save": it's a folder`)

    by_hand(() => file_details.make_folder("closed", 0o555))
    expect_refusal("--save closed", `can't use the folder closed: access is denied`)

    by_hand(() => file_details.make_pipe("save", 0o600))
    expect_refusal(
      "--save .",
      `can't read the save "./save": it's a pipe, a socket or a device that can't be used here`,
    )
  })
}

test "only one game runs on a folder, and one with --no-save leaves it alone" {
  (variable, folder) = each(
    ("XDG_STATE_HOME=/state", "/state/fold-and-walk"),
    ("XDG_STATE_HOME=", "/home/player/.local/state/fold-and-walk"),
  )

  on_machine(settings: ["HOME=/home/player", variable], () => {
    first = Sitting.new("")
    _ = first.press("ww")
    expect_refusal("", "another game is running on the folder {folder}")

    guest = Sitting.new("--no-save")
    expect guest.score() == "Moves 0" and guest.press("wwdd1dds") == "Moves 8 Best 8"
    expect guest.quit() == 0 and first.quit() == 0
    expect read_file_bytes("{folder}/save") is not none

    again = Sitting.new("")
    expect again.score() == "Moves 2" and not again.shows("●")
  })
}

test "--help gives both options, which can't be given together" {
  on_machine(() => {
    help = run_command("--help").stdout
    expect help.contains("--save DIR") and help.contains("--no-save")
    expect run_command("--save kept --no-save").exit_code == 2
  })
}

test "a kill loses nothing that's a second old, and the look isn't kept" {
  on_machine(() => {
    killed = Sitting.new()
    for keys in ["nnnnnn", "ddsddddp s1", "\t"] { _ = killed.press(keys) }
    killed.process.resize(each(80, 79), 24)  // A small window stops the game's timers.
    wait(900ms)
    killed.process.signal(:kill)

    game = Sitting.new()
    expect game.shows("7. Down the Well") and not game.shows("This is the other side")
    expect game.score() == "Moves 11" and game.shows("Punches 0")
    expect game.press("aa") == "Moves 13 Best 13" and game.shows("●")
    expect game.press("zzzzzz") == "Moves 7 Best 13"
    expect game.shows("Punches 1")
    expect game.press("a") == "Moves 8 Best 13" and not game.shows("▗██▖")  // She hid no hole.
  })
}

test "keys that keep coming don't put off the save" {
  on_machine(() => {
    game = Sitting.new()
    for moves in 1..=30 {
      game.process.type_text(if moves % 2 == 1 { "a" } else { "d" })
      wait(100ms)
      if moves >= 10 {
        saved = save_format.decode(kept_save()) catch e { panic("{e}") }
        expect saved.maps[0].causes.size > moves - 10
      }
    }
  })
}

test "q, Ctrl-C, SIGTERM and a closed terminal lose nothing, even during a save" {
  on_machine(() => {
    game = Sitting.new()
    if each(false, true) { set_disk_fault(:slow(30ms)) }
    for keys in ["w", "wd"] { _ = game.press(keys) }
    expect becomes_true(1s, () => game.score() == "Moves 3")
    match each(0..5) {
      0 => game.process.type_text("q")
      1 => game.process.type_text("\x03")
      2 => game.process.signal(:term)
      3 => game.process.signal(:hup)
      else => game.process.close_input()
    }

    expect game.process.wait_for_exit(5s) is not none
    expect Sitting.new().score() == "Moves 3"
  })
}

test "play goes on while saving fails, and the screen and the exit say so" {
  on_machine(() => {
    game = Sitting.new()
    _ = game.press("ww")
    wait(2s)
    set_disk_fault(:full)
    _ = game.press("d")
    expect becomes_true(2s, () => game.score() == "Moves 3 Not saved")

    set_disk_fault(:ok)
    _ = game.press("d")
    expect becomes_true(2s, () => game.score() == "Moves 4")

    set_disk_fault(:full)
    game.process.type_text("1")
    expect game.quit() == 1 and game.shows(`couldn't save "kept/save"`)

    set_disk_fault(:ok)
    expect Sitting.new().score() == "Moves 4"
  })
}

test "a save that failed is tried again on leaving" {
  on_machine(() => {
    var game = Sitting.new()
    set_disk_fault(:full)
    _ = game.press("w")
    wait(5s)
    expect game.score() == "Moves 1 Not saved"

    set_disk_fault(:ok)
    game.reopen()
    expect game.score() == "Moves 1"
  })
}

test "whatever fails, the save is whole, and it's the latest if q exits with 0" {
  on_machine(() => {
    var game = Sitting.new()
    _ = game.press("w")
    game.reopen()
    exit_code = simulate(() => {
      game.process.type_text("w")
      wait(1s)
      game.process.type_text("dq")
      game.process.wait_for_exit(1m)
    })

    if exit_code is none { game.process.signal(:kill) }
    score = Sitting.new().score()
    expect score == "Moves 3" or (exit_code != 0 and score is "Moves 1" | "Moves 2")
  })
}

test "each map keeps what can be redone, from one sitting to the next" {
  on_machine(() => {
    var game = Sitting.new()
    _ = game.press("wwdd1")
    first = game.screen_at_rest()
    expect game.press("zzny") == "Moves 0"
    expect game.shows("2. The Bridge on the Back") and game.shows("There's nothing to redo.")

    _ = game.press("sdd1")
    second = game.screen_at_rest()
    _ = game.press("zb")
    game.reopen()
    expect game.press("yy") == "Moves 5" and game.screen_at_rest() == first
    expect game.press("ny") == "Moves 4" and game.screen_at_rest() == second
  })
}

test "what can be redone outlasts a kill" {
  on_machine(() => {
    killed = Sitting.new()
    _ = killed.press("wwdd1ddszzzy")
    wait(2s)
    killed.process.signal(:kill)

    game = Sitting.new()
    expect game.score() == "Moves 6 Best 8"
    expect game.press("yy") == "Moves 8 Best 8" and game.shows("She reaches up")
  })
}

test "a sitting that changes only what can be redone is saved" {
  on_machine(() => {
    var game = Sitting.new()
    expect game.press("wz") == "Moves 0"
    game.reopen()
    expect game.press("y") == "Moves 1"
  })
}

fn Sitting.expect_to_quit_unsaved(self, reason: Str) {
  expect @quit() == 1
  expect @process.terminal_output().contains("fold-and-walk: couldn't save \"kept/save\": {reason}")
}

const was_replaced = "it has been replaced by a save that isn't this game's"
const is_taken = "another game is running on its folder"

fn left_open() -> Sitting {
  game = Sitting.new()
  expect game.press_and_wait("ww") == "Moves 2"
  game
}

test "a game left open keeps off the save that another made in its folder's place" {
  on_machine(() => {
    first = left_open()
    is_moved = each(true, false)
    by_hand(() => if is_moved { io.rename("kept", "moved") } else { io.remove_tree("kept") })
    second = Sitting.new()
    _ = second.press("wwdd1dds")
    expect second.quit() == 0
    won = read_file_bytes("kept/save")

    expect first.press_and_wait("d") == "Moves 3 Not saved"
    first.expect_to_quit_unsaved(was_replaced)
    expect read_file_bytes("kept/save") == won and Sitting.new().score() == "Moves 8 Best 8"
  })
}

test "a game left open writes nothing in a folder that another is now running on" {
  on_machine(() => {
    first = left_open()
    by_hand(() => io.remove_tree("kept"))
    second = Sitting.new()
    expect first.press_and_wait("d") == "Moves 3 Not saved" and read_file_bytes("kept/save") is none
    expect second.press_and_wait("wwdd1dds") == "Moves 8 Best 8"

    first.expect_to_quit_unsaved(is_taken)
    expect second.quit() == 0 and Sitting.new().score() == "Moves 8 Best 8"
  })
}

test "a backup or a damaged save that's put in place during play is left alone" {
  on_machine(() => {
    winner = Sitting.new("--save backup")
    _ = winner.press("wwdd1dds")
    expect winner.quit() == 0

    game = left_open()
    backup = read_file_bytes("backup/save") else panic("there's no save")
    write_file("kept/save", backup)
    expect game.press_and_wait("d") == "Moves 3 Not saved"
      and read_file_bytes("kept/save") == backup
    write_file("kept/save", "hello")
    expect game.press_and_wait("d") == "Moves 4 Not saved" and read_file("kept/save") == "hello"

    remove_file("kept/save")
    expect game.press_and_wait("1") == "Moves 5"
    expect game.quit() == 0 and Sitting.new().score() == "Moves 5"
  })
}

test "a backup of the game's own previous save is left alone too" {
  on_machine(() => {
    game = left_open()
    backup = kept_save()
    expect game.press_and_wait("d") == "Moves 3"

    write_file("kept/save", backup)
    game.process.type_text("d")
    game.expect_to_quit_unsaved(was_replaced)
    expect read_file_bytes("kept/save") == backup
  })
}

test "a save that reached the disk though it failed is the game's own, after other failures too" {
  on_machine(() => {
    game = left_open()
    before = read_file_bytes("kept/save")
    set_disk_fault(:error_after(1))  // The file is synced and renamed, but its folder isn't synced.
    expect game.press_and_wait("d") == "Moves 3 Not saved"
      and read_file_bytes("kept/save") != before

    set_disk_fault(each(scenarios.DiskFault.full, :error))
    expect game.press_and_wait("d") == "Moves 4 Not saved"
    set_disk_fault(:ok)
    expect game.press_and_wait("1") == "Moves 5"
    expect game.quit() == 0 and Sitting.new().score() == "Moves 5"
  })
}

test "a save that's put in place while a slow disk holds up a write is left alone" {
  on_machine(() => {
    game = left_open()
    set_disk_fault(:slow(1s))
    _ = game.press("d")
    wait(500ms)
    write_file("kept/save", "hello")
    wait(3s)
    expect game.score() == "Moves 3 Not saved" and read_file("kept/save") == "hello"
  })
}

test "a save that can no longer be read is left alone, and a pipe isn't waited on" {
  on_machine(() => {
    game = left_open()
    write_file("kept/save", "hello")
    by_hand(() => file_details.chmod("kept/save", 0o200))
    expect game.press_and_wait("d") == "Moves 3 Not saved"
    by_hand(() => file_details.chmod("kept/save", 0o600))
    expect read_file("kept/save") == "hello"

    remove_file("kept/save")
    by_hand(() => file_details.make_pipe("kept/save", 0o600))
    game.expect_to_quit_unsaved("it's a pipe")
  })
}

// What a player with several windows may do. A number picks a game, or a save from the past.
type Step =
  | start
  | play(u8)
  | kill(u8)
  | restore(u8)
  | overwrite(List<u8>)
  | delete_save
  | delete_folder
  | renew_folder
  | swap_folders

// `folder` is the one that it started on or last saved in, and `own` is what it last read or wrote.
data OpenGame { sitting: Sitting, folder: Int, own: List<u8>? }

// The folders are numbered as they're made. `folder` is the one named kept, and `spare` is beside
// it.
data Machine {
  games: List<OpenGame> = [],
  backups: List<List<u8>> = [],
  folder: Int? = none,
  spare: Int = 0,
  folder_count: Int = 1,
}

fn Machine.make_folder_if_missing(edit self) -> Int {
  if @folder is some(folder) { return folder }

  by_hand(() => io.make_folders("kept"))
  @folder = @folder_count
  @folder_count += 1
  @folder_count - 1
}

fn Machine.start(edit self) {
  folder = @make_folder_if_missing()
  own = read_file_bytes("kept/save")
  if @games.any(game => game.folder == folder) {
    expect_refusal("--save kept", "another game is running on the folder kept")
  } else if own is some(file) and not @backups.has(file) {
    expect run_command("--save kept").stderr.starts_with("fold-and-walk: the save kept/save is")
  } else {
    @games.push(OpenGame { sitting: Sitting.new(), folder, own })
  }

  expect read_file_bytes("kept/save") == own
}

fn Machine.play(edit self, number: Size) {
  game = @games[number]
  found = read_file_bytes("kept/save")
  is_free = game.folder == @folder or @games.all(other => other.folder != @folder)
  has_failed = game.sitting.press_and_wait("rn").contains("Not saved")
  if @folder is some(folder) and is_free and (found is none or found == game.own) {
    written = kept_save()
    expect not has_failed and written != found
    @games[number] = OpenGame { ..game, folder, own: written }
    @backups.insert(0, written)
  } else {
    expect has_failed and read_file_bytes("kept/save") == found
  }
}

fn Machine.take_step(edit self, step: Step) {
  match step {
    :start => @start()
    :play(_) | :kill(_) if @games.is_empty() => @start()
    :play(pick) => @play(pick % @games.size)
    :kill(pick) => @games.remove(pick % @games.size).sitting.process.signal(:kill)
    :restore(pick) => @take_step(:overwrite(@backups[pick % @backups.size]))
    :overwrite(file) => {
      _ = @make_folder_if_missing()
      write_file("kept/save", file)
    }
    :delete_save => by_hand(() => io.remove("kept/save"))
    :delete_folder => {
      by_hand(() => io.remove_tree("kept"))
      @folder = none
    }
    :renew_folder => {
      @take_step(:delete_folder)
      _ = @make_folder_if_missing()
    }
    :swap_folders => {
      folder = @make_folder_if_missing()
      by_hand(() => { _ = io.swap("kept", "spare") })
      @folder = replace(edit @spare, folder)
    }
  }
}

test "whatever is done to the files, a game saves exactly when it may, and otherwise says so" (
  steps: [Step; 12],
) {
  set_time_limit(120s)
  on_machine(() => {
    by_hand(() => io.make_folders("spare"))
    var machine = Machine {}
    machine.start()
    machine.play(0)
    for step in steps { machine.take_step(step) }
    for number in 0..machine.games.size { machine.play(number) }
  })
}

const home_save = "/home/player/.local/state/fold-and-walk/save"

fn working_folder() -> List<Text> { by_hand(() => io.list_names(".")) }

test "a relative XDG_STATE_HOME leaves the save under HOME" {
  variable = "XDG_STATE_HOME={each("~/.local/state", "state")}"
  on_machine(settings: ["HOME=/home/player", variable], () => {
    before = working_folder()
    game = Sitting.new("")
    _ = game.press("wwdd1dds")
    expect game.quit() == 0 and working_folder() == before
    expect read_file_bytes(home_save) is not none and Sitting.new("").score() == "Moves 8 Best 8"
  })
}

test "with no HOME, a relative XDG_STATE_HOME won't do, but a relative --save will" {
  on_machine(settings: ["XDG_STATE_HOME=state"], () => {
    before = working_folder()
    expect_refusal("", no_folder)
    expect working_folder() == before

    game = Sitting.new("--save kept")
    _ = game.press("ww")
    expect game.quit() == 0 and read_file_bytes("kept/save") is not none
  })
}

table PathPiece | text: Str {
  slash         | "/"
  name          | "state"
  tilde         | "~"
  here          | "./"
  above         | "../"
  blank         | " "
  variable      | "$HOME"
}

test "whatever XDG_STATE_HOME is, the save is found from the root, or there's none" (
  pieces: [PathPiece?; 4],
  has_home: Bool,
) {
  value = pieces.filter_map(piece => piece?.text).join("")
  variables = ["XDG_STATE_HOME={value}", "HOME={if has_home { "/home/player" } else { "" }}"]
  on_machine(settings: [variables[0], variables[1]], () => {
    is_absolute = value.get(0) == '/'
    named_save = "{value}/fold-and-walk/save"

    // A game that read this would refuse it.
    if not is_absolute { write_file(named_save, "hello") }
    if not is_absolute and not has_home {
      expect run_command("").stderr.contains("there's no folder for the save")
      return
    }

    game = Sitting.new("")
    _ = game.press("w")
    expect game.quit() == 0
    expect (read_file_bytes(home_save) is none) == is_absolute
    expect read_file_bytes(named_save) is some(file) and (file != "hello".bytes) == is_absolute
  })
}
