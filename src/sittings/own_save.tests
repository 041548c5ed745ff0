// A game replaces only its own save, whatever is done to the files while it's open.
import file_details
import io
import server/scenarios {
  read_file, read_file_bytes, remove_file, set_disk_fault, wait, write_file,
}
import ./sitting { Sitting, by_hand, kept_save, on_machine }

with scenarios

const was_replaced = "it has been replaced by a save that isn't this game's"
const is_taken = "another game is running on its folder"

fn Sitting.expect_to_quit_unsaved(self, reason: Str) {
  expect @quit() == 1
  @expect_to_have_said(reason)
}

fn Sitting.expect_to_have_said(self, reason: Str) {
  expect @process.terminal_output().contains("fold-and-walk: couldn't save \"kept/save\": {reason}")
}

fn left_open() -> Sitting {
  game = Sitting.new()
  expect game.press_and_wait("ww") == "Moves 2"
  game
}

test "a game left open keeps off the save that another made in its folder's place" {
  on_machine(() => {
    first = left_open()
    is_moved = each(true, false)
    by_hand(() => if is_moved { io.rename("kept", "moved") } else { io.remove_tree("kept") })
    second = Sitting.new()
    _ = second.press("wwdd1dds")
    expect second.quit() == 0
    won = read_file_bytes("kept/save")

    expect first.press_and_wait("d") == "Moves 3 Not saved"
    first.expect_to_quit_unsaved(was_replaced)
    expect read_file_bytes("kept/save") == won and Sitting.new().score() == "Moves 8 Best 8"
  })
}

test "a game left open writes nothing in a folder that another is now running on" {
  on_machine(() => {
    first = left_open()
    by_hand(() => io.remove_tree("kept"))
    second = Sitting.new()
    expect first.press_and_wait("d") == "Moves 3 Not saved" and read_file_bytes("kept/save") is none
    expect second.press_and_wait("wwdd1dds") == "Moves 8 Best 8"

    first.expect_to_quit_unsaved(is_taken)
    expect second.quit() == 0 and Sitting.new().score() == "Moves 8 Best 8"
  })
}

test "a backup or a damaged save that's put in place during play is left alone" {
  on_machine(() => {
    winner = Sitting.new("--save backup")
    _ = winner.press("wwdd1dds")
    expect winner.quit() == 0

    game = left_open()
    backup = read_file_bytes("backup/save") else panic("there's no save")
    write_file("kept/save", backup)
    expect game.press_and_wait("d") == "Moves 3 Not saved"
      and read_file_bytes("kept/save") == backup
    write_file("kept/save", "hello")
    expect game.press_and_wait("d") == "Moves 4 Not saved" and read_file("kept/save") == "hello"

    remove_file("kept/save")
    expect game.press_and_wait("1") == "Moves 5"
    expect game.quit() == 0 and Sitting.new().score() == "Moves 5"
  })
}

test "a backup of the game's own previous save is left alone too" {
  on_machine(() => {
    game = left_open()
    backup = kept_save()
    expect game.press_and_wait("d") == "Moves 3"

    write_file("kept/save", backup)
    game.process.type_text("d")
    game.expect_to_quit_unsaved(was_replaced)
    expect read_file_bytes("kept/save") == backup
  })
}

test "a save that reached the disk though it failed is the game's own, after other failures too" {
  on_machine(() => {
    game = left_open()
    before = read_file_bytes("kept/save")
    set_disk_fault(:error_after(1))  // The file is synced and renamed, but its folder isn't synced.
    expect game.press_and_wait("d") == "Moves 3 Not saved"
      and read_file_bytes("kept/save") != before

    set_disk_fault(each(scenarios.DiskFault.full, :error))
    expect game.press_and_wait("d") == "Moves 4 Not saved"
    set_disk_fault(:ok)
    expect game.press_and_wait("1") == "Moves 5"
    expect game.quit() == 0 and Sitting.new().score() == "Moves 5"
  })
}

test "a save that's put in place while a slow disk holds up a write is left alone" {
  on_machine(() => {
    game = left_open()
    set_disk_fault(:slow(1s))
    _ = game.press("d")
    wait(500ms)
    write_file("kept/save", "hello")
    wait(3s)
    expect game.score() == "Moves 3 Not saved" and read_file("kept/save") == "hello"
  })
}

test "a save that can no longer be read is left alone, and a pipe isn't waited on" {
  on_machine(() => {
    game = left_open()
    write_file("kept/save", "hello")
    by_hand(() => file_details.chmod("kept/save", 0o200))
    expect game.press_and_wait("d") == "Moves 3 Not saved"
    by_hand(() => file_details.chmod("kept/save", 0o600))
    expect read_file("kept/save") == "hello"

    remove_file("kept/save")
    by_hand(() => file_details.make_pipe("kept/save", 0o600))
    game.expect_to_quit_unsaved("it's a pipe")
  })
}

test "Ctrl-C says that the save was replaced, and still ends as interrupted" {
  on_machine(() => {
    game = left_open()
    write_file("kept/save", "hello")
    _ = game.press_and_wait("d")
    game.process.type_text("\x03")
    expect game.process.wait_for_exit(5s) == 130 and read_file("kept/save") == "hello"
    game.expect_to_have_said(was_replaced)
  })
}
