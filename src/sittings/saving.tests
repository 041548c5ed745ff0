// When the save is written, and what happens when the disk fails.
import io
import server/scenarios { becomes_true, set_disk_fault, wait }
import ../save_format
import ./sitting { Sitting, by_hand, kept_save, on_machine }

with scenarios

test "keys that keep coming don't put off the save" {
  on_machine(() => {
    game = Sitting.new()
    for moves in 1..=30 {
      game.process.type_text(if moves % 2 == 1 { "a" } else { "d" })
      wait(100ms)
      if moves >= 10 {
        saved = save_format.decode(kept_save()) catch e { panic("{e}") }
        expect saved.maps[0].causes.size > moves - 10
      }
    }
  })
}

test "q, Ctrl-C, SIGTERM and a closed terminal lose nothing, even during a save" {
  on_machine(() => {
    game = Sitting.new()
    if each(false, true) { set_disk_fault(:slow(30ms)) }
    for keys in ["w", "wd"] { _ = game.press(keys) }
    expect becomes_true(1s, () => game.score() == "Moves 3")
    match each(0..5) {
      0 => game.process.type_text("q")
      1 => game.process.type_text("\x03")
      2 => game.process.signal(:term)
      3 => game.process.signal(:hup)
      else => game.process.close_input()
    }

    expect game.process.wait_for_exit(5s) is not none
    expect Sitting.new().score() == "Moves 3"
  })
}

test "play goes on while saving fails, and the screen and the exit say so" {
  on_machine(() => {
    game = Sitting.new()
    _ = game.press("ww")
    wait(2s)
    set_disk_fault(:full)
    _ = game.press("d")
    expect becomes_true(2s, () => game.score() == "Moves 3 Not saved")

    set_disk_fault(:ok)
    _ = game.press("d")
    expect becomes_true(2s, () => game.score() == "Moves 4")

    set_disk_fault(:full)
    game.process.type_text("1")
    expect game.quit() == 1 and game.shows(`couldn't save "kept/save"`)

    set_disk_fault(:ok)
    expect Sitting.new().score() == "Moves 4"
  })
}

test "a save that failed is tried again on leaving" {
  on_machine(() => {
    var game = Sitting.new()
    set_disk_fault(:full)
    _ = game.press("w")
    wait(5s)
    expect game.score() == "Moves 1 Not saved"

    set_disk_fault(:ok)
    game.reopen()
    expect game.score() == "Moves 1"
  })
}

test "whatever fails, the save is whole, and it's the latest if q exits with 0" {
  on_machine(() => {
    var game = Sitting.new()
    _ = game.press("w")
    game.reopen()
    exit_code = simulate(() => {
      game.process.type_text("w")
      wait(1s)
      game.process.type_text("dq")
      game.process.wait_for_exit(1m)
    })

    if exit_code is none { game.process.signal(:kill) }
    score = Sitting.new().score()
    expect score == "Moves 3" or (exit_code != 0 and score is "Moves 1" | "Moves 2")
  })
}

test "a sitting that changes nothing writes nothing, but turning to another map is a change" {
  on_machine(() => {
    idle = Sitting.new()
    _ = idle.press_and_wait("uy\t")
    expect idle.quit() == 0 and by_hand(() => io.list_names("kept")).is_empty()

    var game = Sitting.new()
    game.process.type_text("n")
    game.reopen()
    expect game.shows("2. The Bridge on the Back") and game.score() == "Moves 0"
  })
}
