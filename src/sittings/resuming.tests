// What the next sitting finds of the last one.
import codec
import server/scenarios { wait }
import ./sitting { Sitting, kept_save, on_machine }

with scenarios

test "each map's attempt, and all that can be undone, outlast a sitting" {
  on_machine(() => {
    var game = Sitting.new()
    start = game.screen()
    folded = ["wwdd1", "nsdd1"].map(keys => {
      _ = game.press(keys)
      game.screen_at_rest()
    })

    expect game.press("b") == "Moves 5" and game.screen() == folded[0]
    game.reopen()
    expect game.screen() == folded[0]
    expect game.press("zzzzzz") == "Moves 0" and game.screen() == start
    expect game.press("n") == "Moves 4" and game.screen() == folded[1]
  })
}

test "a best outlasts a longer win and a sitting" {
  on_machine(() => {
    var game = Sitting.new()
    expect game.press("adwwdd1dds") == "Moves 10 Best 10"
    expect game.press("rwwpdz") == "Moves 2 Best 10"
    expect game.press("dd1dds") == "Moves 8 Best 8"
    _ = game.press("radadwwdd1dds")
    game.reopen()
    expect game.score() == "Moves 12 Best 8" and game.shows("She reaches up") and game.shows("● ○")
  })
}

test "a move that was shown is still shown in the next sitting" {
  on_machine(() => {
    var game = Sitting.new()
    game.watch()
    _ = game.press("znb")
    game.reopen()
    expect game.press("s") == "Moves 8"
      and game.shows("That way was shown.")
      and not game.shows("●")

    _ = game.press("radwwdd1dds")
    game.watch()
    game.reopen()
    expect game.press("zs") == "Moves 8 Best 10"
  })
}

test "undo goes back through the way shown in the last sitting, to the player's own attempt" {
  on_machine(() => {
    var game = Sitting.new()
    _ = game.press("wwdd1dd")
    game.watch()
    game.reopen()
    expect game.press("z".repeat(9)) == "Moves 7"
    expect game.press("s") == "Moves 8 Best 8" and game.shows("● ○")
  })
}

test "each map keeps what can be redone, from one sitting to the next" {
  on_machine(() => {
    var game = Sitting.new()
    _ = game.press("wwdd1")
    first = game.screen_at_rest()
    expect game.press("zzny") == "Moves 0"
    expect game.shows("2. The Bridge on the Back") and game.shows("There's nothing to redo.")

    _ = game.press("sdd1")
    second = game.screen_at_rest()
    _ = game.press("zb")
    game.reopen()
    expect game.press("yy") == "Moves 5" and game.screen_at_rest() == first
    expect game.press("ny") == "Moves 4" and game.screen_at_rest() == second
  })
}

test "a sitting that changes only what can be redone is saved" {
  on_machine(() => {
    var game = Sitting.new()
    expect game.press("wz") == "Moves 0"
    game.reopen()
    expect game.press("y") == "Moves 1"
  })
}

test "a kill loses nothing that's a second old, and the look isn't kept" {
  on_machine(() => {
    killed = Sitting.new()
    for keys in ["nnnnnn", "ddsddddp s1", "\t"] { _ = killed.press(keys) }
    killed.process.resize(each(80, 79), 24)  // A small window stops the game's timers.
    wait(900ms)
    killed.process.signal(:kill)

    game = Sitting.new()
    expect game.shows("7. Down the Well") and not game.shows("This is the other side")
    expect game.score() == "Moves 11" and game.shows("Punches 0")
    expect game.press("aa") == "Moves 13 Best 13" and game.shows("●")
    expect game.press("zzzzzz") == "Moves 7 Best 13"
    expect game.shows("Punches 1")
    expect game.press("a") == "Moves 8 Best 13" and not game.shows("▗██▖")  // She hid no hole.
  })
}

test "what can be redone outlasts a kill" {
  on_machine(() => {
    killed = Sitting.new()
    _ = killed.press("wwdd1ddszzzy")
    wait(2s)
    killed.process.signal(:kill)

    game = Sitting.new()
    expect game.score() == "Moves 6 Best 8"
    expect game.press("yy") == "Moves 8 Best 8" and game.shows("She reaches up")
  })
}

// An earlier build wrote this, after the keys in the test below.
const earlier_save = """
  466f6c6457616c6b0000000000000145627eab1a82858719a106aa03200738149c2662c25f18c13682c06f72c099efc2
  5f18c13682c0eb49c099ef0a6cc25f18c13682c047a3c099efc25f18c13682c06f72c099efc25f18c13682c0eb49c099
  efc25f18c13682c0eb49c099efc25f18c13682c06f72c099efc25f18c13682c06f72c099efc25f18c158bd00c099efc2
  5f18c13682c06f72c099efc25f18c13682c06f72c099efc25f18c13682c05d23c099efc070efc25f18c13682c0eb49c0
  99ef60e06060e06060e06060e06060e06062c25f18c158bd00c099efc25f18c13682c05d23c099efe069c25f18c13682
  c06f72c099efc25f18c13682c06f72c099efc25f18c13682c05d23c099efc25f18c13682c06f72c099efc25f18c13682
  c06f72c099efc25f18c13682c06f72c099efc25f18c13682c06f72c099efc25f18c01cfcc099efc25f18c0e3c1c099ef
  60e06060e06060e060
  """

test "an earlier build's save opens, and the same keys still write the same bytes" {
  earlier = codec.from_hex(earlier_save.replace("\n", "")) else panic("that isn't hex")
  on_machine(files: [("earlier/save", earlier)], () => {
    fresh = Sitting.new()
    _ = fresh.press("adwwdd1ddsrwwdzznnnnnnddsddddp s1zz")
    expect fresh.quit() == 0 and kept_save() == earlier

    game = Sitting.new("--save earlier")
    expect game.shows("7. Down the Well") and game.score() == "Moves 9"
    expect game.press("yyaa") == "Moves 13 Best 13"
    expect game.press("bbbbbb") == "Moves 1 Best 10"
    expect game.press("yy") == "Moves 3 Best 10"
  })
}
