import codec
import ./app { App }

fn after_first_moon() -> Saved {
  var game = App.new()
  for move in atlas.maps[0].way() { game.play(move) }
  game.next_map()
  game.saved()
}

expect decode(encode(after_first_moon())) == after_first_moon()
expect decode("") fails :empty
expect decode("hello") fails :changed
expect decode(concat([encode(after_first_moon()), "\n"])) fails :changed
expect decode(seal("hello")) fails :other_version

test "a save that's cut short anywhere is refused as that" {
  file = encode(after_first_moon())
  for size in 1..file.size { expect decode(file[..size]) fails :cut_short }
}

test "a save with any byte changed to any other is refused as that" {
  file = encode(after_first_moon())
  for at in 0..file.size {
    for flipped in 1..=255 {
      var changed = copy file
      changed[at] ^= u8(flipped)
      expect decode(changed) fails :changed
    }
  }
}

// The game wrote this before it had redo, after the keys wwdd1ddsrwnsdd1z.
const before_redo = "466f6c6457616c6b00000000000000b19bf1265d82858719a101aa0238149c26086ac25f18c136"
  + "82c0eb49c099efc25f18c13682c0eb49c099efc25f18c13682c06f72c099efc25f18c13682c06f"
  + "72c099efc25f18c158bd00c099efc25f18c13682c06f72c099efc25f18c13682c06f72c099efc2"
  + "5f18c13682c05d23c099efc070efc25f18c13682c0eb49c099efe063c25f18c13682c05d23c099"
  + "efc25f18c13682c06f72c099efc25f18c13682c06f72c099efe060e060e060e060e060e060e060"
  + "e060"

test "a save from before redo still opens, with nothing to redo" {
  game = App.restore(decode(codec.from_hex(before_redo) else panic("that isn't hex")))
  expect game.map_number == 1 and game.current().attempt.moves == 3
  expect game.progress[0].earlier.size == 10 and game.progress[0].best == 8
  expect game.progress.all(kept => kept.later.is_empty())
}
