import ./app { App }

fn after_first_moon() -> Saved {
  var game = App.new()
  for move in levels[0].solution() { game.play(move) }
  game.next_level()
  game.saved()
}

expect decode(encode(after_first_moon())) == after_first_moon()
expect decode("") fails :empty
expect decode("hello") fails :changed
expect decode(concat([encode(after_first_moon()), "\n"])) fails :changed
expect decode(seal("hello")) fails :other_version

test "a save that's cut short anywhere is refused as that" {
  file = encode(after_first_moon())
  for size in 1..file.size { expect decode(file[..size]) fails :cut_short }
}

test "a save with any byte changed to any other is refused as that" {
  file = encode(after_first_moon())
  for at in 0..file.size {
    for flipped in 1..=255 {
      var changed = copy file
      changed[at] ^= u8(flipped)
      expect decode(changed) fails :changed
    }
  }
}
