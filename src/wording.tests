import ./controls { press }
import ./playing/player { along_way, screen_after }

test "each map's hint is shown in full" {
  number = each(0..maps.size)
  words = screen_after("n".repeat(number)).words().list().join(" ")
  expect words.contains("{maps[number].hint} arrows")
}

test "a refusal is explained until the next move" {
  expect screen_after("wwdwdd1").contains("would cover her")
  expect screen_after("nnn123").contains("Too thick! That fold would make 6 layers.")
  expect screen_after("dd").contains("She can't cross the water.")
  expect not screen_after("dda").contains("She can't cross")
}

test "each refusal says what's in the way" {
  (keys, words) = each(
    ("aa", "The paper ends there."),
    ("bss32d4s", "That's 3 layers up, and she can climb only 2."),
    ("wwa", "She can't cross the forest."),
    ("bddd", "She can't cross the mountain."),
    ("nnnnns", "She can't cross the wall."),
    ("2", "This map has no such crease."),
    ("9", "This map has no such crease."),
    ("11", "That crease is already folded."),
    ("u", "The paper is already flat."),
    ("p", "She has no punch to use."),
    ("bpp", "There's already a hole right through."),
    (" ", "There's no hole here."),
    ("bsspdddddddd12a ", "There's whole paper under this hole."),
  )

  expect screen_after(keys).contains(words)
}

test "she isn't told to stand farther from a crease when she is as far as the paper goes" {
  screen = screen_after("nnna2")
  expect screen.contains("That fold would cover her") and not screen.contains("farther")
}

// A refusal's first sentence says what's in the way, and any other is advice.
test "the only advice in a refusal is a key, and that key works" {
  for state in along_way(each(0..maps.size)) {
    for key in "wasd1234up ".chars {
      var trial = copy state
      press(edit trial, :char(key))
      reason = trial.refusal else continue
      words = explain(reason)
      (_, some(advice)) = words.cut_text(". ") else continue
      expect advice.starts_with("Press ")

      name = advice.words().list()[1]
      press(edit trial, :char(if name == "Space" { ' ' } else { Char(name[0]) }))
      expect trial.refusal is none and trial.traveler() != state.traveler()
    }
  }
}
