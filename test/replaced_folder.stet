// Deletes the folder of a game that's running, since a real disk may number the next one the same.
import io
import settings
import ./game { Game }

fn main() {
  program = settings.text("PROGRAM") else panic("PROGRAM isn't set")
  var first = Game.start("{program} --save kept")
  first.press("", "Moves 0")
  io.remove_tree("kept")

  var second = Game.start("{program} --save kept")
  second.press("", "Moves 0")
  first.press("w", "Not saved")
  second.quit()
  first.quit()  // The folder is free again, so this saves.

  var third = Game.start("{program} --save kept")
  third.press("", "Moves 1")
  third.quit()
}
