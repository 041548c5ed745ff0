// Types into the built program, PROGRAM, and checks what it draws.
//
// Keep this to starting, one map, quitting and coming back. Test whole screens with a ui.Session.
import settings
import ./game { Game }

fn main() {
  program = settings.text("PROGRAM") else panic("PROGRAM isn't set")
  var first = Game.start("{program} --save kept")
  first.press("", "The Moon over the Lake")
  first.press("wwdd1dds", "She reaches up")
  first.press("\r", "The Bridge on the Back")
  first.quit()

  var second = Game.start("{program} --save kept")
  second.press("", "The Bridge on the Back")
  second.press("b", "Moves 8  Best 8")
  second.quit()
}
