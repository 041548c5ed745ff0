// What the screen shows, and what each key does.
import colors { ColorSupport }
import extra/term_ui as ui
import extra/tui { Frame, Key, Mods, Style }
import ./app { App, KeyRefusal }
import ./art { blank, writing }
import ./atlas { levels }
import ./board
import ./journey { Refusal }
import ./motion
import ./panel

// The game takes this much room, in the middle of the terminal.
const columns = 80
const rows = 24

const tour_pace = 250ms

fn has_room(window: (Int, Int)) -> Bool { window.0 >= columns and window.1 >= rows }

// This runs again after every key or timer, so it changes the state only inside a handler.
// It's told the window's size, since `ui.with_size` still gives the old one to a timer that falls
// due at a resize.
pub fn show(
  edit state: App,
  window: (Int, Int),
  palette: ColorSupport,
  has_save_failed: Bool = false,
) {
  claim if window.0 < 80 or window.1 < 24 { identical(state, old state) }

  ui.intercept_keys(event => {
    :key(typed, mods) = event else return false
    key = plain_key(typed, mods) else {
      if has_room(window) { state.stop_tour() }
      return false  // Ctrl-C and Ctrl-Z go on to quit and suspend.
    }

    if key is :char('q') { ui.quit() } else if has_room(window) { press(edit state, key) }
    true
  })

  if has_room(window) { run_timers(edit state) }
  ui.canvas((edit frame) => draw_screen(edit frame, state, palette, has_save_failed))
}

// The key as the game knows it, or none if Shift, Ctrl or Alt makes it another.
fn plain_key(key: Key, mods: Mods) -> Key? {
  match (key, mods) {
    (:char(char), :plain) => :char(char.lower_ascii())
    (:char('h'), :ctrl) => :backspace  // as some terminals send it
    (_, :plain) => key
    else => none
  }
}

fn run_timers(edit state: App) {
  if not state.frames.is_empty() {
    if ui.every("motion", motion.frame_time) { state.next_frame() }
  } else if not state.tour.is_empty() {
    if ui.every("tour", tour_pace) { state.continue_tour() }
  }
}

pub fn press(edit state: App, key: Key) {
  if not state.tour.is_empty() { return state.stop_tour() }

  match key {
    :up | :char('w') => state.play(:walk(:north))
    :down | :char('s') => state.play(:walk(:south))
    :right | :char('d') => state.play(:walk(:east))
    :left | :char('a') => state.play(:walk(:west))
    :char(digit) if digit is '1'..='9' => state.play(:fold(Int(digit) - Int('1')))
    :char('u') => state.play(:unfold)
    :char('p') => state.play(:punch)
    :char(' ') => state.play(:go_through)
    :tab => state.peek()
    :char('z') | :backspace => state.undo()
    :char('y') => state.redo()
    :char('r') => state.restart()
    :char('?') => state.start_tour()
    :char('n') => state.next_level()
    :char('b') => state.previous_level()
    :enter if state.is_at_moon() => state.next_level()
    else => {}
  }
}

const key_help: [Str; 2] = [
  "arrows:walk,1-4:fold,u:unfold,p:punch,Space:go through,Tab:other side",
  "z:undo,y:redo,r:restart,n:next map,b:previous map,?:show the way,q:quit",
]

fn draw_screen(
  edit screen: Frame,
  state: App,
  palette: ColorSupport,
  has_save_failed: Bool = false,
) {
  screen = blank((screen.columns, screen.rows))
  if not has_room((screen.columns, screen.rows)) {
    screen.put(0, 0, "The map needs {columns} by {rows}.", writing(art.chalk))
    screen.put(0, 1, "Enlarge the window, or press q.", writing(art.faint))
    if has_save_failed { warn_not_saved(edit screen, 0, 2) }
    return
  }

  var frame = blank((columns, rows)), desk = blank((52, 18)), strip = blank((panel.columns, 18))
  moon = state.level().moon
  match state.frames.first() {
    some(paper) => board.draw_moving(edit desk, paper, moon, palette)
    none => board.draw(edit desk, state.traveler(), state.surface_shown(), moon, palette)
  }

  panel.draw(edit strip, state.traveler(), moon, palette)
  frame.put_frame(0, 1, desk)
  frame.put_frame(53, 1, strip)
  draw_title(edit frame, state)
  draw_score(edit frame, state)
  if has_save_failed { warn_not_saved(edit frame, 41, score_row) }
  draw_notice(edit frame, state)
  draw_words(edit frame, state)
  draw_keys(edit frame)
  screen.put_frame((screen.columns - columns) / 2, (screen.rows - rows) / 2, frame)
}

fn draw_title(edit frame: Frame, state: App) {
  frame.put(2, 0, "Fold and Walk  ", writing(art.faint))
  frame.append("{state.level_number + 1}. {state.level().title}", writing(art.chalk, is_bold: true))
  for number in 0..levels.size {
    is_finished = state.maps[number].is_earned()
    ink = if is_finished { art.moonlight } else { art.faint }
    style = Style { ..writing(ink), underline: number == state.level_number }
    frame.put(57 + 2 * number, 0, if is_finished { "●" } else { "○" }, style)
  }
}

// No map is tall enough to reach this row, the last of the desk.
const score_row = 18

fn draw_score(edit frame: Frame, state: App) {
  frame.put(2, score_row, "Moves {state.desk().attempt.moves}", writing(art.chalk))
  if state.desk().best is some(best) { frame.append("  Best {best}", writing(art.moonlight)) }
}

fn warn_not_saved(edit frame: Frame, column: Int, row: Int) {
  frame.put(column, row, "Not saved", writing(art.warning, true))
}

fn draw_notice(edit frame: Frame, state: App) {
  if state.is_peeking {
    frame.put(2, 19, "This is the other side. Press Tab to turn back.", writing(art.moonlight))
  } else if not state.tour.is_empty() {
    frame.put(2, 19, "She shows you the way. Press any key to take over.", writing(art.moonlight))
  } else if state.refusal is some(reason) {
    frame.put(2, 19, explain(reason), writing(art.warning, true))
  }
}

fn draw_words(edit frame: Frame, state: App) {
  if state.is_at_moon() {
    frame.put(2, 20, "She reaches up, and the moon is paper too.", writing(art.moonlight, true))
    next = if state.maps.all(kept => kept.is_earned()) {
      "That makes all {levels.size} moons. She folds the map away and sleeps."
    } else if state.desk().is_earned() {
      "Press Enter for the next map."
    } else {
      "That way was shown. Press r to earn this moon, or Enter for the next map."
    }

    frame.put(2, 21, next, writing(art.chalk))
    return
  }

  hint = tui.Run { text: state.level().hint, style: writing(art.chalk) }
  for row, line in tui.wrap([hint], columns - 4) { frame.put_row(2, 20 + row, line) }
}

fn explain(refusal: KeyRefusal) -> Text {
  match refusal {
    :move(reason) => explain_move(reason)
    :nothing_to_redo => "There's nothing to redo."
  }
}

fn explain_move(reason: Refusal) -> Text {
  match reason {
    :edge => "The paper ends there."
    :blocked(terrain) => "She can't cross the {terrain.name}."
    :too_steep(layers) => "That's {layers} layers up, and she can climb only {journey.max_climb}."
    :no_such_crease => "This map has no such crease."
    :already_folded => "That crease is already folded. Press u to open the last fold."
    :would_cover => "That fold would cover her: the flap would land where she stands."
    :too_thick(layers) => "Too thick! That fold would make {layers} layers."
    :already_flat => "The paper is already flat."
    :no_punches_left => "She has no punch to use."
    :already_pierced => "There's already a hole right through. Press Space to go down it."
    :no_hole => "There's no hole here."
    :hole_is_closed => "There's whole paper under this hole."
  }
}

fn draw_keys(edit frame: Frame) {
  for row, line in key_help {
    frame.put(0, 22 + row, "", writing(art.faint))
    for entry in line.split(',') {
      (key, some(meaning)) = entry.cut(':') else panic("a key has no meaning")
      frame.append("  {key} ", writing(art.moonlight))
      frame.append(meaning, writing(art.faint))
    }
  }
}
