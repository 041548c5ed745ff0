// What the screen shows, and when keys and timers act.
import colors { ColorSupport }
import extra/term_ui as ui
import extra/tui { Frame, Style }
import ./app { App }
import ./art { blank, writing }
import ./atlas { levels }
import ./board
import ./controls
import ./motion
import ./panel
import ./wording

// The game takes this much room, in the middle of the terminal.
const columns = 80
const rows = 24

const tour_pace = 250ms

fn has_room(window: (Int, Int)) -> Bool { window.0 >= columns and window.1 >= rows }

// This runs again after every key or timer, so it changes the state only inside a handler.
// It's told the window's size, since `ui.with_size` still gives the old one to a timer that falls
// due at a resize.
pub fn show(
  edit state: App,
  window: (Int, Int),
  palette: ColorSupport,
  has_save_failed: Bool = false,
) {
  claim if window.0 < 80 or window.1 < 24 { identical(state, old state) }

  ui.intercept_keys(event => {
    :key(typed, mods) = event else return false
    key = controls.plain_key(typed, mods) else {
      if has_room(window) { state.stop_tour() }
      return false  // Ctrl-C and Ctrl-Z go on to quit and suspend.
    }

    if key is :char('q') { ui.quit() } else if has_room(window) { controls.press(edit state, key) }
    true
  })

  if has_room(window) { run_timers(edit state) }
  ui.canvas((edit frame) => draw_screen(edit frame, state, palette, has_save_failed))
}

fn run_timers(edit state: App) {
  if not state.frames.is_empty() {
    if ui.every("motion", motion.frame_time) { state.next_frame() }
  } else if not state.tour.is_empty() {
    if ui.every("tour", tour_pace) { state.continue_tour() }
  }
}

fn draw_screen(
  edit screen: Frame,
  state: App,
  palette: ColorSupport,
  has_save_failed: Bool = false,
) {
  screen = blank((screen.columns, screen.rows))
  if not has_room((screen.columns, screen.rows)) {
    screen.put(0, 0, wording.room_needed(columns, rows), writing(art.chalk))
    screen.put(0, 1, wording.enlarge_window, writing(art.faint))
    if has_save_failed { warn_not_saved(edit screen, 0, 2) }
    return
  }

  var frame = blank((columns, rows)), desk = blank((52, 18)), strip = blank((panel.columns, 18))
  moon = state.level().moon
  match state.frames.first() {
    some(paper) => board.draw_moving(edit desk, paper, moon, palette)
    none => board.draw(edit desk, state.traveler(), state.surface_shown(), moon, palette)
  }

  panel.draw(edit strip, state.traveler(), moon, palette)
  frame.put_frame(0, 1, desk)
  frame.put_frame(53, 1, strip)
  draw_title(edit frame, state)
  draw_score(edit frame, state)
  if has_save_failed { warn_not_saved(edit frame, 41, score_row) }
  draw_notice(edit frame, state)
  draw_words(edit frame, state)
  draw_keys(edit frame)
  screen.put_frame((screen.columns - columns) / 2, (screen.rows - rows) / 2, frame)
}

fn draw_title(edit frame: Frame, state: App) {
  frame.put(2, 0, "{wording.game_name}  ", writing(art.faint))
  frame.append(wording.map_title(state), writing(art.chalk, is_bold: true))
  for number in 0..levels.size {
    is_finished = state.maps[number].is_earned()
    ink = if is_finished { art.moonlight } else { art.faint }
    style = Style { ..writing(ink), underline: number == state.level_number }
    frame.put(57 + 2 * number, 0, if is_finished { "●" } else { "○" }, style)
  }
}

// No map is tall enough to reach this row, the last of the desk.
const score_row = 18

fn draw_score(edit frame: Frame, state: App) {
  frame.put(2, score_row, wording.moves(state.desk().attempt.moves), writing(art.chalk))
  if state.desk().best is some(best) {
    frame.append("  {wording.best(best)}", writing(art.moonlight))
  }
}

fn warn_not_saved(edit frame: Frame, column: Int, row: Int) {
  frame.put(column, row, wording.not_saved, writing(art.warning, true))
}

fn draw_notice(edit frame: Frame, state: App) {
  if state.is_peeking {
    frame.put(2, 19, wording.on_other_side, writing(art.moonlight))
  } else if not state.tour.is_empty() {
    frame.put(2, 19, wording.showing_way, writing(art.moonlight))
  } else if state.refusal is some(reason) {
    frame.put(2, 19, wording.explain(reason), writing(art.warning, true))
  }
}

fn draw_words(edit frame: Frame, state: App) {
  if state.is_at_moon() {
    frame.put(2, 20, wording.moon_reached, writing(art.moonlight, true))
    frame.put(2, 21, wording.what_next(state), writing(art.chalk))
    return
  }

  hint = tui.Run { text: state.level().hint, style: writing(art.chalk) }
  for row, line in tui.wrap([hint], columns - 4) { frame.put_row(2, 20 + row, line) }
}

fn draw_keys(edit frame: Frame) {
  for row, line in wording.key_help {
    frame.put(0, 22 + row, "", writing(art.faint))
    for (key, meaning) in line {
      frame.append("  {key} ", writing(art.moonlight))
      frame.append(meaning, writing(art.faint))
    }
  }
}
