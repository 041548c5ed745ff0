// Runs one turn of the game: its keys, its timers and then its screen.
import colors { ColorSupport }
import extra/term_ui as ui
import ./app { App }
import ./controls
import ./motion
import ./screen_layout { has_room }

const way_pace = 250ms

// This runs again after every key or timer, so it changes the state only inside a handler.
// It's told the window's size, since `ui.with_size` still gives the old one to a timer that falls
// due at a resize.
pub fn show(edit state: App, window: (Int, Int), palette: ColorSupport, has_save_failed: Bool) {
  claim if window.0 < 80 or window.1 < 24 { identical(state, old state) }

  ui.intercept_keys(event => {
    :key(typed, mods) = event else return false
    key = controls.plain_key(typed, mods) else {
      if has_room(window) { state.stop_way() }
      return false  // Ctrl-C and Ctrl-Z go on to quit and suspend.
    }

    if key is :char('q') { ui.quit() } else if has_room(window) { controls.press(edit state, key) }
    true
  })

  if has_room(window) { run_timers(edit state) }
  ui.canvas((edit frame) => screen_layout.draw(edit frame, state, palette, has_save_failed))
}

fn run_timers(edit state: App) {
  if not state.frames.is_empty() {
    if ui.every("motion", motion.frame_time) { state.next_frame() }
  } else if not state.way_left.is_empty() {
    if ui.every("way", way_pace) { state.continue_way() }
  }
}
