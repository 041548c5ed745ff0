// Where everything goes on the screen, and in which color.
import colors { ColorSupport }
import extra/tui { Frame, Style }
import ./app { App }
import ./art { blank, writing }
import ./atlas { maps }
import ./board
import ./panel
import ./wording

// The game takes this much room, in the middle of the terminal.
const columns = 80
const rows = 24

// From the top. The panel has the same rows as the board.
const title_row = 0
const board_top = title_row + 1
const board_rows = 18
const score_row = board_top + board_rows - 1  // No map is tall enough to reach this row.
const notice_row = score_row + 1
const hint_top = notice_row + 1
const hint_rows = 2
const key_help_top = hint_top + hint_rows

// From the left.
const margin = 2
const board_columns = 52
const warning_left = board_columns - margin - wording.not_saved.size
const panel_left = board_columns + 1
const moons_left = panel_left + 4
const moon_spacing = 2

pub fn has_room(window: (Int, Int)) -> Bool { window.0 >= columns and window.1 >= rows }

pub fn draw(edit screen: Frame, state: App, palette: ColorSupport, has_save_failed: Bool) {
  screen = blank((screen.columns, screen.rows))
  if not has_room((screen.columns, screen.rows)) {
    return draw_too_small(edit screen, has_save_failed)
  }

  var frame = blank((columns, rows))
  draw_board(edit frame, state, palette)
  draw_panel(edit frame, state, palette)
  draw_title(edit frame, state)
  draw_score(edit frame, state)
  if has_save_failed { warn_not_saved(edit frame, warning_left, score_row) }
  draw_notice(edit frame, state)
  draw_hint(edit frame, state)
  draw_key_help(edit frame)
  screen.put_frame((screen.columns - columns) / 2, (screen.rows - rows) / 2, frame)
}

fn draw_too_small(edit screen: Frame, has_save_failed: Bool) {
  screen.put(0, 0, wording.room_needed(columns, rows), writing(art.chalk))
  screen.put(0, 1, wording.enlarge_window, writing(art.faint))
  if has_save_failed { warn_not_saved(edit screen, 0, 2) }
}

fn draw_board(edit frame: Frame, state: App, palette: ColorSupport) {
  var area = blank((board_columns, board_rows))
  moon = state.map().moon
  match state.frames.first() {
    some(paper) => board.draw_moving(edit area, paper, moon, palette)
    none => board.draw(edit area, state.traveler(), state.surface_shown(), moon, palette)
  }

  frame.put_frame(0, board_top, area)
}

fn draw_panel(edit frame: Frame, state: App, palette: ColorSupport) {
  var area = blank((panel.columns, board_rows))
  panel.draw(edit area, state.traveler(), state.map().moon, palette)
  frame.put_frame(panel_left, board_top, area)
}

fn draw_title(edit frame: Frame, state: App) {
  frame.put(margin, title_row, "{wording.game_name}  ", writing(art.faint))
  frame.append(wording.map_title(state), writing(art.chalk, is_bold: true))
  for number in 0..maps.size {
    is_earned = state.progress[number].is_earned()
    ink = if is_earned { art.moonlight } else { art.faint }
    style = Style { ..writing(ink), underline: number == state.map_number }
    frame.put(
      moons_left + moon_spacing * number,
      title_row,
      if is_earned { "●" } else { "○" },
      style,
    )
  }
}

fn draw_score(edit frame: Frame, state: App) {
  frame.put(margin, score_row, wording.moves(state.current().attempt.moves), writing(art.chalk))
  if state.current().best is some(best) {
    frame.append("  {wording.best(best)}", writing(art.moonlight))
  }
}

fn warn_not_saved(edit frame: Frame, column: Int, row: Int) {
  frame.put(column, row, wording.not_saved, writing(art.warning, is_bold: true))
}

fn draw_notice(edit frame: Frame, state: App) {
  if state.is_peeking {
    frame.put(margin, notice_row, wording.on_other_side, writing(art.moonlight))
  } else if not state.way_left.is_empty() {
    frame.put(margin, notice_row, wording.showing_way, writing(art.moonlight))
  } else if state.refusal is some(refusal) {
    frame.put(margin, notice_row, wording.explain(refusal), writing(art.warning, is_bold: true))
  }
}

// At the moon, the map's hint gives way to what's left to do.
fn draw_hint(edit frame: Frame, state: App) {
  if state.is_at_moon() {
    frame.put(margin, hint_top, wording.moon_reached, writing(art.moonlight, is_bold: true))
    frame.put(margin, hint_top + 1, wording.what_next(state), writing(art.chalk))
    return
  }

  hint = tui.Run { text: state.map().hint, style: writing(art.chalk) }
  for row, line in tui.wrap([hint], columns - 2 * margin) {
    frame.put_row(margin, hint_top + row, line)
  }
}

fn draw_key_help(edit frame: Frame) {
  for row, line in wording.key_help {
    frame.put(0, key_help_top + row, "", writing(art.faint))  // This sets where `append` begins.
    for (key, meaning) in line {
      frame.append("  {key} ", writing(art.moonlight))
      frame.append(meaning, writing(art.faint))
    }
  }
}
