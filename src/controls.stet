// What each key does. src/view.stet sees to q, which works even when no other key does.
import extra/tui { Key, Mods }
import ./app { App }

// The key as the game knows it, or none if Shift, Ctrl or Alt makes it another.
pub fn plain_key(key: Key, mods: Mods) -> Key? {
  match (key, mods) {
    (:char(char), :plain) => :char(char.lower_ascii())
    (:char('h'), :ctrl) => :backspace  // as some terminals send it
    (_, :plain) => key
    else => none
  }
}

pub fn press(edit state: App, key: Key) {
  if not state.way_left.is_empty() { return state.stop_way() }

  match key {
    :up | :char('w') => state.play(:walk(:north))
    :down | :char('s') => state.play(:walk(:south))
    :right | :char('d') => state.play(:walk(:east))
    :left | :char('a') => state.play(:walk(:west))
    :char(digit) if digit is '1'..='9' => state.play(:fold(Int(digit) - Int('1')))
    :char('u') => state.play(:unfold)
    :char('p') => state.play(:punch)
    :char(' ') => state.play(:go_through)
    :tab => state.peek()
    :char('z') | :backspace => state.undo()
    :char('y') => state.redo()
    :char('r') => state.restart()
    :char('?') => state.show_way()
    :char('n') => state.next_map()
    :char('b') => state.previous_map()
    :enter if state.is_at_moon() => state.next_map()
    else => {}
  }
}
