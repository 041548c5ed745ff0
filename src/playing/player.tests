// What the tests of play share. They run the view in a ui.Session, with no terminal and no save.
import colors { ColorSupport }
import extra/term_ui as ui
import extra/tui { Frame, Key, Mods }
import ../app { App }
import ../atlas { maps }
import ../controls
import ../motion
import ../view

pub const shown_line = "That way was shown. Press r to earn this moon, or Enter for the next map."

pub data Player {
  state: App,
  session: ui.Session,
  size: (Int, Int),
  palette: ColorSupport = :true_color,
  has_save_failed: Bool = false,
}

pub fn Player.new(size: (Int, Int) = (80, 24), take state: App = App.new()) -> Player {
  Player { state, session: ui.Session.new(size), size }
}

pub fn Player.resize(edit self, size: (Int, Int)) {
  @size = size
  @session.resize(size)
}

// Runs the view on the events that are waiting, and returns the screen.
pub fn Player.render(edit self) -> Frame {
  @session.render((edit provider) => with ui.View = edit provider {
    view.show(edit @state, @size, @palette, @has_save_failed)
  })
}

// Types the keys, and returns the text on the screen.
pub fn Player.press(edit self, keys: Str) -> Text {
  @session.send_keys(keys)
  @render().text()
}

// Lets time pass, and returns the text on the screen.
pub fn Player.wait(edit self, time: Duration) -> Text {
  for _ in 0..time.ms() / motion.frame_time.ms() {
    @session.advance(motion.frame_time)
    _ = @render()
  }

  @render().text()
}

// Asks for the way, and waits until she is at the moon.
pub fn Player.watch(edit self) -> Text {
  _ = @press("?")
  while not @state.way_left.is_empty() { _ = @wait(250ms) }
  expect @state.is_at_moon()
  @render().text()
}

// The text on the screen after these keys, in a new game.
pub fn screen_after(keys: Str) -> Text {
  var player = Player.new()
  player.press(keys)
}

// A player in each kind of state, whose window has just changed to this size.
pub fn each_player(size: (Int, Int)) -> Player {
  var player = Player.new()
  _ = player.press(each("", "ww", "u", "1", "\t", "?", "bp", "wwz", "wwdd1dds"))
  player.resize(size)
  player
}

pub fn all_keys() -> List<Key> {
  List.filled_by(95, at => Key.char(Char(' ' + u8(at))))
    + List.filled_by(12, at => Key.function(at + 1))
    + [:char('é'), :enter, :tab, :backspace, :escape, :up, :down, :left, :right]
    + [:home, :end, :page_up, :page_down, :insert, :delete]
}

pub fn is_quit(key: Key, mods: Mods) -> Bool {
  (key, mods) is (:char('q' | 'Q'), :plain) | (:char('c'), :ctrl)
}

// What to type to win a map, walking by the arrows.
pub fn arrow_keys_to_moon(number: Size) -> Text {
  keys = maps[number].way().map(move => match move {
    :walk(:north) => "\x1b[A"
    :walk(:south) => "\x1b[B"
    :walk(:east) => "\x1b[C"
    :walk(:west) => "\x1b[D"
    :fold(crease) => "{crease + 1}"
    :unfold => "u"
    :punch => "p"
    :go_through => " "
  })

  keys.join("")
}

// A new game, turned to this map.
pub fn on_map(number: Size) -> App {
  var state = App.new()
  for _ in 0..number { state.next_map() }
  state
}

// The game once the paper has stopped moving.
pub fn at_rest(take state: App) -> App {
  while not state.frames.is_empty() { state.next_frame() }
  state
}

// The game after these keys, with the paper at rest. This draws no screen, so it's quick.
pub fn after_keys(take state: App, keys: Str) -> App {
  for key in keys.chars {
    controls.press(edit state, if key == '\t' { :tab } else { :char(key) })
  }

  at_rest(state)
}

// Each state of a sitting along a map's way, from the start to the moon, with the paper at rest.
pub fn along_way(number: Size) -> List<App> {
  var state = on_map(number), states: List<App> = [state]
  for move in maps[number].way() {
    state.play(move)
    state = at_rest(state)
    states.push(state)
  }

  states
}

pub fn screen_of(
  state: App,
  palette: ColorSupport = :true_color,
  size: (Int, Int) = (80, 24),
) -> Frame {
  var player = Player { ..Player.new(size, state), palette }
  player.render()
}
