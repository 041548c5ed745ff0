// What the screen says around the board. src/panel.stet has the panel's own words.
import ./app { App, KeyRefusal }
import ./atlas { maps }
import ./journey { Refusal }

pub const game_name = "Fold and Walk"
pub const not_saved = "Not saved"
pub const on_other_side = "This is the other side. Press Tab to turn back."
pub const showing_way = "She shows you the way. Press any key to take over."
pub const moon_reached = "She reaches up, and the moon is paper too."
pub const enlarge_window = "Enlarge the window, or press q."

pub fn room_needed(columns: Int, rows: Int) -> Text { "The map needs {columns} by {rows}." }

pub fn map_title(state: App) -> Text { "{state.map_number + 1}. {state.map().title}" }

pub fn moves(count: Size) -> Text { "Moves {count}" }

pub fn best(count: Size) -> Text { "Best {count}" }

// What's left to do, once she is at the moon.
pub fn what_next(state: App) -> Text {
  if state.progress.all(kept => kept.is_earned()) {
    "That makes all {maps.size} moons. She folds the map away and sleeps."
  } else if state.current().is_earned() {
    "Press Enter for the next map."
  } else {
    "That way was shown. Press r to earn this moon, or Enter for the next map."
  }
}

pub fn explain(refusal: KeyRefusal) -> Text {
  match refusal {
    :move(reason) => explain_move(reason)
    :nothing_to_redo => "There's nothing to redo."
  }
}

fn explain_move(reason: Refusal) -> Text {
  match reason {
    :edge => "The paper ends there."
    :blocked(terrain) => "She can't cross the {terrain.name}."
    :too_steep(layers) => "That's {layers} layers up, and she can climb only {journey.max_climb}."
    :no_such_crease => "This map has no such crease."
    :already_folded => "That crease is already folded. Press u to open the last fold."
    :would_cover => "That fold would cover her: the flap would land where she stands."
    :too_thick(layers) => "Too thick! That fold would make {layers} layers."
    :already_flat => "The paper is already flat."
    :no_punches_left => "She has no punch to use."
    :already_pierced => "There's already a hole right through. Press Space to go down it."
    :no_hole => "There's no hole here."
    :hole_is_closed => "There's whole paper under this hole."
  }
}

// Each row's keys, and what they do.
pub const key_help: List<List<(Text, Text)>> = [
  [
    ("arrows", "walk"),
    ("1-4", "fold"),
    ("u", "unfold"),
    ("p", "punch"),
    ("Space", "go through"),
    ("Tab", "other side"),
  ],
  [
    ("z", "undo"),
    ("y", "redo"),
    ("r", "restart"),
    ("n", "next map"),
    ("b", "previous map"),
    ("?", "show the way"),
    ("q", "quit"),
  ],
]
