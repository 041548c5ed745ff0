import random
import ./paper_model { random_move }

// What a player does on the first map. She keeps to its way, so that many attempts reach the
// moon.
type Action =
  | play(Count)
  | detour
  | watch(Count)
  | undo(Count)
  | redo(Count)
  | restart
  | leave_and_return
  | reopen
  | refused_move
  | look

type Count = Int where 0 <= it <= 9

type Actions = List<Action> where it.size <= 12

// A move along the way, or the player's step back along it.
type Entry = own | shown | back

// A plain account of the attempts: each move of this one, what undo and redo would bring back, and
// the length of each one that earned the moon.
data Diary {
  attempt: List<Entry> = [],
  earlier: List<List<Entry>> = [],
  later: List<List<Entry>> = [],
  wins: List<Size> = [],
}

fn Diary.way_left(self) -> List<Move> {
  copy maps[0].way()[@attempt.size - 2 * @attempt.count(entry => entry is :back)..]
}

fn Diary.go_on_to(edit self, take attempt: List<Entry>) {
  @earlier.push(replace(edit @attempt, attempt))
  @later.clear()
  if @way_left().is_empty() and not @attempt.has(:shown) { @wins.push(@attempt.size) }
}

fn App.reopened(self) -> App {
  App.restore(save_format.decode(save_format.encode(@saved())))
}

// Does the same in the game and in the diary, and checks that they still agree.
fn act(edit game: App, edit diary: Diary, action: Action) {
  way = maps[0].way()
  match action {
    :play(count) => for move in diary.way_left().first_items(count) {
      game.play(move)
      diary.go_on_to(diary.attempt + [Entry.own])
    }
    :detour => if diary.way_left() == way {
      for (move, entry) in [(way[0], Entry.own), (Move.walk(:south), Entry.back)] {
        game.play(move)
        diary.go_on_to(diary.attempt + [entry])
      }
    }
    :watch(count) => {
      game.show_way()
      diary.go_on_to([])
      for _ in way.first_items(count) {
        game.continue_way()
        diary.go_on_to(diary.attempt + [Entry.shown])
      }

      game.stop_way()
    }
    :undo(count) => for _ in 0..count {
      game.undo()
      if diary.earlier.pop() is some(attempt) {
        diary.later.push(replace(edit diary.attempt, attempt))
      }
    }
    :redo(count) => for _ in 0..count {
      game.redo()
      expect (game.refusal == :nothing_to_redo) == diary.later.is_empty()
      if diary.later.pop() is some(attempt) {
        diary.earlier.push(replace(edit diary.attempt, attempt))
      }
    }
    :restart => {
      game.restart()
      diary.go_on_to([])
    }
    :leave_and_return => {
      game.next_map()
      game.play(:walk(:south))
      game.restart()
      for _ in 0..3 { game.undo() }
      game.redo()
      game.undo()
      game.previous_map()
    }
    :reopen => game = game.reopened()
    :refused_move => game.play(:punch)
    :look => {
      game.peek()
      game.play(:walk(:north))  // This only turns the paper back.
    }
  }

  expect game.is_at_moon() == diary.way_left().is_empty()
  expect game.progress[0].is_earned() == not diary.wins.is_empty()
  expect game.progress[0].attempt.moves == diary.attempt.size
  expect game.progress[0].best == diary.wins.min()
}

test "a moon is earned exactly by an attempt that's all the player's own" (actions: Actions) {
  var game = App.new(), diary = Diary {}
  for action in actions { act(edit game, edit diary, action) }
  act(edit game, edit diary, :play(9))
}

test "a long sitting on all the maps comes back from its save, with the paper at rest" {
  var rng = random.new(each(0..4)), game = App.new()
  for _ in 0..20 {
    for _ in 0..40 {
      match rng.below(22) {
        0 => game.next_map()
        1 => game.show_way()
        2 => game.undo()
        3 => game.peek()
        4..=7 => game.continue_way()
        8 => for _ in 0..3 { game.undo() }
        9 => game.redo()
        else => game.play(random_move(edit rng))
      }
    }

    expect game.reopened() == App { map_number: game.map_number, progress: game.progress }
  }
}

test "half a detour that's undone isn't counted" {
  var game = App.new(), diary = Diary {}
  for action in [Action.detour, :undo(1), :play(9)] { act(edit game, edit diary, action) }
  expect game.current().best == 8
}
