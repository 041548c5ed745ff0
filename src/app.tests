// What a player does on the first map. She keeps to its route, so that many attempts reach the
// moon.
type Action = play(Count) | watch(Count) | undo(Count) | restart | leave_and_return | refused_move

type Count = Int where 0 <= it <= 9

type Actions = List<Action> where it.size <= 12

// A plain account of the attempts: who made each move of this one, and what undo would bring back.
data Diary { attempt: List<Mover> = [], earlier: List<List<Mover>> = [], is_earned: Bool = false }

fn Diary.go_on_to(edit self, take attempt: List<Mover>) {
  @earlier.push(replace(edit @attempt, attempt))
  if @attempt == List.filled(levels[0].route.size, Mover.player) { @is_earned = true }
}

// Does the same in the game and in the diary, and checks that they still agree.
fn act(edit game: App, edit diary: Diary, action: Action) {
  route = levels[0].solution()
  match action {
    :play(count) => for move in route[diary.attempt.size..].first_items(count) {
      game.play(move)
      diary.go_on_to(diary.attempt + [Mover.player])
    }
    :watch(count) => {
      game.start_tour()
      diary.go_on_to([])
      for _ in route.first_items(count) {
        game.continue_tour()
        diary.go_on_to(diary.attempt + [Mover.tour])
      }

      game.stop_tour()
    }
    :undo(count) => for _ in 0..count {
      game.undo()
      if diary.earlier.pop() is some(attempt) { diary.attempt = attempt }
    }
    :restart => {
      game.restart()
      diary.go_on_to([])
    }
    :leave_and_return => {
      game.next_level()
      game.play(:walk(:south))
      game.restart()
      for _ in 0..3 { game.undo() }
      game.previous_level()
    }
    :refused_move => game.play(:punch)
  }

  expect game.is_at_moon() == (diary.attempt.size == route.size)
  expect game.maps[0].is_earned == diary.is_earned
}

test "a moon is earned exactly by an attempt that's all the player's own" (actions: Actions) {
  var game = App.new(), diary = Diary {}
  for action in actions { act(edit game, edit diary, action) }
  act(edit game, edit diary, :play(9))
}
