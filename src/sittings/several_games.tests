// Compares several games on one folder with a plain model of which of them may save.
import io
import server/scenarios { read_file_bytes, run_command, write_file }
import ./sitting { Sitting, by_hand, expect_refusal, kept_save, on_machine }

with scenarios

// What a player with several windows may do. A number picks a game, or a save from the past.
type Step =
  | start
  | play(u8)
  | kill(u8)
  | restore(u8)
  | overwrite(List<u8>)
  | delete_save
  | delete_folder
  | renew_folder
  | swap_folders

// `folder` is the one that it started on or last saved in, and `own` is what it last read or wrote.
data OpenGame { sitting: Sitting, folder: Int, own: List<u8>? }

// The folders are numbered as they're made. `folder` is the one named kept, and `spare` is beside
// it.
data Machine {
  games: List<OpenGame> = [],
  backups: List<List<u8>> = [],
  folder: Int? = none,
  spare: Int = 0,
  folder_count: Int = 1,
}

fn Machine.make_folder_if_missing(edit self) -> Int {
  if @folder is some(folder) { return folder }

  by_hand(() => io.make_folders("kept"))
  @folder = @folder_count
  @folder_count += 1
  @folder_count - 1
}

fn Machine.start(edit self) {
  folder = @make_folder_if_missing()
  own = read_file_bytes("kept/save")
  if @games.any(game => game.folder == folder) {
    expect_refusal("--save kept", "another game is running on the folder kept")
  } else if own is some(file) and not @backups.has(file) {
    expect run_command("--save kept").stderr.starts_with("fold-and-walk: the save kept/save is")
  } else {
    @games.push(OpenGame { sitting: Sitting.new(), folder, own })
  }

  expect read_file_bytes("kept/save") == own
}

fn Machine.play(edit self, number: Size) {
  game = @games[number]
  found = read_file_bytes("kept/save")
  is_free = game.folder == @folder or @games.all(other => other.folder != @folder)
  has_failed = game.sitting.press_and_wait("rn").contains("Not saved")
  if @folder is some(folder) and is_free and (found is none or found == game.own) {
    written = kept_save()
    expect not has_failed and written != found
    @games[number] = OpenGame { ..game, folder, own: written }
    @backups.insert(0, written)
  } else {
    expect has_failed and read_file_bytes("kept/save") == found
  }
}

fn Machine.take_step(edit self, step: Step) {
  match step {
    :start => @start()
    :play(_) | :kill(_) if @games.is_empty() => @start()
    :play(pick) => @play(pick % @games.size)
    :kill(pick) => @games.remove(pick % @games.size).sitting.process.signal(:kill)
    :restore(pick) => @take_step(:overwrite(@backups[pick % @backups.size]))
    :overwrite(file) => {
      _ = @make_folder_if_missing()
      write_file("kept/save", file)
    }
    :delete_save => by_hand(() => io.remove("kept/save"))
    :delete_folder => {
      by_hand(() => io.remove_tree("kept"))
      @folder = none
    }
    :renew_folder => {
      @take_step(:delete_folder)
      _ = @make_folder_if_missing()
    }
    :swap_folders => {
      folder = @make_folder_if_missing()
      by_hand(() => { _ = io.swap("kept", "spare") })
      @folder = replace(edit @spare, folder)
    }
  }
}

test "whatever is done to the files, a game saves exactly when it may, and otherwise says so" (
  steps: [Step; 12],
) {
  set_time_limit(120s)
  on_machine(() => {
    by_hand(() => io.make_folders("spare"))
    var machine = Machine {}
    machine.start()
    machine.play(0)
    for step in steps { machine.take_step(step) }
    for number in 0..machine.games.size { machine.play(number) }
  })
}
