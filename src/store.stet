// The folder that keeps the save, which only one game uses at a time, and all that this game knows
// of the save.
import file_changes { Snapshot }
import file_details
import io
import system
import ./app { App }
import ./save_format { Damage, Saved }

pub type Store { folder: Path, file: Path, lock: io.Lock, known: Knowledge = Knowledge {} }

// What a game knows of its save. The bytes say whether it may write, and `settled` whether it must.
type Knowledge {
  // The bytes that it last read or wrote.
  own_bytes: List<u8>? = none,
  // Those that it has tried to write since, which a failure may still have left on the disk.
  tried_bytes: List<u8>? = none,
  // The game as it began or was last saved, which needs no saving. There's none after a failure,
  // when the disk may have either the old save or the new one.
  settled: Saved? = none,
}

// Returns whether these bytes from the disk are the game's own save, and remembers them if so.
fn Knowledge.recognize(edit self, found: List<u8>) -> Bool {
  is_own = found == @own_bytes or found == @tried_bytes
  if is_own { @own_bytes = found }
  is_own
}

// Why the game can't start.
pub type Problem =
  | no_folder
  | unusable_folder(folder: Text, io.Error)
  | in_use(folder: Text)
  | unreadable(io.Error)
  | damaged(file: Text, Damage)

pub Problem is Shown {
  fn text(self) -> LogLine {
    match self {
      :no_folder => {
        "there's no folder for the save, since neither HOME nor an absolute XDG_STATE_HOME is set"
      }
      :unusable_folder(folder, e) => "can't use the folder {folder}: {e.reason}"
      :in_use(folder) => "another game is running on the folder {folder}"
      :unreadable(e) => "can't read the save {e}"
      :damaged(file, damage) => "the save {file} {damage.message}"
    }
  }
}

// Why the game wasn't saved.
pub type Failure = disk(io.Error) | in_use(file: Text) | replaced(file: Text)

pub Failure is Shown {
  fn text(self) -> LogLine {
    match self {
      :disk(e) => "{e}"
      :in_use(file) => "{file}: another game is running on its folder"
      :replaced(file) => "{file}: it has been replaced by a save that isn't this game's"
    }
  }
}

// Makes the folder if it's missing, and keeps other games out of it until the Store is dropped.
pub fn Store.open(folder: Path) -> Store {
  prepare(folder) catch e { fail Problem.unusable_folder(folder.display(), e) }
  lock = lock_folder(folder) catch e {
    if e.reason is :busy { fail Problem.in_use(folder.display()) }
    fail Problem.unusable_folder(folder.display(), e)
  }

  Store { folder, file: "{folder}/save", lock }
}

fn prepare(path: Path) {
  folder = io.Folder.open_or_create(path)
  if FileControl.check_write_access_in(folder.handle, "", false) is :failed(reason) {
    fail io.error(path, reason)
  }
}

// Fails with :busy if another game has the folder. Without the slash, `io.lock` would make a file
// in place of a folder that's missing.
fn lock_folder(folder: Path) -> io.Lock { io.lock("{folder}/", 0s) }

// Returns the saved game, or a new one if there's no save yet.
pub fn Store.load(edit self) -> App {
  found = @read() catch e { fail Problem.unreadable(e) }
  game = match found {
    some(bytes) => App.restore(save_format.decode(bytes)) catch damage {
      fail Problem.damaged(@file.display(), damage)
    }
    none => App.new()
  }

  @known = Knowledge { own_bytes: found, settled: game.saved() }
  game
}

fn Store.read(self) -> List<u8>? {
  // `io.read` would wait forever on a pipe.
  file_details.open_regular_file(@file).read_all() catch io.Error { reason: :missing, .. } { none }
}

// Saves the game if it needs saving. This fails, and writes nothing, if another game has the
// folder, or if the save that's there isn't this game's.
pub fn Store.save(edit self, game: App) fails Failure {
  saved = game.saved()
  if @known.settled is some(settled) and settled == saved { return }

  @known.settled = none
  {
    found = @take_charge()
    @write_over(found, save_format.encode(saved))
  } catch io.Error(e) {
    if e.reason is :changed { fail Failure.replaced(@file.display()) }
    fail Failure.disk(io.error(@file, e.reason))
  }

  @known.settled = saved
}

// Makes sure that the folder, and any save in it, are this game's. Returns that save's bytes.
fn Store.take_charge(edit self) -> List<u8>? {
  new_lock = @lock_if_replaced()
  found = @read()
  if found is some(bytes) and not @known.recognize(bytes) { fail Failure.replaced(@file.display()) }

  // This comes after the check, so that a game keeps no other out of a folder that it can't use.
  if take new_lock is some(lock) { @lock = lock }
  found
}

// A lock stays with a folder that's moved or deleted, so one that takes its name needs another.
fn Store.lock_if_replaced(self) -> io.Lock? {
  locked = file_details.metadata_of(@lock.file)
  if file_details.metadata(@folder, follow: true) is some(named) and named.is_same_file(locked) {
    return none
  }

  lock_folder(@folder) catch io.Error { reason: :busy, .. } { fail Failure.in_use(@file.display()) }
}

// Fails with :changed if the disk no longer has what was found.
fn Store.write_over(edit self, take found: List<u8>?, contents: [u8]) {
  @known.tried_bytes = contents
  Snapshot { bytes: found }.replace_if_unchanged(@file, contents)
  @known.own_bytes = @known.tried_bytes.take()
}
