// The folder that keeps the save, which only one game uses at a time.
import file_changes { Snapshot }
import file_details
import io
import system
import ./save_format { Damage, Saved }

pub type Store {
  folder: Path,
  file: Path,
  lock: io.Lock,
  // The save that this game last read or wrote.
  last: List<u8>? = none,
  // What it has tried to write since, which a failure may still have left on the disk.
  tried: List<u8>? = none,
}

// Why the game can't start.
pub type Problem =
  | no_folder
  | unusable_folder(folder: Text, io.Error)
  | in_use(folder: Text)
  | unreadable(io.Error)
  | damaged(file: Text, Damage)

pub Problem is Shown {
  fn text(self) -> LogLine {
    match self {
      :no_folder => {
        "there's no folder for the save, since neither HOME nor an absolute XDG_STATE_HOME is set"
      }
      :unusable_folder(folder, e) => "can't use the folder {folder}: {e.reason}"
      :in_use(folder) => "another game is running on the folder {folder}"
      :unreadable(e) => "can't read the save {e}"
      :damaged(file, damage) => "the save {file} {damage.message}"
    }
  }
}

// Why the game wasn't saved.
pub type Failure = disk(io.Error) | in_use(file: Text) | replaced(file: Text)

pub Failure is Shown {
  fn text(self) -> LogLine {
    match self {
      :disk(e) => "{e}"
      :in_use(file) => "{file}: another game is running on its folder"
      :replaced(file) => "{file}: it has been replaced by a save that isn't this game's"
    }
  }
}

// Makes the folder if it's missing, and keeps other games out of it until the Store is dropped.
pub fn Store.open(folder: Path) -> Store {
  prepare(folder) catch e { fail Problem.unusable_folder(folder.display(), e) }
  lock = io.lock("{folder}/", 0s) catch e {
    if e.reason is :busy { fail Problem.in_use(folder.display()) }
    fail Problem.unusable_folder(folder.display(), e)
  }

  Store { folder, file: "{folder}/save", lock }
}

fn prepare(path: Path) {
  folder = io.Folder.open_or_create(path)
  if FileControl.check_write_access_in(folder.handle, "", false) is :failed(reason) {
    fail io.error(path, reason)
  }
}

// Returns none if there's no save yet.
pub fn Store.load(edit self) -> Saved? {
  @last = @read() catch e { fail Problem.unreadable(e) }
  save_format.decode(try @last) catch damage { fail Problem.damaged(@file.display(), damage) }
}

fn Store.read(self) -> List<u8>? {
  // `io.read` would wait forever on a pipe.
  file_details.open_regular_file(@file).read_all() catch io.Error { reason: :missing, .. } { none }
}

// Writes nothing if another game has the folder, or if the save that's there isn't this game's.
pub fn Store.save(edit self, saved: Saved) fails Failure {
  @replace_own(save_format.encode(saved)) catch io.Error(e) {
    if e.reason is :changed { fail Failure.replaced(@file.display()) }
    fail Failure.disk(io.error(@file, e.reason))
  }
}

fn Store.replace_own(edit self, contents: [u8]) {
  new_lock = @lock_if_replaced()
  found = @read()
  if found is not none {
    if found != @last and found != @tried { fail Failure.replaced(@file.display()) }
    @last = found
  }

  // This comes after the check, so that a game keeps no other out of a folder that it can't use.
  if take new_lock is some(lock) { @lock = lock }

  @tried = contents
  Snapshot { bytes: found }.replace_if_unchanged(@file, contents)
  @last = @tried.take()
}

// A lock stays with a folder that's moved or deleted, so one that takes its name needs another.
fn Store.lock_if_replaced(self) -> io.Lock? {
  locked = file_details.metadata_of(@lock.file)
  if file_details.metadata(@folder, follow: true) is some(named) and named.is_same_file(locked) {
    return none
  }

  io.lock("{@folder}/", 0s) catch io.Error { reason: :busy, .. } {
    fail Failure.in_use(@file.display())
  }
}
