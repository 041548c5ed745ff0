// The folder that keeps the save, which only one game uses at a time.
import file_details
import io
import system
import ./save_format { Damage, Saved }

pub type Store { file: Path, lock: io.Lock }

// Why the game can't start.
pub type Problem =
  | no_folder
  | unusable_folder(folder: Text, io.Error)
  | in_use(folder: Text)
  | unreadable(io.Error)
  | damaged(file: Text, Damage)

pub Problem is Shown {
  fn text(self) -> LogLine {
    match self {
      :no_folder => "there's no folder for the save, since XDG_STATE_HOME and HOME aren't set"
      :unusable_folder(folder, e) => "can't use the folder {folder}: {e.reason}"
      :in_use(folder) => "another game is running on the folder {folder}"
      :unreadable(e) => "can't read the save {e}"
      :damaged(file, damage) => "the save {file} {damage.message}"
    }
  }
}

// Makes the folder if it's missing, and keeps other games out of it until the Store is dropped.
pub fn Store.open(folder: Path) -> Store {
  prepare(folder) catch e { fail Problem.unusable_folder(folder.display(), e) }
  lock = io.lock("{folder}/", 0s) catch e {
    if e.reason is :busy { fail Problem.in_use(folder.display()) }
    fail Problem.unusable_folder(folder.display(), e)
  }

  Store { file: "{folder}/save", lock }
}

fn prepare(path: Path) {
  folder = io.Folder.open_or_create(path)
  if FileControl.check_write_access_in(folder.handle, "", false) is :failed(reason) {
    fail io.error(path, reason)
  }
}

// Returns none if there's no save yet.
pub fn Store.load(self) -> Saved? {
  // `io.read` would wait forever on a pipe.
  file = file_details.open_regular_file(@file).read_all() catch e {
    if e.reason is :missing { return none }
    fail Problem.unreadable(e)
  }

  save_format.decode(file) catch damage { fail Problem.damaged(@file.display(), damage) }
}

pub fn Store.save(self, saved: Saved) { io.save(@file, save_format.encode(saved)) }
