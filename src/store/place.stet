// Finds a store's folder. Only this and `create` go by a path.
part of store

// The folder that a path led to when the command started. It's held open, and every file is reached
// through it, so a command never strays into a store that later takes its name.
pub type Place { path: Path, folder: io.Folder? }

fn open_folder(path: Path) -> io.Folder {
  io.Folder.open_to_edit(path) catch io.Error { reason: :missing | :not_folder, .. } {
    fail Problem.not_a_store
  }
}

// If no folder can be opened, that's tried again when it's needed. So a request's own faults are
// reported first.
pub fn Place.of(path: Path) -> Place {
  Place { path, folder: open_folder(path) catch _ { none } }
}

fn is_at(folder: io.Folder, path: Path) -> Bool {
  folder.stat() is some(held) and io.stat(path) is some(named) and held.is_same_file(named)
}

// A store that has been removed since the command started is left to fail as a missing file.
fn Place.into_store_folder(take self) -> io.Folder {
  folder = take @folder else open_folder(@path)
  if not folder.exists(settings_name) and is_at(folder, @path) { fail Problem.not_a_store }
  folder
}
