// The three ways into a store, and who waits for whom. No other code takes a lock.
//
// The lock on the folder is what keeps the files safe. It doesn't go to waiters in order, so
// overlapping readers could keep a writer out for ever. So there's a gate before it, which is a
// lock on the settings.
//
//                 the gate                    the folder's lock
//   create        isn't there yet             alone, until the settings are saved
//   open          passes through              shared, until the active log has been read
//   Writer.open   shuts it until it's done    alone, until it's done
//
// So a writer waits for the readers that are past the gate, and everyone after it waits for it.
// Readers only wait for each other after a crash, when one needs the folder alone to recover it.
part of store

// Waits for the gate. Unless `shared` is true, it then stays shut until the result is dropped.
fn enter_gate(folder: io.Folder, shared: Bool) -> io.File {
  // A long wait is reported by this name.
  gate = io.File.of(folder.open(settings_name).into_handle(), "{folder.name}/")

  // Only fairness depends on the gate, so a disk that refuses this lock can still be used.
  gate.lock(shared: shared) catch _ {}
  gate
}

pub fn create(take place: Place, segment_size: SegmentSize) {
  // Even if the folder is there, an earlier try may have left its name unsynced.
  io.make_folders(place.path)
  folder = take place.folder else open_folder(place.path)

  // This is also asked before the wait, since a store's readers may never leave it free.
  if folder.exists(settings_name) { fail Problem.already_a_store }
  _lock = folder.lock()
  if folder.exists(settings_name) { fail Problem.already_a_store }

  // The settings come last, so that a store always has a log.
  _ = folder.open_to_write(log_name(1))
  var data = List<u8>()
  _ = frame.put(edit data, bytes.encode(Settings { segment_size }), 0)
  folder.save(settings_name, data)
}

// Opens a store to read. That only holds writers up for a moment.
pub fn open(take place: Place) -> Store {
  var folder = place.into_store_folder(), patience = 1s
  loop {
    _ = enter_gate(folder, shared: true)
    shared_lock = folder.lock(shared: true)
    found = load(folder)
    if found.is_witnessed() { return found }

    // If someone else recovers the store first, readers may never leave it free, so this looks
    // again after a while. It doesn't shut the gate, since it may be unable to recover anything.
    _ = take shared_lock
    folder = take found.folder
    _lock = folder.lock(wait: patience) catch io.Error { reason: :busy, .. } {
      patience = patience * 2
      continue
    }

    return recover(folder)
  }
}

pub fn Writer.open(take place: Place) -> Writer {
  folder = place.into_store_folder()
  gate = enter_gate(folder, shared: false)
  held = folder.lock()
  var store = recover(folder)
  store.restore_indexes()
  Writer { tail: store.tail, store, gate, lock: held }
}
