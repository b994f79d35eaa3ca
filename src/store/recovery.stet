// Reads a store from its folder, and makes it safe after a crash.
//
// A log that has lost its end looks like one that a crash tore, so only the witness can tell them
// apart. It's renamed after each sync, so it may lag behind the log, but is never ahead of it.
// Whoever finds it behind makes the log safe, and catches it up, before anything is shown or added.
part of store

fn read_settings(folder: io.Folder) -> Settings {
  data = folder.read(settings_name)
  found = frame.first(data, 0) else fail Problem.damaged(settings_name, "its checksum is wrong")
  bytes.try_decode<Settings>(found.payload)
    else fail Problem.damaged(settings_name, "it isn't in this version's format")
}

// Returns the numbers, in order, of the files that `name_of` would have named.
fn numbers_of(names: [Text], name_of: fn(Int) -> Text) -> List<Int> {
  names
    .filter_map(name => {
      number = try name.cut('.').0.parse_digits(10)
      if name == name_of(number) { number } else { none }
    })
    .sorted()
}

// The caller has to hold the lock.
fn load(take folder: io.Folder) -> Store {
  settings = read_settings(folder)
  names = folder.list_names()
  logs = numbers_of(names, log_name)
  indexes = Set.of(numbers_of(names, index_name))
  if logs.first() != 1 { fail Problem.damaged(log_name(1), "it's missing") }
  if indexes.difference(Set.of(logs)).keys().min() is some(first_id) {
    fail Problem.damaged(log_name(first_id), "it's missing")
  }

  active_id = logs[logs.size - 1]
  if indexes.has(active_id) {
    fail Problem.damaged(log_name(active_id), "it was sealed, and the log after it is missing")
  }

  sealed = List.filled_by(logs.size - 1, at => Segment {
    span: Span { first_id: logs[at], last_id: logs[at + 1] - 1 },
    has_index: indexes.has(logs[at]),
  })

  log.Contents { transactions, tail } = read_log(folder, active_id)
  witnessed_id = numbers_of(names, witness_name).last()
  if witnessed_id is some(id) and id >= tail.next_id {
    loss = "it ends at #{tail.next_id - 1}, but #{id} was committed"
    advice = "restore it, or remove {witness_name(id)} to go on without what's lost"
    fail Problem.damaged(log_name(active_id), "{loss}; {advice}")
  }

  Store { folder, settings, sealed, recent: transactions, tail, witnessed_id }
}

// Whether all of the transactions are known to be on the disk.
fn Store.is_witnessed(self) -> Bool { @recent.is_empty() or @witnessed_id == @last_id() }

// This isn't synced, since each commit would then wait for the disk once more.
fn Store.move_witness(edit self) {
  name = witness_name(@last_id())
  match @witnessed_id {
    some(id) => @folder.rename(witness_name(id), name, durable: false)
    none => _ = @folder.open_to_write(name, durable: false)
  }

  @witnessed_id = @last_id()
}

fn Store.note_latest_commit(edit self) {
  @move_witness() catch e {
    Log.line("retract: noting the latest commit is left to the next command: {e}")
  }
}

// Like `load`, but first makes safe what a writer that was killed, or that failed, may have left
// unsynced. The caller has to hold the lock alone.
fn recover(take folder: io.Folder) -> Store {
  found = load(folder)
  if found.is_witnessed() { return found }

  // Bytes whose sync has failed still read back, and only a copy can save them.
  name = found.active_log()
  found.folder.save(name, found.folder.read(name)) catch io.Error {
    reason: :denied | :read_only | :full,
    ..,
  } {
    found.folder.sync(name)
    found.folder.sync()
    return found
  }

  var saved = load(take found.folder)
  saved.note_latest_commit()
  saved
}
