// The files of a store. No other module reads or writes them.
//
//   settings          makes the folder a store
//   000000000001.log  the transactions
import bytes { Bytes }
import io
import sorted { SortedMap }
import ./execute { Records }
import ./frame
import ./log
import ./selection { Selection }
import ./transaction { Action, Footprint, Transaction }

pub type Problem = not_a_store | already_a_store | damaged(file: Text, detail: Text)

data Settings {}
Settings is Bytes { is_saved = true }

const settings_name = "settings"

fn log_name(first_id: Int) -> Text { "{first_id.zero_pad(12)}.log" }

// The store as it was when it was opened.
pub type Store { folder: Path, recent: List<Transaction>, tail: log.Tail }

pub fn create(folder: Path) {
  io.make_folders(folder)
  _lock = io.lock("{folder}/")
  if io.exists("{folder}/{settings_name}") { fail Problem.already_a_store }

  // The settings come last, so that a store always has a log.
  _ = io.open_to_write("{folder}/{log_name(1)}")
  var data = List<u8>()
  _ = frame.put(edit data, bytes.encode(Settings {}), 0)
  io.save("{folder}/{settings_name}", data)
}

fn lock(folder: Path, shared: Bool) -> io.Lock {
  io.lock("{folder}/", shared: shared) catch io.Error { reason: :missing, .. } {
    fail Problem.not_a_store
  }
}

fn read_settings(folder: Path) -> Settings {
  data = io.read("{folder}/{settings_name}") catch io.Error { reason: :missing, .. } {
    fail Problem.not_a_store
  }

  found = frame.first(data, 0) else fail Problem.damaged(settings_name, "its checksum is wrong")
  bytes.try_decode<Settings>(found.payload)
    else fail Problem.damaged(settings_name, "it isn't in this version's format")
}

fn read_log(folder: Path, first_id: Int) -> log.Contents {
  name = log_name(first_id)
  log.parse(io.read("{folder}/{name}"), first_id) catch log.Damage(damage) {
    fail Problem.damaged(name, "the transaction at byte {damage.offset} can't be read")
  }
}

// The caller has to hold the lock.
fn load(folder: Path) -> Store {
  _ = read_settings(folder)
  log.Contents { transactions, tail } = read_log(folder, 1)
  Store { folder, recent: transactions, tail }
}

// Opens a store to read. That only holds writers up for a moment.
pub fn open(folder: Path) -> Store {
  _lock = lock(folder, true)
  load(folder)
}

// Returns the number of the latest transaction, or 0 if there's none.
pub fn Store.last_id(self) -> Int { @tail.next_id - 1 }

// Returns the current records of the selected keys.
pub fn Store.records(self, selection: Selection) -> Records {
  var found: Records = SortedMap.new()
  for transaction in @recent {
    for key, value in transaction.footprint.writes {
      if selection.has(key) { _ = found.put(key, value) }
    }
  }

  found.retain((_, value) => value is not :absent)
  found
}

// The right to add transactions. Other runs wait until it's dropped.
pub unique type Writer {
  pub readonly store: Store,
  lock: io.Lock,
  // The transactions that wait for `commit`, their bytes, and the log's tail after them.
  pending: List<Transaction> = [],
  pending_bytes: List<u8> = [],
  tail: log.Tail,
}

pub fn Writer.open(folder: Path) -> Writer {
  held = lock(folder, false)
  store = load(folder)
  Writer { tail: store.tail, store, lock: held }
}

// Queues a transaction for the next commit, and returns its number.
pub fn Writer.add(edit self, author: Text?, take action: Action, take footprint: Footprint) -> Int {
  id = @tail.next_id
  transaction = Transaction { id, time: Clock.now(), author, action, footprint }
  @tail.put(edit @pending_bytes, transaction)
  @pending.push(transaction)
  id
}

// Makes the queued transactions durable. If it fails, drop the Writer.
pub fn Writer.commit(edit self) {
  if @pending.is_empty() { return }
  var file = io.open_appender("{@store.folder}/{log_name(1)}")
  file.cut_to(@store.tail.size)  // A crash may have left a torn end.
  file.add(@pending_bytes)
  file.sync()
  @store.recent.append(replace(edit @pending, []))
  @store.tail = @tail
  @pending_bytes.clear()

  // The transactions are safe without their mark, so failing to write it mustn't fail the commit.
  var marked = @tail
  file.add(marked.mark()) catch _ { return }
  (@tail, @store.tail) = (marked, marked)
}
