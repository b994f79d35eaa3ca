// Commits transactions, and seals segments. turns.stet has `Writer.open`.
part of store

// The right to add transactions. Other runs wait until it's dropped. If one of its methods fails,
// it may be behind the files, so don't use it again.
pub unique type Writer {
  pub readonly store: Store,
  gate: io.File,
  lock: io.Lock,
  // The transactions that wait for `commit`, their bytes, and the log's tail after them.
  pending: List<Transaction> = [],
  pending_bytes: List<u8> = [],
  tail: log.Tail,
}

// Queues a transaction for the next commit, and returns its number.
pub fn Writer.add(edit self, author: Text?, take action: Action, take footprint: Footprint) -> Int {
  // What goes into the log's bytes is the next number, with this very action and footprint.
  claim not @pending.is_empty() and result == old @tail.next_id and log.Tail.put called
  claim before log.Tail.put(_, _, logged) {
    logged.id == old @tail.next_id
      and logged.action == action
      and identical(logged.footprint, footprint)
  }

  id = @tail.next_id
  transaction = Transaction { id, time: Clock.now(), author, action, footprint }
  @tail.put(edit @pending_bytes, transaction)
  @pending.push(transaction)
  id
}

// Makes the queued transactions durable.
pub fn Writer.commit(edit self) {
  // It only succeeds after a sync that came when the last mark and the queued bytes, and no others,
  // had been added.
  claim if succeeds and not (old @pending).is_empty() {
    any io.Appender.sync(synced) returned _ {
      synced.added == (old @store.tail).last_marks() + old @pending_bytes
    }
  }

  // It cuts off nothing but what follows the log's last transaction, and does that before it adds.
  claim before io.Appender.cut_to(_, size) {
    size == old @store.tail.frames_end and not io.Appender.add called
  }

  // The witness and the mark say that the log was synced, so neither comes before that.
  claim before Store.move_witness(_) { io.Appender.sync returned _ }
  claim before io.Appender.add(_, _) { not io.Appender.add called or io.Appender.sync returned _ }

  if @pending.is_empty() { return }
  var file = @store.folder.open_appender(@store.active_log())

  // A crash may have left a torn end. The last mark is written again too, since it wasn't synced:
  // a sync that failed would lose it, and only what this turn has added is then cut back.
  file.cut_to(@store.tail.frames_end)
  file.add(@store.tail.last_marks() + @pending_bytes)
  file.sync()
  @store.recent.append(replace(edit @pending, []))
  @store.tail = @tail
  @pending_bytes.clear()

  // The transactions are safe without a witness or a mark, so neither may fail the commit.
  @store.note_latest_commit()
  var marked = @tail
  file.add(marked.mark()) catch _ { return }
  (@tail, @store.tail) = (marked, marked)
}

// Returns true if the queued transactions fill the active segment.
pub fn Writer.is_due_to_seal(self) -> Bool {
  not @pending.is_empty() and @tail.size >= @store.settings.segment_size
}

// Seals the active segment. This has to follow a commit, which has synced all that's in its log.
pub fn Writer.seal(edit self) {
  require @pending.is_empty(), not @store.recent.is_empty()

  span = @store.active_span()
  _ = @store.folder.open_to_write(log_name(@tail.next_id))
  save_index(@store.folder, span, @store.recent)

  @tail = log.Tail.of_empty_log(@tail.next_id)
  @store.tail = @tail
  @store.sealed.push(Segment { span, has_index: true })
  @store.recent.clear()
}

// Lets other runs in, and returns the number of the latest commit.
pub fn Writer.close(take self) -> Int { @store.last_id() }
