import ./transaction { Footprint }

fn sample(id: Int, source: Str = "set a = 1") -> Transaction {
  Transaction {
    id,
    time: Moment.epoch(),
    author: "ann",
    action: :script(source),
    footprint: Footprint { writes: Map.of_pairs([("a", :number(1))]) },
  }
}

// A log that starts at transaction 5, and the size that it had after each transaction.
fn sample_log(is_marked: Bool) -> (List<u8>, List<Size>) {
  var data = List<u8>(), tail = Tail.of_empty_log(5), ends = List<Size>()
  for id in 5..8 {
    tail.put(edit data, sample(id))
    ends.push(tail.size)
    if is_marked { data.append(tail.mark()) }
  }

  (data, ends)
}

test "what's written is read back" (entries: List<(Transaction, Bool)>) {
  var data = List<u8>(), tail = Tail.of_empty_log(1), transactions = List<Transaction>()
  for (generated, is_marked) in entries {
    transaction = Transaction { ..generated, id: tail.next_id }
    tail.put(edit data, transaction)
    transactions.push(transaction)
    if is_marked { data.append(tail.mark()) }
  }

  expect tail.size == data.size and data[tail.frames_end..] == tail.last_marks()
  expect parse(data, 1) == Contents { transactions, tail }
}

test "a log that's cut anywhere keeps its whole transactions" {
  (data, ends) = sample_log(each(false, true))
  for size in 0..=data.size {
    expect parse(data[..size], 5).transactions.size == ends.count(end => end <= size)
  }
}

test "a changed byte in what was synced is damage" {
  (data, ends) = sample_log(true)
  for at in 0..ends[2] {
    var changed = copy data
    changed[at] ^= 0x10
    expect parse(changed, 5) fails Damage { .. }
  }
}

test "a hole in what wasn't synced ends the log" {
  (data, ends) = sample_log(false)
  var torn = copy data
  torn[ends[0]..ends[1]].fill(0)
  contents = parse(torn, 5)
  expect contents.transactions == [sample(5)] and contents.tail.size == ends[0]
}

test "a frame that was cut off doesn't come back behind another transaction" {
  (stale, ends) = sample_log(false)
  var data = List<u8>(), tail = Tail.of_empty_log(5)
  tail.put(edit data, sample(5, "set a = 2"))
  expect data.size == ends[0]
  expect parse(data + stale[ends[0]..], 5).transactions == [sample(5, "set a = 2")]
}

test "another segment's log is damage" {
  expect parse(sample_log(true).0, 6) fails Damage { offset: 0 }
}

const old_log: [u8] = embed "golden/old_store/000000000010.log"

test "a script and an undo are written just as they were in an old log" {
  transactions = parse(old_log, 10).transactions
  expect transactions[0].action is :script(_) and transactions[1].action is :undo(_)
  for each in transactions { expect old_log.contains(bytes.encode(each)) }
}
