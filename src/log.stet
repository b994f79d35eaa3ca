// The format of a segment's log: a frame for each transaction, and a mark after each sync.
//
// A crash can tear whatever hadn't been synced, and that's dropped. A mark says that all before it
// had been, so a bad frame with a mark after it isn't a crash's doing, and is reported as damage.
import bytes
import ./frame
import ./transaction { Transaction }

// As a frame's size this would be impossible, so a mark can't be taken for a frame.
const mark_start: [u8; 8] = [0xff, 's', 'y', 'n', 'c', 'e', 'd', 0xff]
const mark_size = 16

pub data Damage { offset: Size }

// The end of a log's intact part, which is where the next transaction goes.
pub type Tail {
  pub readonly size: Size,
  pub readonly frames_end: Size,  // There's nothing but marks from here to `size`.
  pub readonly next_id: Int,
  // Each frame's seed is the checksum of the one before it. So a frame that was cut off after one
  // crash can't come back after another, behind a different transaction.
  checksum: u32,
}

pub fn Tail.of_empty_log(first_id: Int) -> Tail {
  Tail { size: 0, frames_end: 0, next_id: first_id, checksum: u32.wrap(first_id) }
}

// Appends a transaction's bytes to `out`, and moves past them.
pub fn Tail.put(edit self, edit out: List<u8>, transaction: Transaction) {
  require transaction.id == @next_id

  payload = bytes.encode(transaction)
  @checksum = frame.put(edit out, payload, @checksum)
  @size += frame.header_size + payload.size
  @frames_end = @size
  @next_id += 1
}

fn mark_at(offset: Size) -> List<u8> { concat([mark_start, u64(offset).le_bytes()]) }

// Returns a mark's bytes, and moves past them.
pub fn Tail.mark(edit self) -> List<u8> {
  mark = mark_at(@size)
  @size += mark_size
  mark
}

// Returns the bytes from `frames_end` to `size`.
pub fn Tail.last_marks(self) -> List<u8> {
  var marks = List<u8>()
  for offset in @frames_end..@size by mark_size { marks.append(mark_at(offset)) }
  marks
}

fn is_mark_at(data: [u8], offset: Size) -> Bool {
  data[offset..].starts_with(mark_start) and data.le64(offset + mark_start.size) == u64(offset)
}

pub data Contents { transactions: List<Transaction>, tail: Tail }

pub fn parse(data: [u8], first_id: Int) -> Contents {
  var transactions = List<Transaction>(), tail = Tail.of_empty_log(first_id)
  loop {
    if is_mark_at(data, tail.size) {
      tail.size += mark_size
      continue
    }

    found = frame.first(data[tail.size..], tail.checksum) else break
    transaction = bytes.try_decode<Transaction>(found.payload)
      else fail Damage { offset: tail.size }
    if transaction.id != tail.next_id { fail Damage { offset: tail.size } }

    transactions.push(transaction)
    tail.checksum = found.checksum
    tail.size += frame.header_size + found.payload.size
    tail.frames_end = tail.size
    tail.next_id += 1
  }

  for offset in tail.size..data.size {
    if is_mark_at(data, offset) { fail Damage { offset: tail.size } }
  }

  Contents { transactions, tail }
}
