import system { FakeDisk }
import ./transaction { Footprint, Scan }

with Fs, Disk, FileInfo, FileControl = FakeDisk.new()

fn key_of(n: Int) -> Text { "k{n.zero_pad(4)}" }

// Transaction n scans a prefix, reads key n - 1, and writes key n and a key that they all write.
fn sample(count: Int) -> List<Transaction> {
  List.filled_by(count, i => Transaction {
    id: i + 1,
    time: Moment.epoch(),
    author: none,
    action: :script(""),
    footprint: Footprint {
      reads: Map.of_pairs([(key_of(i), :absent)]),
      scans: [Scan { prefix: "p{i % 2}", own_keys: Set() }],
      writes: Map.of_pairs([(key_of(i + 1), :number(i)), ("hot", :absent)]),
    },
  })
}

fn open_bytes(data: [u8], span: Span) -> Reader {
  Fs.files["index"] = data
  Reader.open(io.open("index"), span)
}

test "an entry has a key's readers and versions" {
  expect entries_of(sample(2), (first, _) => first != "k0002") == [
    Entry {
      key: "hot",
      versions: [Version { id: 1, value: :absent }, Version { id: 2, value: :absent }],
    },
    Entry { key: "k0000", readers: [1] },
    Entry { key: "k0001", readers: [2], versions: [Version { id: 1, value: :number(0) }] },
  ]
  expect overview_of(sample(3)).scanners == Map.of_pairs([("p0", [1, 3]), ("p1", [2])])
}

test "a file gives what the transactions do, on each side of every block's edge" {
  transactions = sample(each(0, 1, 400))
  span = Span { first_id: 1, last_id: transactions.size }
  reader = open_bytes(encode(span, transactions), span)
  all = entries_of(transactions, (_, _) => true)
  expect transactions.size < 400 or reader.directory.blocks.size > 3

  expect reader.overview() == overview_of(transactions)
  expect reader.entries((_, _) => true) == all
  for entry in all {
    expect reader.entries((first, last) => first <= entry.key <= last) == [entry]
  }
}

fn read_all(data: [u8], span: Span) {
  reader = open_bytes(data, span)
  _ = reader.overview()
  _ = reader.entries((_, _) => true)
}

test "a changed byte, a cut or another segment's index is damage" {
  span = Span { first_id: 1, last_id: 3 }
  data = encode(span, sample(3))
  expect read_all(data, Span { ..span, last_id: 4 }) fails Damage {}
  for at in 0..data.size {
    var changed = copy data
    changed[at] ^= 0x80
    expect read_all(changed, span) fails Damage {}
    expect read_all(data[..at], span) fails Damage {}
  }
}
