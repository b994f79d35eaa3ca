// What the log keeps of a transaction.
import bytes { Bytes }
import ./records { Value }

// A read of every key that starts with `prefix`, whether or not it has a record.
pub data Scan {
  prefix: Text,
  own_keys: Set<Text>,  // The transaction had written these itself, so it didn't read them.
}

pub fn Scan.has_read(self, key: Str) -> Bool { key.starts_with(@prefix) and not @own_keys.has(key) }

// What a transaction read from earlier ones, and what it left for later ones.
pub data Footprint {
  reads: Map<Text, Value> = Map(),
  scans: List<Scan> = [],
  writes: Map<Text, Value> = Map(),
}

pub spec fn has_read(footprint: Footprint, key: Str) -> Bool {
  footprint.reads.has(key) or any scan in footprint.scans { has_scanned(scan, key) }
}

pub spec fn has_scanned(scan: Scan, key: Str) -> Bool {
  key.starts_with(scan.prefix) and not scan.own_keys.has(key)
}

// Transactions are numbered from 1, with no gaps.
pub data Transaction { id: Int, time: Moment, author: Text?, action: Action, footprint: Footprint }

pub Transaction is Bytes { is_saved = true }

pub type Action =
  | script(Text)
  | undo(Undo)
  | redo(Undo, Reruns)  // An undo that ran the dependents again, apart from those that it omits.

// What a compensating transaction omits from the history.
pub data Undo { bad: Int, omitted_dependents: List<Int> }

// The files keep the name from before a dependent could be run again.
pub Undo is Bytes { omitted_dependents as "dependents" }

// What transactions read and wrote when they were run again, by their numbers.
pub type Reruns = Map<Int, Footprint>

pub fn Action.as_undo(self) -> read Undo? {
  match self {
    :script(_) => none
    :undo(undo) | :redo(undo, _) => undo
  }
}

// What the transaction with this number read and wrote, if this action ran it again.
pub spec fn Action.rerun_of(self, id: Int) -> Footprint? {
  if self is :redo(_, reruns) { reruns.get(id) } else { none }
}
