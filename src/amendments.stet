// What the undos and redos so far have made of a store's transactions.
import ./history { is_retracted, retracts }
import ./store { Store, count_in }
import ./transaction { Transaction, Undo }

pub data Amendments {
  undone_by: Map<Int, Int> = Map(),  // Each omitted transaction, and the undo that omitted it.
  undos: Set<Int> = Set(),
  rerun_by: Map<Int, List<Int>> = Map(),  // The redos that ran each one again, in order.
}

// Whether a replay leaves a transaction out. Being run again doesn't retract it.
pub spec fn Amendments.is_retracted(self, id: Int) -> Bool { @undos.has(id) or @undone_by.has(id) }

pub fn Amendments.retracted_ids(self) -> Set<Int> {
  claim every id: Int { result.has(id) == @is_retracted(id) }

  Set.of(@undone_by.keys() + @undos.keys())
}

pub fn Amendments.redos_of(self, id: Int) -> [Int] {
  if @rerun_by.get(id) is some(redo_ids) { redo_ids } else { [] }
}

// Returns the redos that ran anything again, in order.
pub fn Amendments.all_redos(self) -> List<Int> {
  var redo_ids = Set<Int>()
  for _, each in @rerun_by { redo_ids.extend(each) }
  redo_ids.keys().sorted()
}

fn Amendments.add(edit self, undos: Map<Int, Undo>) {
  claim every each: Int {
    @is_retracted(each)
      == ((old self).is_retracted(each) or any id, undo in undos {
        each == id or each == undo.bad or undo.omitted_dependents.has(each)
      })
  }

  for id, undo in undos {
    @undos.add(id)
    @undone_by[undo.bad] = id
    for dependent in undo.omitted_dependents { @undone_by[dependent] = id }
  }
}

fn add_redos(edit rerun_by: Map<Int, List<Int>>, redos: Map<Int, List<Int>>) {
  for redo_id, ids in redos {
    for id in ids { rerun_by.get_or_insert(id, []).push(redo_id) }
  }
}

pub fn Amendments.of(opened: Store) -> Amendments {
  claim every history: List<Transaction>, id: Int {
    if succeeds and opened.holds(history) { result.is_retracted(id) == is_retracted(history, id) }
  }

  segments = opened.segments()
  var amendments = Amendments {}
  for at, segment in segments {
    invariant every history: List<Transaction>, id: Int {
      if opened.holds(history) {
        amendments.is_retracted(id)
          == any i in 0..count_in(segments, at) { retracts(history[i], id) }
      }
    }

    overview = opened.overview(segment)
    amendments.add(overview.undos)
    add_redos(edit amendments.rerun_by, overview.redos)
  }

  amendments
}
