// Works out what undoing a transaction would do, without changing anything.
import codec
import sha256
import ./records { Target }
import ./report
import ./selection { Selection }
import ./store { Retracted, Segment, Store }
import ./trace { Cause, Change, Trace }
import ./transaction { Transaction }

// A transaction, as a preview names it.
pub data Mention { id: Int, headline: Text }

pub data Preview {
  bad: Mention,
  dependents: List<(Mention, Cause)>,
  survivors: List<(Mention, List<Text>)>,  // Each comes with the tainted keys that it overwrote.
  changes: Map<Text, Change>,
}

// Why a transaction can't be undone.
pub type Obstacle =
  | is_an_undo(id: Int)
  | already_undone(id: Int, by: Int)
  | preview_changed(id: Int)

pub Obstacle is Shown {
  fn text(self) -> Text {
    match self {
      :is_an_undo(id) => "#{id} is an undo, which can't be undone; enter its work again instead"
      :already_undone(id, by) => "#{id} was already undone by #{by}"
      :preview_changed(id) => {
        "the preview has changed, or that isn't its code, so nothing was undone; see undo {id} again"
      }
    }
  }
}

fn mention(transaction: Transaction) -> Mention {
  Mention { id: transaction.id, headline: report.headline(transaction) }
}

// Asks the segment's index whether anything in it read or wrote a key that's tainted so far. If
// not, nothing in it can spread the taint or clean it, and its log needn't be read.
fn is_touched(opened: Store, segment: Segment, traced: Trace) -> Bool {
  opened.overview(segment).scanners.any((prefix, _) => traced.has_taint_under(prefix))
    or not opened
      .entries(segment, (first, last) => traced.has_taint_between(first, last))
      .is_empty()
}

pub fn Preview.of(opened: Store, bad_id: Int) -> Preview {
  bad = opened.transaction(bad_id)
  Retracted { undone_by, undos } = opened.retracted()
  if undos.has(bad_id) { fail Obstacle.is_an_undo(bad_id) }
  if undone_by.get(bad_id) is some(by) { fail Obstacle.already_undone(bad_id, by) }

  // Earlier undos are left out along with what they omitted. Each only wrote values that surviving
  // transactions had written, so whoever read one of those depends on its first writer.
  var omitted = Set.of(undone_by.keys() + undos.keys() + [bad_id])
  var traced = Trace.from(bad_id, bad.footprint)
  var dependents = List<(Mention, Cause)>(), survivors = List<(Mention, List<Text>)>()
  for segment in opened.segments() {
    if segment.span.last_id <= bad_id or not is_touched(opened, segment, traced) { continue }
    opened.with_transactions(
      segment,
      transactions => for later in transactions {
        if later.id <= bad_id or omitted.has(later.id) { continue }
        match traced.follow(later.id, later.footprint) {
          :depends(cause) => {
            omitted.add(later.id)
            dependents.push((mention(later), cause))
          }
          :survives(keys) => if not keys.is_empty() { survivors.push((mention(later), keys)) }
        }
      },
    )
  }

  tainted = Selection.of(traced.tainted_keys().map(key => Target { name: key }))
  replayed = opened.records_without(tainted, omitted)
  Preview { bad: mention(bad), dependents, survivors, changes: traced.changes(replayed) }
}

pub fn Preview.text(self) -> Text {
  var text = "To undo: {@bad.headline}"

  text.add("\nDependent transactions, which would have to be entered again: {@dependents.size}\n")
  for (dependent, cause) in @dependents {
    text.add("  {dependent.headline}    read {cause.key} from #{cause.writer}\n")
  }

  text.add("\nLater transactions that overwrote a tainted record, and stay: {@survivors.size}\n")
  for (survivor, keys) in @survivors {
    text.add("  {survivor.headline}    overwrote {keys.join(", ")}\n")
  }

  text.add("\nRecords that would change: {@changes.size}\n")
  for key, change in @changes { text.add("  {key}: {change.from} -> {change.to}\n") }
  text
}

// Returns the code that confirms this preview. It's a hash of all that the preview shows, so a new
// transaction changes the code exactly when it changes the preview.
pub fn Preview.code(self) -> Text {
  // With 64 bits, a changed preview won't keep its code by chance.
  claim result.size == 16

  codec.hex(sha256.sha256(@text())[..8])
}
