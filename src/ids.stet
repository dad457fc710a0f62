// The rule on late releases rests on no id being given twice, even after its reference has ended.
import ./names { Id, ShownId, WorkstationName }
import ./rejection { Rejection }
import ./state { LinkKey, State }
import ./workstations

// The store promises that each id sorts after the last. If one came round again, a late release
// could cancel a newer reference, so that promise is checked here.
pub fn use_up(edit state: State, id: Id) {
  if id <= state.last_id { panic("the store's ids have gone backward") }
  state.last_id = id
}

// A backup brings back references and links whose releases may still be on their way, so a restore
// gives them all new ids. There can be millions, so it leaves their rows alone. A count of restores
// would repeat if one backup were restored twice, but the store's ids are partly random.
pub fn renew_all(edit state: State, new_id: Id) {
  use_up(edit state, new_id)
  state.id_prefix = new_id
}

// Returns a stored id as callers see it.
pub fn show(state: State, id: Id) -> Text { state.id_prefix + id }

// Returns the stored id that a caller means. One from before the last restore means none.
pub fn meaning(state: State, shown: ShownId) -> Id? {
  claim every id: Id { (result == id) == (Str(shown) == state.id_prefix + id) }

  Id.of(try Str(shown).strip_prefix(state.id_prefix))
}

pub fn resolve(state: State, shown: ShownId) -> Id {
  meaning(state, shown) else fail Rejection.stale
}

// Returns whether each id that a change gave sorts after all earlier ones, and has been used up.
pub fn are_fresh(before: State, after: State) -> Bool {
  before.last_id <= after.last_id
    and after.references.all_changes(before.references, (key, earlier, _) => {
      earlier is not none or before.last_id < key.1 <= after.last_id
    })
    and after.links.all_new_values(
      before.links,
      link => link.id,
      id => before.last_id < id <= after.last_id,
    )
}

// The change gave this id to a reference or a link.
spec fn gives(before: State, after: State, id: Id) -> Bool {
  (any holder: WorkstationName {
    before.references.row((holder, id)) is none and after.references.row((holder, id)) is not none
  })
    or any key: LinkKey {
      before.links.row(key)?.id != id and after.links.row(key)?.id == id
    }
}

// `State.rules` has every change prove this.
pub spec fn only_rise(before: State, after: State) -> Bool {
  before.last_id <= after.last_id and every id: Id {
    if gives(before, after, id) { before.last_id < id <= after.last_id }
  }
}

// **No two changes give the same id,** however many others come between them.
pub proof fn none_is_given_twice(history: [State], first: Int, second: Int, id: Id) {
  require every i in 1..history.size { only_rise(history[i - 1], history[i]) }
  require 1 <= first < second < history.size, gives(history[first - 1], history[first], id)
  claim not gives(history[second - 1], history[second], id)

  last_id_never_falls(history, first, second - 1)
}

proof fn last_id_never_falls(history: [State], from: Int, to: Int) {
  require every i in 1..history.size { only_rise(history[i - 1], history[i]) }
  require 0 <= from <= to < history.size
  claim history[from].last_id <= history[to].last_id

  if from < to { last_id_never_falls(history, from, to - 1) }
}

// Ids get a new prefix only as a recovery begins, and it sorts after every id that has been used.
// `State.rules` has every change prove this.
pub spec fn only_restores_renew(before: State, after: State) -> Bool {
  after.id_prefix == before.id_prefix
    or (before.last_id < after.id_prefix <= after.last_id
      and workstations.are_all_recovering(after))
}

// **An id that was shown under another prefix means nothing,** so a command that gives it is
// refused. The two states needn't share a history, as when one backup is restored twice. This rests
// on the store's ids all being the same length.
pub proof fn earlier_id_means_nothing(earlier: State, later: State, id: Id, shown: ShownId) {
  require Str(shown) == show(earlier, id), later.id_prefix != earlier.id_prefix
  require later.id_prefix.size == id.size
  require earlier.id_prefix == "" or earlier.id_prefix.size == id.size
  claim meaning(later, shown) is none
}
