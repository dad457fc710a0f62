// WRAP goes by `Reference.taken_at`. This shows that it's the order in which holds were really
// taken, whether they were new or came by a handoff.
import ./names { Folder }
import ./references
import ./state { ReferenceKey, State }

spec fn is_hold(state: State, key: ReferenceKey) -> Bool {
  state.references.row(key)?.status == :held
}

// An old hold keeps its place, and a new one goes after all earlier ones. `State.rules` has every
// change prove this.
pub spec fn is_kept(before: State, after: State) -> Bool {
  before.last_id <= after.last_id and every key: ReferenceKey {
    if after.references.row(key) is some(hold) and hold.status is :held {
      if is_hold(before, key) {
        before.references.row(key) == hold
      } else {
        before.last_id < hold.taken_at(key.1) <= after.last_id
      }
    }
  }
}

// **However late a WRAP arrives, it only ends what was already held when its own hold was taken.**
// That's the first change in this history, and the WRAP arrives after the last. If its hold has
// ended by then, it's rejected.
pub proof fn late_wrap_ends_nothing_newer(
  history: [State],
  named: ReferenceKey,
  folder: Folder,
  newer: ReferenceKey,
) {
  require every i in 1..history.size { is_kept(history[i - 1], history[i]) }
  require history.size >= 2, not is_hold(history[0], named), not is_hold(history[1], newer)
  require every i in 1..history.size { is_hold(history[i], named) }
  claim not references.is_wrapped(history[history.size - 1], named.0, folder, named.1, newer)

  stay_on_either_side(history, named, newer, history.size - 1)
}

proof fn stay_on_either_side(history: [State], named: ReferenceKey, newer: ReferenceKey, at: Int) {
  require every i in 1..history.size { is_kept(history[i - 1], history[i]) }
  require 1 <= at < history.size, not is_hold(history[0], named), not is_hold(history[1], newer)
  require every i in 1..history.size { is_hold(history[i], named) }
  claim history[at].references.row(named) is some(hold)
    and hold.taken_at(named.1) <= history[1].last_id
  claim if history[at].references.row(newer) is some(hold) and hold.status is :held {
    history[1].last_id < hold.taken_at(newer.1)
  }

  claim history[1].last_id <= history[at].last_id

  if at > 1 { stay_on_either_side(history, named, newer, at - 1) }
}
