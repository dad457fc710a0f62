// Taking references, passing them to colleagues and letting them go.
import ./assets
import ./folders
import ./names { AssetName, Folder, Id, WorkstationName }
import ./quotas { Quotas }
import ./rejection { Rejection }
import ./state { Reference, ReferenceKey, State }
import ./workstations

// Each call adds a separate reference, so two programs on one workstation can't cancel each
// other's with RELEASE.
pub fn hold(edit state: State, caller: WorkstationName, asset: AssetName, id: Id, quotas: Quotas) {
  claim if succeeds {
    state.references.row((caller, id)) == Reference { asset, status: :held }
  }

  assets.check_present(state, asset)
  check_room(state, caller, quotas)
  state.references.insert((caller, id), Reference { asset, status: :held })
}

pub fn release(edit state: State, caller: WorkstationName, id: Id) {
  claim if succeeds { state.references.row((caller, id)) is none }

  _ = find_hold(state, caller, id)
  state.references.remove((caller, id))
}

// Ends this hold and the caller's earlier ones in the folder, and returns how many that was. Later
// ones stay, since the request may have been sent before they were taken.
pub fn wrap(edit state: State, caller: WorkstationName, folder: Folder, id: Id) -> Size {
  claim succeeds == is_hold_in(old state, (caller, id), folder)
  claim if succeeds {
    every key: ReferenceKey {
      state.references.row(key)
        == if is_wrapped(old state, caller, folder, id, key) {
          none
        } else {
          (old state).references.row(key)
        }
    }
  }

  claim if succeeds {
    result == (old state).references.size() - state.references.size()
  }

  claim no_count_rises(old state, state)

  last = find_hold(state, caller, id)
  if not folders.contains(folder, last.asset) { fail Rejection.stale }

  finished_at = last.taken_at(id)
  own = candidates_to_wrap(state, caller, folder)
  var ended = 0
  for done, key in own {
    invariant ended == (old state).references.size() - state.references.size()
    invariant no_count_rises(old state, state)
    invariant every other: ReferenceKey {
      state.references.row(other)
        == if own[..done].has(other) and is_wrapped(old state, caller, folder, id, other) {
          none
        } else {
          (old state).references.row(other)
        }
    }

    reference = state.references.get(key) else panic("each key is listed once")
    if reference.status is :held
        and folders.contains(folder, reference.asset)
        and reference.taken_at(key.1) <= finished_at {
      state.references.remove(key)
      ended += 1
    }
  }

  ended
}

// Reads the caller's references or the folder's, whichever are fewer. An index of each
// workstation's assets would be simpler, but would keep another copy of every reference in memory.
fn candidates_to_wrap(state: State, caller: WorkstationName, folder: Folder) -> List<ReferenceKey> {
  claim every key in result { key.0 == caller }
  claim every key: ReferenceKey {
    if key.0 == caller and is_hold_in(state, key, folder) { result.has(key) }
  }

  prefix = folders.prefix_of(folder)
  in_folder = state.references.all_by(it => it.asset).with_prefix(prefix).count()
  if state.references.count_under(caller) <= in_folder {
    return state.references.keys_in(:under(caller))
  }

  // The store is slow to edit a table out of order.
  with_asset_prefix(state, prefix).filter(key => key.0 == caller).sorted()
}

fn with_asset_prefix(state: State, prefix: Str) -> List<ReferenceKey> {
  claim every key: ReferenceKey {
    if state.references.row(key) is some(reference) and reference.asset.starts_with(prefix) {
      result.has(key)
    }
  }

  state.references.all_by(it => it.asset).with_prefix(prefix).keys()
}

pub spec fn is_hold_in(state: State, key: ReferenceKey, folder: Folder) -> Bool {
  reference = state.references.row(key) else return false
  reference.status is :held and folders.contains(folder, reference.asset)
}

// The reference under `key` is one of the holds that this WRAP lets go of.
pub spec fn is_wrapped(
  state: State,
  caller: WorkstationName,
  folder: Folder,
  id: Id,
  key: ReferenceKey,
) -> Bool {
  last = state.references.row((caller, id)) else return false
  reference = state.references.row(key) else return false
  key.0 == caller
    and is_hold_in(state, key, folder)
    and reference.taken_at(key.1) <= last.taken_at(id)
}

// These are the counts that have quotas.
spec fn no_count_rises(before: State, after: State) -> Bool {
  every name: WorkstationName {
    after.references.count_in(:under(name)) <= before.references.count_in(:under(name))
      and after.references.rows_with(it => it.sender, name).size()
        <= before.references.rows_with(it => it.sender, name).size()
  }
}

pub spec fn holds(state: State, holder: WorkstationName, asset: AssetName) -> Bool {
  any id: Id {
    state.references.row((holder, id)) is some(reference) and reference.is_hold_on(asset)
  }
}

pub fn check_holds(state: State, caller: WorkstationName, asset: AssetName) {
  claim if succeeds {
    assets.is_present(state, asset) and holds(state, caller, asset)
  }

  assets.check_present(state, asset)
  for row in state.references.all_with_key(it => it.asset, asset).under(caller) {
    prove row.key().0 == caller
    prove state.references.row((caller, row.key().1)) == row.value()
    if row.value().status is :held { return }
  }

  fail Rejection.not_held
}

fn check_room(state: State, holder: WorkstationName, quotas: Quotas) {
  if state.references.count_under(holder) >= quotas.references_each { fail Rejection.quota }
}

fn find(state: State, caller: WorkstationName, id: Id) -> Reference {
  state.references.get((caller, id)) else fail Rejection.stale
}

fn find_hold(state: State, caller: WorkstationName, id: Id) -> Reference {
  reference = find(state, caller, id)
  if reference.status is not :held { fail Rejection.unconfirmed }
  reference
}

// ## Handoffs

// The sender keeps its own reference, and may release it as soon as this has succeeded.
pub fn pass(
  edit state: State,
  sender: WorkstationName,
  asset: AssetName,
  recipient: WorkstationName,
  id: Id,
  quotas: Quotas,
) {
  claim if succeeds {
    state.references.row((recipient, id)) == Reference { asset, status: :in_transit(sender) }
  }

  check_holds(state, sender, asset)
  workstations.check_not_retired(state, recipient)
  check_room(state, recipient, quotas)  // It's checked now, so a handoff can always be confirmed.
  if state.references.count_by(it => it.sender, sender) >= quotas.handoffs_each {
    fail Rejection.quota
  }

  state.references.insert((recipient, id), Reference { asset, status: :in_transit(sender) })
}

// The reference keeps the handoff's id, so it's harmless to confirm twice. A repeat mustn't make
// the hold look newer, or a WRAP that names it would end the holds that were taken in between.
pub fn confirm(edit state: State, caller: WorkstationName, id: Id, new_id: Id) {
  claim if succeeds { state.references.row((caller, id))?.status == :held }

  reference = find(state, caller, id)
  if reference.status is :held { return }
  state.references.put((caller, id), Reference { ..reference, status: :held, confirmed_at: new_id })
}

// This isn't a release, so that a late refusal can't undo a receipt that has been confirmed since.
pub fn decline(edit state: State, caller: WorkstationName, id: Id) {
  claim if succeeds { state.references.row((caller, id)) is none }

  if find(state, caller, id).status is :held { fail Rejection.stale }
  state.references.remove((caller, id))
}
