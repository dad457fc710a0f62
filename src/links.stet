// Links between assets. A link describes what's in its source's file, so it belongs to no
// workstation, and any that holds the source may change it.
import ./assets
import ./names { AssetName, Id, WorkstationName }
import ./quotas { Quotas }
import ./references
import ./rejection { Rejection }
import ./state { Link, State }

// Declaring a link again gives it a new id, so an UNLINK that's still on its way no longer applies.
pub fn link(
  edit state: State,
  caller: WorkstationName,
  source: AssetName,
  target: AssetName,
  id: Id,
  quotas: Quotas,
) {
  claim if succeeds { state.links.row((source, target)) == Link { id } }

  references.check_holds(state, caller, source)
  assets.check_present(state, target)
  if state.links.size() >= quotas.links and not state.links.has((source, target)) {
    fail Rejection.quota
  }

  state.links.put((source, target), Link { id })
}

// `id` is none if the caller's means no stored id. A caller that doesn't hold the source is told so
// whatever id it gives.
pub fn unlink(
  edit state: State,
  caller: WorkstationName,
  source: AssetName,
  target: AssetName,
  id: Id?,
) {
  claim if succeeds { state.links.row((source, target)) is none }

  references.check_holds(state, caller, source)
  current = state.links.get((source, target)) else fail Rejection.stale
  if id != current.id { fail Rejection.stale }
  state.links.remove((source, target))
}
