// Links between assets. A link describes what's in its source's file, so it belongs to no
// workstation, and any that holds the source may change it.
import ./assets
import ./ids
import ./names { AssetName, Id, WorkstationName }
import ./quotas { Quotas }
import ./references
import ./rejection { Rejection }
import ./state { Link, State }

// Declaring a link again gives it a new id, so an UNLINK that's still on its way no longer applies.
pub fn link(
  edit state: State,
  caller: WorkstationName,
  source: AssetName,
  target: AssetName,
  id: Id,
  quotas: Quotas,
) {
  claim if succeeds { state.links.row((source, target)) == Link { id } }

  references.check_holds(state, caller, source)
  assets.check_present(state, target)
  if state.links.size() >= quotas.links and not state.links.has((source, target)) {
    fail Rejection.quota
  }

  state.links.put((source, target), Link { id })
}

pub fn unlink(
  edit state: State,
  caller: WorkstationName,
  source: AssetName,
  target: AssetName,
  shown_id: Id,
) {
  claim if succeeds { state.links.row((source, target)) is none }

  references.check_holds(state, caller, source)
  if state.links.get((source, target))?.id != ids.resolve(state, shown_id) { fail Rejection.stale }
  state.links.remove((source, target))
}
