// Taking references and letting them go.
import ./assets
import ./names { AssetName, Id, WorkstationName }
import ./rejection { Rejection }
import ./state { Reference, State }

const max_references_each = 250_000

// Each call adds a separate reference, so two programs on one workstation can't cancel each
// other's.
pub fn hold(edit state: State, caller: WorkstationName, asset: AssetName, id: Id) {
  claim if succeeds { state.references.row((caller, id)) == Reference { asset } }

  assets.check_present(state, asset)
  if state.references.count_under(caller) >= max_references_each { fail Rejection.quota }
  state.references.insert((caller, id), Reference { asset })
}

pub fn release(edit state: State, caller: WorkstationName, id: Id) {
  claim if succeeds { state.references.row((caller, id)) is none }

  if not state.references.has((caller, id)) { fail Rejection.stale }
  state.references.remove((caller, id))
}
