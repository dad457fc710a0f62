// The catalog of assets.
import ./names { AssetName, FileSize, WorkstationName }
import ./quotas { Quotas }
import ./references
import ./rejection { Rejection }
import ./state { Asset, State }

pub fn register(edit state: State, asset: AssetName, quotas: Quotas) {
  if state.condemned.has(asset) { fail Rejection.condemned }
  if state.assets.has(asset) { fail Rejection.exists }
  if state.assets.size() >= quotas.assets { fail Rejection.quota }
  state.assets.insert(asset, Asset {})
}

pub fn record_size(edit state: State, caller: WorkstationName, asset: AssetName, bytes: FileSize) {
  references.check_holds(state, caller, asset)
  state.assets.put(asset, Asset { bytes })
}

pub spec fn is_present(state: State, asset: AssetName) -> Bool {
  state.assets.has(asset) and not state.condemned.has(asset)
}

pub fn check_present(state: State, asset: AssetName) {
  if state.condemned.has(asset) { fail Rejection.condemned }
  if not state.assets.has(asset) { fail Rejection.missing }
}
