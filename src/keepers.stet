// Works out which assets are in use only because of one workstation.
import ./names { AssetName, WorkstationName }
import ./reach
import ./state { State }

// Whose references lead to an asset. A handoff is its recipient's, as it is at a retirement.
type Keeper = only(WorkstationName) | several

// Returns the assets that each workstation alone keeps, in the order of their names. One that keeps
// none has no entry.
pub fn kept_alone(state: State) -> Map<WorkstationName, List<AssetName>> {
  keepers = find_keepers(state)
  var kept = Map<WorkstationName, List<AssetName>>()
  for asset in state.assets.all().keys() {
    if keepers.get(asset) is some(:only(name)) { kept.get_or_insert(name, []).push(asset) }
  }

  kept
}

// An asset's keeper is set at most twice. So this follows each link at most twice, however many
// workstations there are.
fn find_keepers(state: State) -> Map<AssetName, Keeper> {
  var keepers = Map<AssetName, Keeper>()
  for row in state.references.all() { spread(state, edit keepers, row.key().0, row.value().asset) }

  keepers
}

// Counts the holder among the keepers of the root, and of all that it leads to.
fn spread(
  state: State,
  edit keepers: Map<AssetName, Keeper>,
  holder: WorkstationName,
  root: AssetName,
) {
  var pending: List<AssetName> = [root]
  while pending.pop() is some(asset) {
    match keepers.get(asset) {
      none => keepers[asset] = :only(holder)
      some(:only(other)) if other != holder => keepers[asset] = :several
      else => continue
    }

    pending.append(reach.targets_of(state, asset))
  }
}
