// Decides which assets are still in use.
import ./folders
import ./names { AssetName, Folder }
import ./state { LinkKey, ReferenceKey, State }

// A workstation holds the asset, or an unfinished handoff carries it.
pub spec fn is_referenced(state: State, asset: AssetName) -> Bool {
  any key: ReferenceKey { state.references.row(key)?.asset == asset }
}

// Each asset links to the next.
spec fn is_path(state: State, path: [AssetName]) -> Bool {
  path.size > 0 and every i in 1..path.size { state.links.row((path[i - 1], path[i])) is not none }
}

// An asset also leads to itself, by no links.
pub spec fn leads_to(state: State, source: AssetName, target: AssetName) -> Bool {
  any path: List<AssetName> {
    is_path(state, path) and path[0] == source and path.last() == target
  }
}

pub spec fn is_chain(state: State, chain: [AssetName]) -> Bool {
  is_path(state, chain) and is_referenced(state, chain[0])
}

pub spec fn is_in_use(state: State, asset: AssetName) -> Bool {
  any chain: List<AssetName> { is_chain(state, chain) and chain.last() == asset }
}

// No workstation or handoff refers to any of these assets, and only they link to each other.
pub spec fn is_abandoned(state: State, group: Set<AssetName>) -> Bool {
  (every key: ReferenceKey {
    if state.references.row(key) is some(reference) { not group.has(reference.asset) }
  })
    and every key: LinkKey {
      if state.links.row(key) is not none and group.has(key.1) { group.has(key.0) }
    }
}

// Returns the folder's assets that can be deleted, in the order of their names.
pub fn unused(state: State, folder: Folder) -> List<AssetName> {
  // **Nothing in use is listed,** however long the chain that leads to it.
  claim every chain: List<AssetName> {
    if is_chain(state, chain) {
      every asset in chain { not result.has(asset) }
    }
  }

  // **Everything else in the folder is,** including groups that refer only to each other.
  claim every group: Set<AssetName> {
    if is_abandoned(state, group) {
      every asset: AssetName {
        if group.has(asset) and state.assets.row(asset) is not none {
          result.has(asset) == folders.contains(folder, asset)
        }
      }
    }
  }

  claim every asset in result { state.assets.has(asset) and folders.contains(folder, asset) }

  live = live_assets(state)
  folders.names_in(state.assets, folder).filter(asset => not live.has(asset))
}

pub fn live_assets(state: State) -> Set<AssetName> {
  claim every asset: AssetName { result.has(asset) == is_in_use(state, asset) }

  reached_from(state, referenced(state))
}

// A Set keeps its keys in the order that they were added, so it's also the search's queue.
pub fn reached_from(state: State, roots: [AssetName]) -> Set<AssetName> {
  claim every asset: AssetName {
    result.has(asset) == any root in roots { leads_to(state, root, asset) }
  }

  var reached = Set.of(roots), visited = 0
  while visited < reached.size {
    reached.extend(targets_of(state, reached.key_at(visited)))
    visited += 1
  }

  reached
}

// There can be many times more references than assets, so this doesn't copy them all.
fn referenced(state: State) -> List<AssetName> {
  claim every key: ReferenceKey {
    if state.references.row(key) is some(reference) { result.has(reference.asset) }
  }

  claim every asset in result { is_referenced(state, asset) }

  var found = Set<AssetName>()
  for row in state.references.all() { found.put(row.value().asset) }

  found.into_list()
}

pub fn targets_of(state: State, source: AssetName) -> List<AssetName> {
  claim every target: AssetName {
    result.has(target) == (state.links.row((source, target)) is not none)
  }

  state.links.all().under(source).keys().map(key => key.1)
}
