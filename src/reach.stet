// Decides which assets are still in use.
import ./folders
import ./names { AssetName, Folder }
import ./state { LinkKey, ReferenceKey, State }

// A workstation holds the asset, or an unfinished handoff carries it.
pub spec fn is_referenced(state: State, asset: AssetName) -> Bool {
  any key: ReferenceKey { state.references.row(key)?.asset == asset }
}

// The first asset is referenced, and each links to the next.
pub spec fn is_chain(state: State, chain: [AssetName]) -> Bool {
  chain.size > 0
    and is_referenced(state, chain[0])
    and every i in 1..chain.size { state.links.row((chain[i - 1], chain[i])) is not none }
}

pub spec fn is_in_use(state: State, asset: AssetName) -> Bool {
  any chain: List<AssetName> { is_chain(state, chain) and chain.last() == asset }
}

// No workstation or handoff refers to any of these assets, and only they link to each other.
pub spec fn is_abandoned(state: State, group: Set<AssetName>) -> Bool {
  (every key: ReferenceKey {
    if state.references.row(key) is some(reference) { not group.has(reference.asset) }
  })
    and every key: LinkKey {
      if state.links.row(key) is not none and group.has(key.1) { group.has(key.0) }
    }
}

// Returns the folder's assets that can be deleted, in the order of their names.
pub fn unused(state: State, folder: Folder) -> List<AssetName> {
  // **Nothing in use is listed,** however long the chain that leads to it.
  claim every chain: List<AssetName> {
    if is_chain(state, chain) {
      every asset in chain { not result.has(asset) }
    }
  }

  // **Everything else in the folder is,** including groups that refer only to each other.
  claim every group: Set<AssetName> {
    if is_abandoned(state, group) {
      every asset: AssetName {
        if group.has(asset) and state.assets.row(asset) is not none {
          result.has(asset) == folders.contains(folder, asset)
        }
      }
    }
  }

  claim every asset in result { state.assets.has(asset) and folders.contains(folder, asset) }

  live = live_assets(state)
  prove every chain: List<AssetName> {
    if is_chain(state, chain) {
      every asset in chain { live.has(asset) }
    }
  } by {
    chain_stays_inside(state, live, chain, chain.size)
  }

  folders.names_in(state.assets, folder).filter(asset => not live.has(asset))
}

// The set has each asset that's referred to, and whatever its own assets link to.
spec fn is_closed(state: State, live: Set<AssetName>) -> Bool {
  (every key: ReferenceKey {
    if state.references.row(key) is some(reference) { live.has(reference.asset) }
  })
    and every key: LinkKey {
      if state.links.row(key) is not none and live.has(key.0) { live.has(key.1) }
    }
}

spec fn avoids_abandoned(state: State, live: Set<AssetName>) -> Bool {
  every group: Set<AssetName> {
    if is_abandoned(state, group) {
      every asset: AssetName { not (live.has(asset) and group.has(asset)) }
    }
  }
}

// A Set keeps its keys in the order that they were added, so it's also the search's queue.
fn live_assets(state: State) -> Set<AssetName> {
  claim is_closed(state, result)
  claim avoids_abandoned(state, result)

  roots = referenced(state)
  var live = Set.of(roots), visited = 0
  while visited < live.size {
    invariant every root in roots { live.has(root) }
    invariant every i in 0..visited {
      every target: AssetName {
        if state.links.row((live.key_at(i), target)) is not none { live.has(target) }
      }
    }

    // No link leads into an abandoned group, so the search never enters one.
    invariant avoids_abandoned(state, live)

    live.extend(targets_of(state, live.key_at(visited)))
    visited += 1
  }

  live
}

fn referenced(state: State) -> List<AssetName> {
  claim every key: ReferenceKey {
    if state.references.row(key) is some(reference) { result.has(reference.asset) }
  }

  claim every asset in result { is_referenced(state, asset) }

  state.references.all().values().map(reference => reference.asset)
}

fn targets_of(state: State, source: AssetName) -> List<AssetName> {
  claim every target: AssetName {
    result.has(target) == (state.links.row((source, target)) is not none)
  }

  state.links.all().under(source).keys().map(key => key.1)
}

// ## Lemmas

proof fn chain_stays_inside(state: State, live: Set<AssetName>, chain: [AssetName], count: Int) {
  require is_closed(state, live), is_chain(state, chain), 0 <= count <= chain.size
  claim every i in 0..count { live.has(chain[i]) }

  if count > 0 { chain_stays_inside(state, live, chain, count - 1) }
}
