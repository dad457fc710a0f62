// Decides which assets are still in use.
import ./folders
import ./links
import ./names { AssetName, Folder }
import ./state { LinkKey, ReferenceKey, State }

// A workstation holds the asset, or an unfinished handoff carries it.
pub spec fn is_referenced(state: State, asset: AssetName) -> Bool {
  any key: ReferenceKey { state.references.row(key)?.asset == asset }
}

// Each asset links to the next.
pub spec fn is_path(state: State, path: [AssetName]) -> Bool {
  path.size > 0 and every i in 1..path.size { state.links.row((path[i - 1], path[i])) is not none }
}

// A List has a largest size, but one in `spec data` doesn't, so a proof can always extend a route.
pub spec data Route { assets: List<AssetName> }

// An asset also leads to itself, by no links.
pub spec fn leads_to(state: State, source: AssetName, target: AssetName) -> Bool {
  any route: Route {
    is_path(state, route.assets) and route.assets[0] == source and route.assets.last() == target
  }
}

pub spec fn is_chain(state: State, chain: [AssetName]) -> Bool {
  is_path(state, chain) and is_referenced(state, chain[0])
}

pub spec fn is_in_use(state: State, asset: AssetName) -> Bool {
  any root: AssetName { is_referenced(state, root) and leads_to(state, root, asset) }
}

// No workstation or handoff refers to any of these assets, and only they link to each other.
pub spec fn is_abandoned(state: State, group: Set<AssetName>) -> Bool {
  (every key: ReferenceKey {
    if state.references.row(key) is some(reference) { not group.has(reference.asset) }
  })
    and every key: LinkKey {
      if state.links.row(key) is not none and group.has(key.1) { group.has(key.0) }
    }
}

// Returns the folder's assets that can be deleted, in the order of their names.
pub fn unused(state: State, folder: Folder) -> List<AssetName> {
  // **Nothing in use is listed, and everything else in the folder is.**
  claim every asset: AssetName {
    result.has(asset)
      == (state.assets.has(asset)
        and folders.contains(folder, asset)
        and not is_in_use(state, asset))
  }

  live = live_assets(state)
  folders.names_in(state.assets, folder).filter(asset => not live.has(asset))
}

pub fn live_assets(state: State) -> Set<AssetName> {
  claim every asset: AssetName { result.has(asset) == is_in_use(state, asset) }

  reached_from(state, referenced(state), folders.everything)
}

// Returns the roots, and all that they lead to without leaving the folder. A Set keeps its keys in
// the order that they were added, so it's also the search's queue.
pub fn reached_from(state: State, roots: [AssetName], folder: Folder) -> Set<AssetName> {
  claim every asset: AssetName {
    if result.has(asset) {
      any root in roots { leads_to(state, root, asset) }
    }
  }

  claim every root in roots { result.has(root) }
  claim is_closed(state, result, folder)

  prove every root in roots { leads_to(state, root, root) } by { leads_to_itself(state, root) }
  var reached = Set.of(roots), visited = 0
  while visited < reached.size {
    invariant every root in roots { reached.has(root) }
    invariant every i in 0..visited {
      every target: AssetName {
        if state.links.row((reached.key_at(i), target)) is not none
            and folders.contains(folder, target) {
          reached.has(target)
        }
      }
    }

    invariant every asset: AssetName {
      if reached.has(asset) {
        any root in roots { leads_to(state, root, asset) }
      }
    }

    proof links_lead_on(state, reached.key_at(visited))
    reached.extend(links.targets_in(state, reached.key_at(visited), folder))
    visited += 1
  }

  reached
}

// There can be many times more references than assets, so this doesn't copy them all.
fn referenced(state: State) -> List<AssetName> {
  claim every key: ReferenceKey {
    if state.references.row(key) is some(reference) { result.has(reference.asset) }
  }

  claim every asset in result { is_referenced(state, asset) }

  var found = Set<AssetName>()
  for row in state.references.all() {
    invariant every key: ReferenceKey {
      if state.references.row(key) is some(reference) {
        _rest.rows_left().has(key) or found.has(reference.asset)
      }
    }

    found.put(row.value().asset)
  }

  found.into_list()
}

// ## Lemmas

pub proof fn leads_to_itself(state: State, asset: AssetName) {
  claim leads_to(state, asset, asset)

  path_leads(state, [asset])
}

// Whatever leads to the source leads to its targets too.
pub proof fn links_lead_on(state: State, source: AssetName) {
  claim every target: AssetName {
    if state.links.has((source, target)) {
      every root: AssetName {
        if leads_to(state, root, source) { leads_to(state, root, target) }
      }
    }
  } by {
    prove every route: Route {
      if is_path(state, route.assets) and route.assets.last() == source {
        leads_to(state, route.assets[0], target)
      }
    } by {
      path_leads(state, route.assets + [target])
    }
  }
}

// A link's source leads wherever its target does.
pub proof fn links_lead_back(state: State, end: AssetName) {
  claim every key: LinkKey {
    if state.links.has(key) and leads_to(state, key.1, end) { leads_to(state, key.0, end) }
  } by {
    prove every route: Route {
      if is_path(state, route.assets) and route.assets[0] == key.1 and route.assets.last() == end {
        leads_to(state, key.0, end)
      }
    } by {
      path_leads(state, [key.0] + route.assets)
    }
  }
}

proof fn path_leads(state: State, path: [AssetName]) {
  require is_path(state, path)
  claim leads_to(state, path[0], path[path.size - 1])
}

pub proof fn chains_are_in_use(state: State) {
  claim every chain: List<AssetName> {
    if is_chain(state, chain) {
      every asset in chain { is_in_use(state, asset) }
    }
  } by {
    prove every i in 0..chain.size { is_in_use(state, chain[i]) } by {
      path_leads(state, chain[..i + 1])
    }
  }
}

pub proof fn abandoned_is_unused(state: State, group: Set<AssetName>) {
  require is_abandoned(state, group)
  claim every asset: AssetName { not (group.has(asset) and is_in_use(state, asset)) }
}

// The set has whatever its own assets link to in the folder.
pub spec fn is_closed(state: State, group: Set<AssetName>, folder: Folder) -> Bool {
  every key: LinkKey {
    if state.links.has(key) and group.has(key.0) and folders.contains(folder, key.1) {
      group.has(key.1)
    }
  }
}
