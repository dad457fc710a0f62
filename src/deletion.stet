// A list of unused assets can be out of date by the time that it's read. So an operator first
// condemns an asset, then removes its file, and only then has the server forget the name.
import ./assets
import ./chains
import ./folders
import ./links
import ./names { AssetName, Folder }
import ./reach { is_chain, is_in_use, is_referenced, leads_to }
import ./rejection { Rejection }
import ./state { LinkKey, State }
import ./workstations

// Condemns an unused asset and all that lead to it, and returns their names. Those are unused too,
// and one that was left could be picked up again with a part of it missing.
pub fn condemn(edit state: State, asset: AssetName) -> List<AssetName> {
  // **Nothing in use is condemned.**
  claim if succeeds {
    every chain: List<AssetName> {
      if is_chain(old state, chain) {
        every member in chain { not result.has(member) }
      }
    }
  }

  claim if succeeds { result.has(asset) and has_moved(old state, state, result) }
  claim if succeeds { chains.all_lead_to(old state, result, asset) }
  claim if succeeds and (old state).is_intact() { state.is_intact() }

  workstations.check_recovered(state)
  assets.check_present(state, asset)
  :abandoned(group) = chains.explain(state, asset) else fail Rejection.in_use
  proof reach.chains_are_in_use(state)
  proof reach.abandoned_is_unused(state, group)
  members = group.keys()
  move_to_condemned(edit state, members)
  members
}

// Condemns all of a folder's assets that nothing else needs, and returns their names in order.
pub fn sweep(edit state: State, folder: Folder) -> List<AssetName> {
  claim if succeeds { has_moved(old state, state, result) }
  claim if succeeds and (old state).is_intact() {
    every asset: AssetName { result.has(asset) == is_sweepable(old state, folder, asset) }
  }

  claim if succeeds and (old state).is_intact() {
    every asset in result {
      every left: AssetName {
        not (state.assets.has(left) and leads_to(old state, left, asset))
      }
    }
  }

  claim if succeeds and (old state).is_intact() { state.is_intact() }

  workstations.check_recovered(state)
  members = unneeded(state, folder)
  prove every key: LinkKey {
    if state.is_intact() and state.links.has(key) and members.has(key.1) { members.has(key.0) }
  } by {
    source_is_sweepable(state, folder, key.0, key.1)
  }

  move_to_condemned(edit state, members)
  members
}

pub spec fn is_sweepable(state: State, folder: Folder, asset: AssetName) -> Bool {
  state.assets.has(asset)
    and not is_in_use(state, asset)
    and folders.contains(folder, asset)
    and every source: AssetName {
      folders.contains(folder, source) or not leads_to(state, source, asset)
    }
}

// Other changes wait for a sweep. So this searches only inside the folder. A chain that leaves it
// can only come back by a way in.
fn unneeded(state: State, folder: Folder) -> List<AssetName> {
  claim if state.is_intact() {
    every asset: AssetName { result.has(asset) == is_sweepable(state, folder, asset) }
  }

  inside = folders.names_in(state.assets, folder)
  ways_in = inside.filter(asset => is_way_in(state, folder, asset))
  needed = reach.reached_from(state, ways_in, folder)
  prove every asset: AssetName {
    if needed.has(asset) { not is_sweepable(state, folder, asset) }
  } by {
    reach.links_lead_back(state, asset)
  }

  // Each way in is needed itself.
  prove every asset: AssetName {
    if state.is_intact() and folders.contains(folder, asset) and is_entered(state, folder, asset) {
      needed.has(asset)
    }
  }

  // Wherever a path from a reference or from outside enters the folder, it does so by a way in.
  prove every route: reach.Route {
    if state.is_intact() and is_needed_path(state, folder, route.assets) {
      every asset in route.assets { needed.has(asset) or not folders.contains(folder, asset) }
    }
  }

  inside.filter(asset => not needed.has(asset))
}

// A link from outside counts even if its source is unused, since that could still be picked up.
fn is_way_in(state: State, folder: Folder, asset: AssetName) -> Bool {
  claim result == is_entered(state, folder, asset)

  chains.first_reference(state, asset) is not none
    or links.sources_of(state, asset).any(source => not folders.contains(folder, source))
}

spec fn is_entered(state: State, folder: Folder, asset: AssetName) -> Bool {
  is_referenced(state, asset) or any source: AssetName {
    state.links.has((source, asset)) and not folders.contains(folder, source)
  }
}

fn move_to_condemned(edit state: State, members: [AssetName]) {
  claim has_moved(old state, state, members)

  // The store is slow to search a table that has many unsaved edits, or to edit one out of order.
  // So this goes by name, and finds all of the rows and links before it removes any.
  by_name = members.sorted()
  rows = by_name.map(member => state.assets.get(member) else panic("each is in the catalog"))
  outgoing = links.keys_from(state, by_name)
  for done, link in outgoing {
    invariant every key: LinkKey {
      state.links.row(key)
        == if outgoing[..done].has(key) { none } else { (old state).links.row(key) }
    }

    state.links.remove(link)
  }

  for done, member in by_name {
    invariant has_moved_assets(old state, state, by_name[..done])

    state.assets.remove(member)
    state.condemned.put(member, rows[done])
  }
}

// Just these assets have been condemned, with their sizes, and just the links from them have gone.
pub spec fn has_moved(before: State, after: State, members: [AssetName]) -> Bool {
  has_moved_assets(before, after, members) and every key: LinkKey {
    if members.has(key.0) {
      after.links.row(key) is none
    } else {
      after.links.row(key) == before.links.row(key)
    }
  }
}

spec fn has_moved_assets(before: State, after: State, members: [AssetName]) -> Bool {
  every name: AssetName {
    if members.has(name) {
      after.assets.row(name) is none
        and after.condemned.row(name) is not none
        and after.condemned.row(name) == before.assets.row(name)
    } else {
      after.assets.row(name) == before.assets.row(name)
        and after.condemned.row(name) == before.condemned.row(name)
    }
  }
}

// Frees the name of an asset whose file has been removed.
pub fn forget(edit state: State, asset: AssetName) {
  if not state.condemned.has(asset) { fail Rejection.not_condemned }
  state.condemned.remove(asset)
}

// ## Lemmas

proof fn source_is_sweepable(state: State, folder: Folder, source: AssetName, target: AssetName) {
  require state.assets.has(source),
    state.links.has((source, target)),
    is_sweepable(state, folder, target)
  claim is_sweepable(state, folder, source)

  reach.leads_to_itself(state, source)
  reach.links_lead_on(state, source)
}

spec fn is_needed_path(state: State, folder: Folder, path: [AssetName]) -> Bool {
  reach.is_path(state, path)
    and (is_referenced(state, path[0]) or not folders.contains(folder, path[0]))
}
