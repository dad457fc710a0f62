// Works out which assets are in use only because of one workstation.
import ./folders
import ./links
import ./names { AssetName, is_ascending, WorkstationName }
import ./reach { is_in_use, leads_to }
import ./state { LinkKey, ReferenceKey, State }

// Whose references lead to an asset. A handoff is its recipient's, as it is at a retirement.
type Keeper = only(WorkstationName) | several

spec fn reaches(state: State, holder: WorkstationName, asset: AssetName) -> Bool {
  any key: ReferenceKey {
    key.0 == holder
      and state.references.row(key) is some(reference)
      and leads_to(state, reference.asset, asset)
  }
}

pub spec fn keeps_alone(state: State, name: WorkstationName, asset: AssetName) -> Bool {
  reaches(state, name, asset)
    and every other: WorkstationName { other == name or not reaches(state, other, asset) }
}

// These are the assets that the workstation alone keeps, each once and in order.
pub spec fn is_kept_list(state: State, name: WorkstationName, kept: [AssetName]) -> Bool {
  is_ascending(kept) and every asset: AssetName {
    kept.has(asset) == (state.assets.has(asset) and keeps_alone(state, name, asset))
  }
}

// Returns the assets that each workstation alone keeps, in the order of their names. One that keeps
// none has no entry.
pub fn kept_alone(state: State) -> Map<WorkstationName, List<AssetName>> {
  claim every name: WorkstationName { is_kept_list(state, name, result.get(name) else []) }

  keepers = find_keepers(state)
  catalog = folders.names_in(state.assets, folders.everything)
  var kept = Map<WorkstationName, List<AssetName>>()
  for done, asset in catalog {
    invariant every name: WorkstationName {
      (kept.get(name) else [])
        == catalog[..done].filter(earlier => keepers.get(earlier) == :only(name))
    }

    if keepers.get(asset) is some(:only(name)) { kept.get_or_insert(name, []).push(asset) }
  }

  kept
}

// An asset's keeper is set at most twice. So this follows each link at most twice, however many
// workstations there are.
fn find_keepers(state: State) -> Map<AssetName, Keeper> {
  claim every asset: AssetName {
    every name: WorkstationName {
      (result.get(asset) == :only(name)) == keeps_alone(state, name, asset)
    }
  }

  var keepers = Map<AssetName, Keeper>()
  for row in state.references.all() {
    // Each keeper so far really reaches its asset, and has been passed along every link.
    invariant are_justified(state, keepers) and follow_links(state, keepers)
    invariant every key: ReferenceKey {
      if state.references.row(key) is some(reference) {
        _rest.rows_left().has(key) or includes(keepers.get(reference.asset), key.0)
      }
    }

    proof reach.leads_to_itself(state, row.value().asset)
    spread(state, edit keepers, row.key().0, row.value().asset)
  }

  prove every name: WorkstationName {
    every asset: AssetName {
      if reaches(state, name, asset) { includes(keepers.get(asset), name) }
    }
  } by {
    prove every route: reach.Route {
      if reach.is_path(state, route.assets) and includes(keepers.get(route.assets[0]), name) {
        every step in route.assets { includes(keepers.get(step), name) }
      }
    } by {
      follow_path(state, keepers, name, route.assets, route.assets.size)
    }
  }

  keepers
}

// Counts the holder among the keepers of the root, and of all that it leads to.
fn spread(
  state: State,
  edit keepers: Map<AssetName, Keeper>,
  holder: WorkstationName,
  root: AssetName,
) {
  proved require are_justified(state, keepers),
    follow_links(state, keepers),
    reaches(state, holder, root)
  claim are_justified(state, keepers) and follow_links(state, keepers)
  claim includes(keepers.get(root), holder) and have_grown(old keepers, keepers)

  var pending: List<AssetName> = [root]
  while pending.pop() is some(asset) {
    invariant are_justified(state, keepers) and have_grown(old keepers, keepers)
    invariant every next in pending { reaches(state, holder, next) }
    invariant includes(keepers.get(root), holder) or pending.has(root)

    // A link's target has its source's keepers, or will have once the holder is added to its own.
    invariant every key: LinkKey {
      every name: WorkstationName {
        if state.links.has(key) and includes(keepers.get(key.0), name) {
          includes(keepers.get(key.1), name)
            or (pending.has(key.1) and includes(with_holder(keepers.get(key.1), holder), name))
        }
      }
    }

    keeper = with_holder(keepers.get(asset), holder)
    if keepers.get(asset) == keeper { continue }
    keepers[asset] = keeper
    proof reach.links_lead_on(state, asset)
    pending.append(links.targets_of(state, asset))
  }
}

fn with_holder(keeper: read Keeper?, holder: WorkstationName) -> Keeper {
  if keeper is none or keeper == :only(holder) { :only(holder) } else { :several }
}

// ## What the search keeps true

spec fn includes(keeper: Keeper?, name: WorkstationName) -> Bool {
  keeper == :several or keeper == :only(name)
}

spec fn are_justified(state: State, keepers: Map<AssetName, Keeper>) -> Bool {
  every asset: AssetName {
    match keepers.get(asset) {
      none => true
      some(:only(name)) => reaches(state, name, asset)
      some(:several) => every name: WorkstationName { not keeps_alone(state, name, asset) }
    }
  }
}

spec fn follow_links(state: State, keepers: Map<AssetName, Keeper>) -> Bool {
  every key: LinkKey {
    every name: WorkstationName {
      if state.links.has(key) and includes(keepers.get(key.0), name) {
        includes(keepers.get(key.1), name)
      }
    }
  }
}

spec fn have_grown(before: Map<AssetName, Keeper>, after: Map<AssetName, Keeper>) -> Bool {
  every asset: AssetName {
    every name: WorkstationName {
      if includes(before.get(asset), name) { includes(after.get(asset), name) }
    }
  }
}

// ## Lemmas

proof fn follow_path(
  state: State,
  keepers: Map<AssetName, Keeper>,
  name: WorkstationName,
  path: [AssetName],
  count: Int,
) {
  require follow_links(state, keepers), reach.is_path(state, path), 0 <= count <= path.size
  require includes(keepers.get(path[0]), name)
  claim every i in 0..count { includes(keepers.get(path[i]), name) }

  if count > 0 { follow_path(state, keepers, name, path, count - 1) }
}

pub proof fn retirement_frees_what_was_kept(before: State, after: State, name: WorkstationName) {
  require identical(after.links, before.links)
  require every key: ReferenceKey {
    after.references.row(key) == if key.0 == name { none } else { before.references.row(key) }
  }

  claim every asset: AssetName {
    keeps_alone(before, name, asset) == (is_in_use(before, asset) and not is_in_use(after, asset))
  } by {
    in_use_is_reached(after, asset)
  }
}

proof fn in_use_is_reached(state: State, asset: AssetName) {
  claim is_in_use(state, asset) == any holder: WorkstationName { reaches(state, holder, asset) }

  prove every key: ReferenceKey {
    if state.references.row(key) is some(reference) and leads_to(state, reference.asset, asset) {
      reaches(state, key.0, asset)
    }
  }
}
