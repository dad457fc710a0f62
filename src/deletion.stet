// A list of unused assets can be out of date by the time that it's read. So an operator first
// condemns an asset, then removes its file, and only then has the server forget the name.
import ./assets
import ./chains
import ./names { AssetName }
import ./reach { is_abandoned, is_chain }
import ./rejection { Rejection }
import ./state { Asset, LinkKey, State }

// Condemns an unused asset and all that lead to it, and returns their names. Those are unused too,
// and one that was left could be picked up again with a part of it missing.
pub fn condemn(edit state: State, asset: AssetName) -> List<AssetName> {
  // **Nothing in use is condemned.**
  claim if succeeds {
    every chain: List<AssetName> {
      if is_chain(old state, chain) {
        every member in chain { not result.has(member) }
      }
    }
  }

  claim if succeeds { result.has(asset) and has_moved(old state, state, result) }
  claim if succeeds { chains.all_lead_to(old state, result, asset) }
  claim if succeeds and (old state).is_intact() { state.is_intact() }

  assets.check_present(state, asset)
  :abandoned(group) = chains.explain(state, asset) else fail Rejection.in_use
  prove every chain: List<AssetName> {
    if is_chain(state, chain) {
      every member in chain { not group.has(member) }
    }
  } by {
    chain_stays_outside(state, group, chain, chain.size)
  }

  members = group.keys()
  move_to_condemned(edit state, members)
  members
}

fn move_to_condemned(edit state: State, members: [AssetName]) {
  claim has_moved(old state, state, members)

  for done, member in members {
    invariant has_moved(old state, state, members[..done])

    _ = state.links.remove_range(:under(member))
    state.assets.remove(member)
    state.condemned.put(member, Asset {})
  }
}

// Just these assets have been condemned, and just the links from them have gone.
pub spec fn has_moved(before: State, after: State, members: [AssetName]) -> Bool {
  (every name: AssetName {
    if members.has(name) {
      after.assets.row(name) is none and after.condemned.row(name) is not none
    } else {
      after.assets.row(name) == before.assets.row(name)
        and after.condemned.row(name) == before.condemned.row(name)
    }
  })
    and every key: LinkKey {
      if members.has(key.0) {
        after.links.row(key) is none
      } else {
        after.links.row(key) == before.links.row(key)
      }
    }
}

// Frees the name of an asset whose file has been removed.
pub fn forget(edit state: State, asset: AssetName) {
  if not state.condemned.has(asset) { fail Rejection.not_condemned }
  state.condemned.remove(asset)
}

proof fn chain_stays_outside(state: State, group: Set<AssetName>, chain: [AssetName], count: Int) {
  require is_abandoned(state, group), is_chain(state, chain), 0 <= count <= chain.size
  claim every i in 0..count { not group.has(chain[i]) }

  if count > 0 { chain_stays_outside(state, group, chain, count - 1) }
}
