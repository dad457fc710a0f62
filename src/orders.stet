// An operator's orders. Each edits a draft of the State, which is discarded if it's rejected.
import ./assets
import ./chains
import ./deletion
import ./folders
import ./keepers
import ./names { AssetName, WorkstationName }
import ./protocol { is_listing, lists, Order }
import ./reach { is_chain }
import ./state { LinkKey, ReferenceKey, State }
import ./workstations

// Returns the reply.
pub fn run(edit state: State, order: Order) -> Text {
  // **Silence.** The only order that touches a reference is the one to retire its workstation.
  claim every key: ReferenceKey {
    state.references.row(key) == (old state).references.row(key) or order == :retire(key.0)
  }

  claim every name: WorkstationName {
    state.workstations.row(name) == (old state).workstations.row(name) or order == :retire(name)
  }

  claim if order is :retire(name) and succeeds {
    state.workstations.row(name)?.is_retired == true
      and state.workstations.row(name)?.is_recovering == false
      and every key: ReferenceKey { key.0 != name or not state.references.has(key) }
  }

  // **A retirement leaves unused just what KEEPS said that it would.**
  claim if order is :retire(name) and succeeds {
    every asset: AssetName {
      keepers.keeps_alone(old state, name, asset)
        == (reach.is_in_use(old state, asset) and not reach.is_in_use(state, asset))
    }
  }

  // **CONDEMN's reply names just what it condemned,** which is the asset and others that lead to
  // it.
  claim if order is :condemn(asset) and succeeds {
    any members: List<AssetName> {
      is_listing(result, members)
        and deletion.has_moved(old state, state, members)
        and chains.all_lead_to(old state, members, asset)
    }
  }

  // It never tells an operator to remove a file that's in use.
  claim if order is :condemn(_) and succeeds {
    every chain: List<AssetName> {
      if is_chain(old state, chain) {
        every asset in chain { not lists(result, asset) }
      }
    }
  }

  // **SWEEP condemns all that it may,** and its reply names just those.
  claim if order is :sweep(folder) and succeeds and (old state).is_intact() {
    any members: List<AssetName> {
      is_listing(result, members)
        and deletion.has_moved(old state, state, members)
        and every asset: AssetName {
          members.has(asset) == deletion.is_sweepable(old state, folder, asset)
        }
    }
  }

  // It never has a file removed that's outside the folder, that's in use, or that an asset which
  // could still be picked up depends on.
  claim if order is :sweep(folder) and succeeds and (old state).is_intact() {
    every asset: AssetName {
      if lists(result, asset) {
        folders.contains(folder, asset)
          and not reach.is_in_use(old state, asset)
          and every left: AssetName {
            not (state.assets.has(left) and reach.leads_to(old state, left, asset))
          }
      }
    }
  }

  // Only CONDEMN and SWEEP change the catalog, and a condemned asset stays as it is until it's
  // forgotten.
  claim if order is not :condemn(_) | :sweep(_) and succeeds {
    identical(state.assets, (old state).assets) and every asset: AssetName {
      state.condemned.row(asset)
        == if order == :forget(asset) { none } else { (old state).condemned.row(asset) }
    }
  }

  // No order removes a link from an asset that stays in the catalog.
  claim every key: LinkKey {
    state.links.row(key) == (old state).links.row(key) or state.assets.row(key.0) is none
  }

  claim if succeeds and (old state).is_intact() { state.is_intact() }
  claim succeeds == is_valid(old state, order)

  match order {
    :retire(name) => {
      ended = workstations.retire(edit state, name)
      proof keepers.retirement_frees_what_was_kept(old state, state, name)
      "OK {ended}"
    }
    :condemn(asset) => protocol.name_listing(deletion.condemn(edit state, asset))
    :sweep(folder) => protocol.name_listing(deletion.sweep(edit state, folder))
    :forget(asset) => {
      deletion.forget(edit state, asset)
      "OK"
    }
  }
}

spec fn is_valid(state: State, order: Order) -> Bool {
  match order {
    :retire(name) => state.workstations.has(name)
    :condemn(asset) => assets.is_present(state, asset)
      and not workstations.is_any_recovering(state)
      and every chain: List<AssetName> { not (is_chain(state, chain) and chain.last() == asset) }
    :sweep(_) => not workstations.is_any_recovering(state)
    :forget(asset) => state.condemned.has(asset)
  }
}
