// An operator's orders. Each edits a draft of the State, which is discarded if it's rejected.
import ./deletion
import ./protocol { Order }
import ./state { LinkKey, ReferenceKey, State }
import ./workstations

// Returns the reply.
pub fn run(edit state: State, order: Order) -> Text {
  // **Silence.** The only order that touches a reference is the one to retire its workstation.
  claim every key: ReferenceKey {
    state.references.row(key) == (old state).references.row(key) or order == :retire(key.0)
  }

  // No order removes a link from an asset that stays in the catalog.
  claim every key: LinkKey {
    state.links.row(key) == (old state).links.row(key) or state.assets.row(key.0) is none
  }

  claim if succeeds and (old state).is_intact() { state.is_intact() }

  match order {
    :retire(name) => "OK {workstations.retire(edit state, name)}"
    :condemn(asset) => protocol.listing(deletion.condemn(edit state, asset))
    :forget(asset) => {
      deletion.forget(edit state, asset)
      "OK"
    }
  }
}
