// The stored data, and the rules that every change to it has to follow.
import server/saved_state
import server/store
import ./names { AssetName, Id, WorkstationName }

// `last_heard` is when the server last accepted a change from it. That's only for operators to
// read, and nothing expires.
pub data Workstation { last_heard: Moment? = none }

// The server knows nothing about an asset's file but its name, which is the row's key.
pub data Asset {}

// A reference is stored under the workstation that it belongs to.
pub type ReferenceKey = (WorkstationName, Id)

pub data Reference { asset: AssetName }

pub data ReferenceIndexes { asset: store.Index<AssetName> }

pub ReferenceIndexes is store.Indexes<ReferenceKey, Reference> {
  fn add_keys(edit self, _key: ReferenceKey, reference: Reference) { @asset.add(reference.asset) }
}

pub data State {
  workstations: store.Table<WorkstationName, Workstation> = store.Table(),
  assets: store.Table<AssetName, Asset> = store.Table(),
  references: store.Table<ReferenceKey, Reference, store.InMemory, ReferenceIndexes> =
    store.Table(),
}

pub State is store.Tables

pub const database = saved_state.Database<State>.new()

pub State is saved_state.Stored {
  // This runs after every change, and nothing is saved if a rule is broken.
  fn rules(before: State, after: State, edit tx: saved_state.Tx) {
    references_have_assets = after.references.all_new_values(
      before.references,
      reference => reference.asset,
      asset => after.assets.has(asset),
    )
    tx.guard_rule("a new reference is to an asset in the catalog", references_have_assets)
  }
}
