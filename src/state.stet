// The stored data, and the rules that every change to it has to follow.
import server/saved_state
import server/store
import ./names { AssetName }

// The server knows nothing about an asset's file but its name, which is the row's key.
pub data Asset {}

pub data State { assets: store.Table<AssetName, Asset> = store.Table() }

pub State is store.Tables

pub const database = saved_state.Database<State>.new()

pub State is saved_state.Stored {
  fn rules(_before: State, _after: State, edit _tx: saved_state.Tx) {}
}
