// Adds up the sizes of assets.
import server/store
import ./folders
import ./names { AssetName, FileSize, Folder }
import ./reach
import ./state { Asset, State }

// `unsized` is a number of assets, and the rest are bytes.
pub data Usage { folder: Folder, used: i128, unused: i128, condemned: i128, unsized: Int }

// Returns the usage of the folder, and then of each one directly inside it that has an asset.
pub fn survey(state: State, folder: Folder) -> List<Usage> {
  live = reach.live_assets(state)
  [measure(state, live, folder)] + children(state, folder).map(child => measure(state, live, child))
}

fn children(state: State, folder: Folder) -> List<Folder> {
  inside = folders.names_in(state.assets, folder) + folders.names_in(state.condemned, folder)
  Set.of(inside.filter_map(name => folders.child_with(folder, name))).into_list().sorted()
}

fn measure(state: State, live: Set<AssetName>, folder: Folder) -> Usage {
  present = folders.names_in(state.assets, folder)
  condemned = folders.names_in(state.condemned, folder)
  Usage {
    folder,
    used: total_bytes(state.assets, present.filter(name => live.has(name))),
    unused: total_bytes(state.assets, present.filter(name => not live.has(name))),
    condemned: total_bytes(state.condemned, condemned),
    unsized: count_unsized(state.assets, present) + count_unsized(state.condemned, condemned),
  }
}

pub fn total_bytes(table: store.Table<AssetName, Asset>, names: [AssetName]) -> i128 {
  names.sum(name => i128(size_of(table, name) else 0))
}

fn count_unsized(table: store.Table<AssetName, Asset>, names: [AssetName]) -> Int {
  names.count(name => size_of(table, name) is none)
}

pub fn size_of(table: store.Table<AssetName, Asset>, name: AssetName) -> FileSize? {
  table.get(name)?.bytes
}
