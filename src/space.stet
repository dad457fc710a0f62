// Adds up the sizes of assets.
import server/store
import ./folders
import ./names { AssetName, FileSize, Folder }
import ./reach { is_in_use }
import ./state { Asset, State }

// `unsized` is a number of assets, and the rest are bytes.
pub data Usage { folder: Folder, used: i128, unused: i128, condemned: i128, unsized: Int }

// Returns the usage of the folder, and then of each one directly inside it that has an asset.
pub fn survey(state: State, folder: Folder) -> List<Usage> {
  claim result.first()?.folder == folder
  claim every usage in result { is_exact(state, usage) }

  live = reach.live_assets(state)
  [measure(state, live, folder)] + children(state, folder).map(child => measure(state, live, child))
}

fn children(state: State, folder: Folder) -> List<Folder> {
  inside = folders.names_in(state.assets, folder) + folders.names_in(state.condemned, folder)
  Set.of(inside.filter_map(name => folders.child_with(folder, name))).into_list().sorted()
}

fn measure(state: State, live: Set<AssetName>, folder: Folder) -> Usage {
  proved require every name: AssetName { live.has(name) == is_in_use(state, name) }
  claim result.folder == folder and is_exact(state, result)

  present = folders.names_in(state.assets, folder)
  condemned = folders.names_in(state.condemned, folder)
  prove present.filter(name => live.has(name)) == present.filter(name => is_in_use(state, name))
  prove present.filter(name => not live.has(name))
    == present.filter(name => not is_in_use(state, name))
  Usage {
    folder,
    used: total_bytes(state.assets, present.filter(name => live.has(name))),
    unused: total_bytes(state.assets, present.filter(name => not live.has(name))),
    condemned: total_bytes(state.condemned, condemned),
    unsized: count_unsized(state.assets, present) + count_unsized(state.condemned, condemned),
  }
}

pub fn total_bytes(table: store.Table<AssetName, Asset>, names: [AssetName]) -> i128 {
  claim result == sum_of_sizes(table, names)

  names.sum(name => i128(size_of(table, name) else 0))
}

fn count_unsized(table: store.Table<AssetName, Asset>, names: [AssetName]) -> Int {
  claim result == number_unsized(table, names)

  names.count(name => size_of(table, name) is none)
}

pub fn size_of(table: store.Table<AssetName, Asset>, name: AssetName) -> FileSize? {
  table.get(name)?.bytes
}

// ## What the totals mean

// **Each of the folder's assets counts once,** however many references or links reach it.
pub spec fn is_exact(state: State, usage: Usage) -> Bool {
  any present: List<AssetName> {
    any condemned: List<AssetName> {
      folders.are_names_in(state.assets, usage.folder, present)
        and folders.are_names_in(state.condemned, usage.folder, condemned)
        and usage.used == sum_of_sizes(state.assets, present.filter(name => is_in_use(state, name)))
        and usage.unused
          == sum_of_sizes(state.assets, present.filter(name => not is_in_use(state, name)))
        and usage.condemned == sum_of_sizes(state.condemned, condemned)
        and usage.unsized
          == number_unsized(state.assets, present) + number_unsized(state.condemned, condemned)
    }
  }
}

pub spec fn sum_of_sizes(table: store.Table<AssetName, Asset>, names: [AssetName]) -> Int {
  names.sum(name => table.row(name)?.bytes else 0)
}

pub spec fn number_unsized(table: store.Table<AssetName, Asset>, names: [AssetName]) -> Int {
  names.count(name => table.row(name)?.bytes is none)
}
