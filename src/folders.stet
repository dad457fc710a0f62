// A folder isn't stored. It stands for the names that begin with it, at any depth.
import server/store
import ./names { AssetName, Folder, is_ascending }
import ./state { Asset }

pub const everything: Folder = "/"

pub fn contains(folder: Folder, name: AssetName) -> Bool {
  folder == everything or name.starts_with(folder)
}

// Returns what the folder's names begin with. No name begins with a slash, so a search that took
// "/" itself for a prefix would find nothing.
pub fn prefix_of(folder: Folder) -> Str {
  if folder == everything { "" } else { folder }
}

// Returns the folder directly inside this one that contains the name, if there is one.
pub fn child_with(folder: Folder, name: AssetName) -> Folder? {
  require contains(folder, name)

  start = prefix_of(folder).size
  slash = start + try name[start..].find('/')
  name[..slash + 1]
}

// This doesn't visit the rest of the table.
pub fn names_in(table: store.Table<AssetName, Asset>, folder: Folder) -> List<AssetName> {
  claim are_names_in(table, folder, result)

  table.keys_in(:prefix(prefix_of(folder)))
}

// These are the table's names that the folder contains, each once and in order.
pub spec fn are_names_in(
  table: store.Table<AssetName, Asset>,
  folder: Folder,
  listed: [AssetName],
) -> Bool {
  is_ascending(listed) and every name: AssetName {
    listed.has(name) == (table.has(name) and contains(folder, name))
  }
}
