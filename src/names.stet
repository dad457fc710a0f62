// The names in the protocol. Each is checked once, where it's read from a request or from the disk.

// An asset is named by its path under the studio's storage, such as "sc12/take3/0001.exr".
pub type AssetName = Text where is_asset_name(it)

// A path can't lead out of the storage, since an operator's script will remove the file that it
// names. Nor can "a/b" be spelled "a//b", which would give one file two sets of references.
fn is_asset_name(text: Str) -> Bool {
  text.size <= 255
    and text.bytes.all(c => c is '!'..='~' and c != '\\')
    and text.split('/').all(part => part != "" and part != "." and part != "..")
}

// A folder is an asset's name and a slash, or else a slash alone.
pub type Folder = Text where is_folder(it)

fn is_folder(text: Str) -> Bool {
  text.strip_suffix("/") is some(path) and (path == "" or is_asset_name(path))
}

pub type WorkstationName = Text where is_workstation_name(it)

fn is_workstation_name(text: Str) -> Bool {
  1 <= text.size <= 64 and text.bytes.all(c => c is 'a'..='z' | '0'..='9' | '-' | '_' | '.')
}

// An id as it's stored. The server gives each reference and link one that it has never used before,
// so however late a release arrives, it can't be taken for the release of a newer reference.
pub type Id = Text where 1 <= it.size <= 64

// An id as a caller was shown it, and sends it back. After a restore it has a prefix that the
// stored one lacks, so it has to go through `ids.meaning` before anything is looked up.
pub type ShownId = distinct Text where 1 <= Str(it).size <= 64

// A number of bytes, of up to 15 digits. A million of them overflow an Int, so a total is an i128.
pub type FileSize = Int where 0 <= it <= 999_999_999_999_999

// The names are sorted byte by byte, and none comes twice.
pub spec fn is_ascending(names: [Text]) -> Bool {
  every later in 0..names.size {
    every earlier in 0..later { names[earlier] < names[later] }
  }
}
