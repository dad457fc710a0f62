// Links between assets. A link describes what's in its source's file, so it belongs to no
// workstation, and any that holds the source may change it.
import ./assets
import ./folders
import ./names { AssetName, Folder, Id, WorkstationName }
import ./quotas { Quotas }
import ./references
import ./rejection { Rejection }
import ./state { Link, LinkKey, State }

// Declaring a link again gives it a new id, so an UNLINK that's still on its way no longer applies.
pub fn link(
  edit state: State,
  caller: WorkstationName,
  source: AssetName,
  target: AssetName,
  id: Id,
  quotas: Quotas,
) {
  claim if succeeds { state.links.row((source, target)) == Link { id } }

  references.check_holds(state, caller, source)
  assets.check_present(state, target)
  if state.links.size() >= quotas.links and not state.links.has((source, target)) {
    fail Rejection.quota
  }

  state.links.put((source, target), Link { id })
}

// `id` is none if the caller's means no stored id. A caller that doesn't hold the source is told so
// whatever id it gives.
pub fn unlink(
  edit state: State,
  caller: WorkstationName,
  source: AssetName,
  target: AssetName,
  id: Id?,
) {
  claim if succeeds { state.links.row((source, target)) is none }

  references.check_holds(state, caller, source)
  current = state.links.get((source, target)) else fail Rejection.stale
  if id != current.id { fail Rejection.stale }
  state.links.remove((source, target))
}

// ## Looking up an asset's links

pub fn targets_of(state: State, source: AssetName) -> List<AssetName> {
  claim every target: AssetName {
    result.has(target) == (state.links.row((source, target)) is not none)
  }

  state.links.all().under(source).keys().map(key => key.1)
}

// This doesn't visit the source's other links.
pub fn targets_in(state: State, source: AssetName, folder: Folder) -> List<AssetName> {
  claim every target in result { state.links.has((source, target)) }
  claim every target: AssetName {
    if state.links.has((source, target)) and folders.contains(folder, target) { result.has(target) }
  }

  // UNUSED asks this of every asset in use, and even an empty prefix would slow it by a tenth.
  if folder == folders.everything { return targets_of(state, source) }
  state.links.all().under(source).with_prefix((source, folder)).keys().map(key => key.1)
}

pub fn sources_of(state: State, target: AssetName) -> List<AssetName> {
  claim every source: AssetName {
    result.has(source) == (state.links.row((source, target)) is not none)
  }

  state.links.all_with_key(it => it.target, target).keys().map(key => key.0)
}

pub fn keys_from(state: State, sources: [AssetName]) -> List<LinkKey> {
  claim every key: LinkKey {
    result.has(key) == (sources.has(key.0) and state.links.has(key))
  }

  var links = List<LinkKey>()
  for done, source in sources {
    invariant every key: LinkKey {
      links.has(key) == (sources[..done].has(key.0) and state.links.has(key))
    }

    links.extend(state.links.keys_in(:under(source)))
  }

  links
}
