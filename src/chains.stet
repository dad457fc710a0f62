// Explains why one asset is or isn't in use, by following links backward from it.
import ./links
import ./names { AssetName }
import ./reach { is_abandoned, is_chain, is_referenced }
import ./state { ReferenceKey, State }

pub type Verdict =
  | kept(root: ReferenceKey, chain: List<AssetName>)  // This is one of the shortest chains.
  | abandoned(group: Set<AssetName>)  // This is the asset, and then all that lead to it.

pub fn explain(state: State, asset: AssetName) -> Verdict {
  // **The chain is real,** and runs from that reference to this asset.
  claim if result is :kept(root, chain) {
    is_chain(state, chain)
      and state.references.row(root)?.asset == chain[0]
      and chain.last() == asset
  }

  claim if result is :abandoned(group) { group.has(asset) and is_abandoned(state, group) }
  claim if result is :abandoned(group) { all_lead_to(state, group.keys(), asset) }

  // `found` is the search's queue. Each of its assets but the first links to an earlier one, its
  // parent, whose position is in `parents`.
  var found = Set<AssetName>(), parents: List<Int> = [0], visited = 0
  found.add(asset)
  while visited < found.size {
    invariant 0 <= visited <= found.size and found.size > 0 and found.key_at(0) == asset
    invariant is_tree(state, found, parents)
    invariant every i in 0..visited { not is_referenced(state, found.key_at(i)) }
    invariant every i in 0..visited {
      every source: AssetName {
        if state.links.row((source, found.key_at(i))) is not none { found.has(source) }
      }
    }

    if first_reference(state, found.key_at(visited)) is some(root) {
      return :kept(root, chain_from(state, found, parents, visited))
    }

    found.extend(links.sources_of(state, found.key_at(visited)))
    parents.grow_to(found.size, visited)
    visited += 1
  }

  :abandoned(found)
}

// The list starts with the asset, and each of the others links to an earlier one.
pub spec fn all_lead_to(state: State, members: [AssetName], asset: AssetName) -> Bool {
  members.first() == asset and every i in 1..members.size {
    any earlier in 0..i { state.links.has((members[i], members[earlier])) }
  }
}

spec fn is_tree(state: State, found: Set<AssetName>, parents: [Int]) -> Bool {
  parents.size == found.size and every i in 1..found.size {
    0 <= parents[i] < i and state.links.row((found.key_at(i), found.key_at(parents[i]))) is not none
  }
}

fn chain_from(state: State, found: Set<AssetName>, parents: [Int], start: Int) -> List<AssetName> {
  proved require is_tree(state, found, parents), 0 <= start < found.size
  claim result.first() == found.key_at(start) and result.last() == found.key_at(0)
  claim every i in 1..result.size { state.links.row((result[i - 1], result[i])) is not none }

  var chain: List<AssetName> = [found.key_at(start)], at = start
  while at > 0 {
    invariant chain.first() == found.key_at(start) and chain.last() == found.key_at(at)

    at = parents[at]
    chain.push(found.key_at(at))
  }

  chain
}

pub fn first_reference(state: State, asset: AssetName) -> ReferenceKey? {
  claim if result is some(key) {
    state.references.row(key)?.asset == asset
  } else {
    not is_referenced(state, asset)
  }

  for row in state.references.all_with_key(it => it.asset, asset) { return row.key() }

  none
}
