// The commands that only read. Each replies with a listing.
import ./assets
import ./chains
import ./folders
import ./ids
import ./keepers
import ./names { AssetName, Folder, WorkstationName }
import ./protocol { is_listing, lists, Query }
import ./reach { is_abandoned, is_chain }
import ./space { Usage }
import ./state { Link, LinkKey, Reference, ReferenceKey, State }
import ./workstations { is_any_recovering, Workstation }

pub fn run(state: State, query: Query) -> Text {
  // **While a workstation is recovering, no listing offers an asset for deletion.** A query that's
  // added later is covered too, unless it's named here.
  claim if is_any_recovering(state) and succeeds {
    query is :workstations | :references(_) | :links(_)
      or (query is :why(asset) and any lines: List<Text> {
        result == protocol.listing(lines) and shows_use(state, lines, asset)
      })
  }

  // **No line of UNUSED names an asset that's in use,** and every abandoned one in the folder has a
  // line.
  claim if query is :unused(folder) and not is_any_recovering(state) {
    succeeds and is_listing(result, reach.unused(state, folder))
  }

  claim if query is :unused(_) and succeeds {
    every chain: List<AssetName> {
      if is_chain(state, chain) {
        every asset in chain { not lists(result, asset) }
      }
    }
  } by {
    reach.chains_are_in_use(state)
  }

  claim if query is :unused(folder) and succeeds {
    every group: Set<AssetName> {
      if is_abandoned(state, group) {
        every asset: AssetName {
          if group.has(asset) and state.assets.has(asset) {
            lists(result, asset) == folders.contains(folder, asset)
          }
        }
      }
    }
  }

  // An operator removes the files that CONDEMNED lists, so it has just the folder's condemned ones.
  claim if query is :condemned(folder) and not is_any_recovering(state) {
    succeeds and any names: List<AssetName> {
      is_listing(result, names) and every asset: AssetName {
        names.has(asset) == (state.condemned.has(asset) and folders.contains(folder, asset))
      }
    }
  }

  // **KEEPS names just what the workstation alone keeps.**
  claim if query is :keeps(name) and not is_any_recovering(state) {
    succeeds == state.workstations.has(name)
  }

  claim if query is :keeps(name) and succeeds {
    any lines: List<Text> {
      result == protocol.listing(lines) and shows_kept(state, lines, name)
    }
  }

  // **Each total is exact,** in KEEPS's summary and in SPACE.
  claim if query is :keeps_summary and not is_any_recovering(state) {
    succeeds and any lines: List<Text> {
      result == protocol.listing(lines) and every line in lines { shows_keeper(state, line) }
    }
  }

  claim if query is :space(_) and not is_any_recovering(state) {
    succeeds and any lines: List<Text> {
      result == protocol.listing(lines) and every line in lines { shows_usage(state, line) }
    }
  }

  // **WHY shows a chain that's really there,** or else a group that's really abandoned.
  claim if query is :why(asset) { succeeds == has_answer(state, asset) }
  claim if query is :why(asset) and succeeds {
    any lines: List<Text> {
      result == protocol.listing(lines) and explains(state, lines, asset)
    }
  }

  match query {
    :workstations => protocol.listing(list_workstations(state))
    :references(name) => protocol.listing(list_references(state, name))
    :links(source) => protocol.listing(list_links(state, source))
    :unused(folder) => {
      workstations.check_recovered(state)
      protocol.name_listing(reach.unused(state, folder))
    }
    :condemned(folder) => {
      workstations.check_recovered(state)
      protocol.name_listing(folders.names_in(state.condemned, folder))
    }
    :space(folder) => {
      workstations.check_recovered(state)
      protocol.listing(list_space(state, folder))
    }
    :keeps(name) => {
      workstations.check_recovered(state)
      protocol.listing(list_kept(state, name))
    }
    :keeps_summary => {
      workstations.check_recovered(state)
      protocol.listing(list_keepers(state))
    }
    :why(asset) => protocol.listing(list_reasons(state, asset))
  }
}

fn list_workstations(state: State) -> List<Text> {
  state.workstations.all().to_list().map(((name, workstation)) => {
    last_heard = workstation.last_heard.map(moment => "{moment}") else "never"
    "{name} {describe_status(workstation)} {state.references.count_under(name)} {last_heard}"
  })
}

fn describe_status(workstation: Workstation) -> Str {
  if workstation.is_retired { return "retired" }
  if workstation.is_recovering { "recovering" } else { "active" }
}

// Lists what a workstation holds or has been sent, and then the unfinished handoffs that it sent.
fn list_references(state: State, name: WorkstationName) -> List<Text> {
  _ = workstations.find(state, name)
  own = state.references.all().under(name).to_list()
  sent = state.references.all_with_key(it => it.sender, name).to_list()
  sent_to_others = sent.filter(((key, _)) => key.0 != name)
  (own + sent_to_others).map(((key, reference)) => describe_reference(state, key, reference))
}

fn list_links(state: State, source: AssetName) -> List<Text> {
  assets.check_present(state, source)
  state.links.all().under(source).map(row => describe_link(state, row.key(), row.value()))
}

fn list_space(state: State, folder: Folder) -> List<Text> {
  claim every line in result { shows_usage(state, line) }

  space.survey(state, folder).map(describe_usage)
}

fn describe_usage(usage: Usage) -> Text {
  "{usage.folder} {usage.used} {usage.unused} {usage.condemned} {usage.unsized}"
}

fn list_kept(state: State, name: WorkstationName) -> List<Text> {
  claim succeeds == state.workstations.has(name)
  claim if succeeds { shows_kept(state, result, name) }

  _ = workstations.find(state, name)
  kept = keepers.kept_alone(state)
  (kept.get(name) else []).map(asset => describe_size(state, asset))
}

fn describe_size(state: State, asset: AssetName) -> Text {
  if space.size_of(state.assets, asset) is some(bytes) {
    "{asset} {bytes}"
  } else {
    "{asset} unsized"
  }
}

fn list_keepers(state: State) -> List<Text> {
  claim every line in result { shows_keeper(state, line) }

  kept = keepers.kept_alone(state)
  unretired =
    state.workstations.all().to_list().filter(((_, workstation)) => not workstation.is_retired)
  unretired.map(((name, _)) => describe_keeper(state, name, kept.get(name) else []))
}

fn describe_keeper(state: State, name: WorkstationName, kept: [AssetName]) -> Text {
  "{name} {kept.size} {space.total_bytes(state.assets, kept)}"
}

fn list_reasons(state: State, asset: AssetName) -> List<Text> {
  claim succeeds == has_answer(state, asset)
  claim if succeeds { explains(state, result, asset) }
  claim if succeeds and is_any_recovering(state) { shows_use(state, result, asset) }

  assets.check_present(state, asset)
  match chains.explain(state, asset) {
    :kept(root, chain) => describe_chain(state, root, chain)
    :abandoned(group) => {
      workstations.check_recovered(state)
      describe_group(group)
    }
  }
}

fn describe_chain(state: State, root: ReferenceKey, chain: [AssetName]) -> List<Text> {
  proved require chain.size > 0
  claim shows_chain(state, result, root, chain)

  reference = state.references.get(root) else panic("a chain starts at a reference")
  var lines: List<Text> = [describe_reference(state, root, reference)]
  for i in 1..chain.size {
    key: LinkKey = (chain[i - 1], chain[i])
    link = state.links.get(key) else panic("a chain follows links")
    lines.push(describe_link(state, key, link))
  }

  lines
}

fn describe_group(group: Set<AssetName>) -> List<Text> {
  claim shows_group(result, group)

  group.map(member => "unused {member}")
}

fn describe_reference(state: State, key: ReferenceKey, reference: Reference) -> Text {
  holder = key.0
  id = ids.show(state, key.1)
  match reference.status {
    :held => "hold {id} {holder} {reference.asset}"
    :in_transit(sender) => "handoff {id} {sender} {holder} {reference.asset}"
  }
}

fn describe_link(state: State, key: LinkKey, link: Link) -> Text {
  "link {ids.show(state, link.id)} {key.0} {key.1}"
}

// ## What WHY's lines mean

// While a workstation is recovering, WHY only answers for an asset that's known to be in use.
spec fn has_answer(state: State, asset: AssetName) -> Bool {
  assets.is_present(state, asset)
    and (not is_any_recovering(state) or reach.is_in_use(state, asset))
}

spec fn explains(state: State, lines: [Text], asset: AssetName) -> Bool {
  shows_use(state, lines, asset) or any group: Set<AssetName> {
    is_abandoned(state, group) and group.has(asset) and shows_group(lines, group)
  }
}

spec fn shows_use(state: State, lines: [Text], asset: AssetName) -> Bool {
  any root: ReferenceKey {
    any chain: List<AssetName> {
      is_chain(state, chain)
        and state.references.row(root)?.asset == chain[0]
        and chain.last() == asset
        and shows_chain(state, lines, root, chain)
    }
  }
}

spec fn shows_chain(state: State, lines: [Text], root: ReferenceKey, chain: [AssetName]) -> Bool {
  lines.size == chain.size
    and lines.size > 0
    and shows_reference(state, lines[0], root)
    and every i in 1..chain.size { shows_link(state, lines[i], chain[i - 1], chain[i]) }
}

spec fn shows_reference(state: State, line: Str, key: ReferenceKey) -> Bool {
  holder = key.0
  id = ids.show(state, key.1)
  reference = state.references.row(key) else return false
  match reference.status {
    :held => line == "hold {id} {holder} {reference.asset}"
    :in_transit(sender) => line == "handoff {id} {sender} {holder} {reference.asset}"
  }
}

spec fn shows_link(state: State, line: Str, source: AssetName, target: AssetName) -> Bool {
  state.links.row((source, target)) is some(link)
    and line == "link {ids.show(state, link.id)} {source} {target}"
}

spec fn shows_group(lines: [Text], group: Set<AssetName>) -> Bool {
  lines.size == group.size and every i, line in lines { line == "unused {group.key_at(i)}" }
}

// ## What the lines of KEEPS and SPACE mean

spec fn shows_kept(state: State, lines: [Text], name: WorkstationName) -> Bool {
  any kept: List<AssetName> {
    keepers.is_kept_list(state, name, kept)
      and lines.size == kept.size
      and every i, line in lines { shows_size(state, line, kept[i]) }
  }
}

spec fn shows_size(state: State, line: Str, asset: AssetName) -> Bool {
  match state.assets.row(asset)?.bytes {
    some(bytes) => line == "{asset} {bytes}"
    none => line == "{asset} unsized"
  }
}

spec fn shows_keeper(state: State, line: Str) -> Bool {
  any name: WorkstationName {
    any kept: List<AssetName> {
      keepers.is_kept_list(state, name, kept)
        and line == "{name} {kept.size} {space.sum_of_sizes(state.assets, kept)}"
    }
  }
}

spec fn shows_usage(state: State, line: Str) -> Bool {
  any usage: Usage {
    space.is_exact(state, usage)
      and line == "{usage.folder} {usage.used} {usage.unused} {usage.condemned} {usage.unsized}"
  }
}
