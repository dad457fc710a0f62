// The commands that only read. Each replies with a listing.
import ./assets
import ./chains
import ./names { AssetName, WorkstationName }
import ./protocol { Query }
import ./reach
import ./state { Link, LinkKey, Reference, ReferenceKey, State }
import ./workstations

pub fn run(state: State, query: Query) -> Text {
  match query {
    :workstations => protocol.listing(list_workstations(state))
    :references(name) => protocol.listing(list_references(state, name))
    :links(source) => protocol.listing(list_links(state, source))
    :unused => protocol.listing(reach.unused(state))
    :condemned => protocol.listing(state.condemned.all().keys())
    :why(asset) => protocol.listing(list_reasons(state, asset))
  }
}

fn list_workstations(state: State) -> List<Text> {
  state.workstations.all().to_list().map(((name, workstation)) => {
    last_heard = workstation.last_heard.map(moment => "{moment}") else "never"
    status = if workstation.is_retired { "retired" } else { "active" }
    "{name} {status} {state.references.count_under(name)} {last_heard}"
  })
}

// Lists what a workstation holds or has been sent, and then the unfinished handoffs that it sent.
fn list_references(state: State, name: WorkstationName) -> List<Text> {
  _ = workstations.find(state, name)
  own = state.references.all().under(name).to_list()
  sent = state.references.all_with_key(it => it.sender, name).to_list()
  sent_to_others = sent.filter(((key, _)) => key.0 != name)
  (own + sent_to_others).map(((key, reference)) => describe_reference(key, reference))
}

fn list_links(state: State, source: AssetName) -> List<Text> {
  assets.check_present(state, source)
  state.links.all().under(source).map(row => describe_link(row.key(), row.value()))
}

fn list_reasons(state: State, asset: AssetName) -> List<Text> {
  assets.check_present(state, asset)
  match chains.explain(state, asset) {
    :kept(root, chain) => describe_chain(state, root, chain)
    :abandoned(group) => group.map(member => "unused {member}")
  }
}

fn describe_chain(state: State, root: ReferenceKey, chain: [AssetName]) -> List<Text> {
  reference = state.references.get(root) else panic("a chain starts at a reference")
  var lines: List<Text> = [describe_reference(root, reference)]
  for i in 1..chain.size {
    key: LinkKey = (chain[i - 1], chain[i])
    lines.push(describe_link(key, state.links.get(key) else panic("a chain follows links")))
  }

  lines
}

fn describe_reference(key: ReferenceKey, reference: Reference) -> Text {
  (holder, id) = key
  match reference.status {
    :held => "hold {id} {holder} {reference.asset}"
    :in_transit(sender) => "handoff {id} {sender} {holder} {reference.asset}"
  }
}

fn describe_link(key: LinkKey, link: Link) -> Text { "link {link.id} {key.0} {key.1}" }
