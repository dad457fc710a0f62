// The commands that only read. Each replies with a listing.
import ./names { WorkstationName }
import ./protocol { Query }
import ./state { Reference, ReferenceKey, State }
import ./workstations

pub fn run(state: State, query: Query) -> Text {
  match query {
    :workstations => protocol.listing(list_workstations(state))
    :references(name) => protocol.listing(list_references(state, name))
  }
}

fn list_workstations(state: State) -> List<Text> {
  state.workstations.all().to_list().map(((name, workstation)) => {
    last_heard = workstation.last_heard.map(moment => "{moment}") else "never"
    "{name} {state.references.count_under(name)} {last_heard}"
  })
}

fn list_references(state: State, name: WorkstationName) -> List<Text> {
  _ = workstations.find(state, name)
  state.references.all().under(name).map(row => describe_reference(row.key(), row.value()))
}

fn describe_reference(key: ReferenceKey, reference: Reference) -> Text {
  (holder, id) = key
  "hold {id} {holder} {reference.asset}"
}
