// Runs requests against a plain State, as talk.stet does against the stored one.
import ./commands
import ./ids
import ./orders
import ./protocol
import ./queries
import ./quotas { Quotas }
import ./state { State }
import ./workstations

pub data Studio { state: State, quotas: Quotas, requests: Int = 0 }

pub fn Studio.new(quotas: Quotas = Quotas {}) -> Studio {
  var state = State {}
  workstations.enroll(edit state, ["ann", "bo", "cy"])
  Studio { state, quotas }
}

// Returns a studio with just these links and their assets, none of which is in use.
pub fn studio_with_links(links: [Str]) -> Studio {
  var studio = Studio()
  names = Set.of(links.flat_map(ends => ends.words().map(word => "{word}")))
  holds = names.map(name => studio.create("ann", "REGISTER {name}"))
  for ends in links { studio.create("ann", "LINK {ends}") }
  for id in holds { expect studio.send("ann", "RELEASE {id}") == "OK" }

  studio
}

// A scene and a scan use each other, and the scan uses a frame.
pub const scene_links: [Str] = ["scene scan", "scan scene", "scan frame"]

// Does what a start with --restored does.
pub fn Studio.restore(edit self) {
  @requests += 1
  workstations.begin_recovery(edit @state)
  ids.renew_all(edit @state, @requests.zero_pad(8))
}

// Returns the reply. A rejected request's draft is discarded.
pub fn Studio.send(edit self, caller: Str, line: Str) -> Text {
  @requests += 1
  var draft = copy @state
  reply = respond(edit draft, caller, line, @requests.zero_pad(8), @quotas) catch e {
    return "ERR {e.name}"
  }

  @state = draft
  reply
}

// Sends a request that has to succeed, and returns the id in its reply.
pub fn Studio.create(edit self, caller: Str, line: Str) -> ignorable Text {
  id_in(@send(caller, line))
}

// Sends an operator's request that has to succeed, and returns the lines of its listing.
pub fn Studio.list(edit self, line: Str) -> List<Text> { lines_in(@send("operator", line)) }

pub fn lines_in(listing: Str) -> List<Text> {
  lines = listing.lines()
  expect lines.first() == "OK {lines.size - 1}"
  lines[1..].map(line => "{line}")
}

pub fn id_in(reply: Str) -> Text {
  expect reply.starts_with("OK ")
  reply.trim_prefix("OK ")
}

fn respond(edit state: State, caller: Str, line: Str, new_id: Str, quotas: Quotas) -> Text {
  match protocol.parse(line) {
    :command(command) => commands.run(edit state, caller, command, new_id, Clock.now(), quotas)
    :order(order) => orders.run(edit state, order)
    :query(query) => queries.run(state, query)
  }
}
