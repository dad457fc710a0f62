// Runs requests against a plain State, as talk.stet does against the stored one.
import ./commands
import ./protocol
import ./state { State }

pub data Studio { state: State = State {}, requests: Int = 0 }

// Returns the reply. A rejected request's draft is discarded.
pub fn Studio.send(edit self, caller: Str, line: Str) -> Text {
  @requests += 1
  var draft = copy @state
  reply = respond(edit draft, caller, line, @requests.zero_pad(8)) catch e { return "ERR {e.name}" }
  @state = draft
  reply
}

// Sends a request that has to succeed, and returns the id in its reply.
pub fn Studio.create(edit self, caller: Str, line: Str) -> ignorable Text {
  id_in(@send(caller, line))
}

pub fn id_in(reply: Str) -> Text {
  expect reply.starts_with("OK ")
  reply.trim_prefix("OK ")
}

fn respond(edit state: State, caller: Str, line: Str, new_id: Str) -> Text {
  commands.run(edit state, caller, protocol.parse(line), new_id)
}
