// The workstations that the server knows. One stays known even if its token is taken away.
import ./names { WorkstationName }
import ./rejection { Rejection }
import ./state { State, Workstation }

// Adds those that are new.
pub fn enroll(edit state: State, roster: [WorkstationName]) {
  for name in roster {
    if not state.workstations.has(name) { state.workstations.insert(name, Workstation {}) }
  }
}

pub fn find(state: State, name: WorkstationName) -> Workstation {
  state.workstations.get(name) else fail Rejection.missing
}

pub fn hear_from(edit state: State, name: WorkstationName, now: Moment) {
  var workstation = find(state, name)
  workstation.last_heard = now
  state.workstations.put(name, workstation)
}
