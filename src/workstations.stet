// The workstations that the server knows. One stays known even if its token is taken away.
import server/store
import ./names { WorkstationName }
import ./rejection { Rejection }
import ./state { State }

// `last_heard` is when the server last accepted a change from it. Nothing expires. The rule on
// silent workstations goes by these fields, so package.stet limits who may have them set.
pub type Workstation {
  pub readonly is_retired: Bool = false,
  pub readonly last_heard: Moment? = none,

  // A backup has been restored, so it may be using assets that the server has no record of.
  pub readonly is_recovering: Bool = false,
}

pub Workstation is store.Row
pub Workstation is Equal

// Adds those that are new.
pub fn enroll(edit state: State, roster: [WorkstationName]) {
  // **A restart loses nothing,** even of a workstation that has been left off the roster.
  claim identical(state, State { ..old state, workstations: state.workstations })
  claim every name: WorkstationName {
    if (old state).workstations.row(name) is some(known) { state.workstations.row(name) == known }
  }

  for name in roster {
    if not state.workstations.has(name) { state.workstations.insert(name, Workstation {}) }
  }
}

// Has every workstation that isn't retired recover, whether or not it's still on the roster.
pub fn begin_recovery(edit state: State) {
  // **No reference, link or asset changes.**
  claim identical(state, State { ..old state, workstations: state.workstations })
  claim are_all_recovering(state)

  for (name, workstation) in state.workstations.all().to_list() {
    if not workstation.is_retired {
      state.workstations.put(name, Workstation { ..workstation, is_recovering: true })
    }
  }
}

pub fn end_recovery(edit state: State, name: WorkstationName) {
  state.workstations.put(name, Workstation { ..find(state, name), is_recovering: false })
}

// Whatever offers an asset for deletion calls this first.
pub fn check_recovered(state: State) {
  claim fails == is_any_recovering(state)

  if state.workstations.all().values().any(workstation => workstation.is_recovering) {
    fail Rejection.recovering
  }
}

pub spec fn is_recovering(state: State, name: WorkstationName) -> Bool {
  state.workstations.row(name)?.is_recovering == true
}

pub spec fn is_any_recovering(state: State) -> Bool {
  any name: WorkstationName { is_recovering(state, name) }
}

pub spec fn are_all_recovering(state: State) -> Bool {
  every name: WorkstationName {
    if state.workstations.row(name) is some(workstation) {
      workstation.is_recovering or workstation.is_retired
    }
  }
}

pub fn find(state: State, name: WorkstationName) -> Workstation {
  state.workstations.get(name) else fail Rejection.missing
}

pub fn check_not_retired(state: State, name: WorkstationName) {
  if find(state, name).is_retired { fail Rejection.retired }
}

pub fn hear_from(edit state: State, name: WorkstationName, now: Moment) {
  state.workstations.put(name, Workstation { ..find(state, name), last_heard: now })
}

// Ends a workstation's references and the handoffs that were on their way to it, and returns how
// many there were. The handoffs that it sent stay, because those may still arrive.
pub fn retire(edit state: State, name: WorkstationName) -> Size {
  retired = Workstation { ..find(state, name), is_retired: true, is_recovering: false }
  state.workstations.put(name, retired)
  state.references.remove_range(:under(name)).size
}
