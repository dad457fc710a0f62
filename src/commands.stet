// A workstation's commands. Each edits a draft of the State, which is discarded if it's rejected.
import ./assets
import ./links
import ./names { Id, WorkstationName }
import ./protocol { Command }
import ./references
import ./state { LinkKey, ReferenceKey, State }
import ./workstations

// Returns the reply. `new_id` has never been used, and names whatever the command creates.
pub fn run(
  edit state: State,
  caller: WorkstationName,
  command: Command,
  new_id: Id,
  now: Moment,
) -> Text {
  // **Late releases.** Whatever a workstation sends, and whenever it arrives, the only reference
  // that it can end is its own one with the very id that it gives.
  claim every key: ReferenceKey {
    if (old state).references.row(key) is some(reference) {
      state.references.row(key)?.asset == reference.asset
        or (key.0 == caller and command == :release(key.1) and reference.status is :held)
        or (key.0 == caller and command == :decline(key.1) and reference.status is not :held)
    }
  }

  // In the same way, a link ends only by an UNLINK with its latest id.
  claim every key: LinkKey {
    if (old state).links.row(key) is some(link) {
      state.links.row(key) is not none or command == :unlink(key.0, key.1, link.id)
    }
  }

  claim if (old state).workstations.row(caller)?.is_retired == true { fails }
  claim if succeeds and (old state).is_intact() { state.is_intact() }

  workstations.check_active(state, caller)
  workstations.hear_from(edit state, caller, now)
  match command {
    :register(asset) => {
      assets.register(edit state, asset)
      references.hold(edit state, caller, asset, new_id)
      "OK {new_id}"
    }
    :hold(asset) => {
      references.hold(edit state, caller, asset, new_id)
      "OK {new_id}"
    }
    :release(id) => {
      references.release(edit state, caller, id)
      "OK"
    }
    :pass(asset, recipient) => {
      references.pass(edit state, caller, asset, recipient, new_id)
      "OK {new_id}"
    }
    :confirm(id) => {
      references.confirm(edit state, caller, id)
      "OK"
    }
    :decline(id) => {
      references.decline(edit state, caller, id)
      "OK"
    }
    :link(source, target) => {
      links.link(edit state, caller, source, target, new_id)
      "OK {new_id}"
    }
    :unlink(source, target, id) => {
      links.unlink(edit state, caller, source, target, id)
      "OK"
    }
  }
}
