// These tests break each rule in `State.rules` on purpose, which the commands never do.
import ./helpers { Studio }

// Returns whether the rules allow this edit, when Ann holds a scan, an unused scene links to a
// frame, and Cy has been retired. The change has used up the id "1".
fn is_allowed(make_edit: fn(edit State)) -> Bool {
  var studio = Studio()
  holds = ["scan", "scene", "frame", "spare"].map(name => studio.create("ann", "REGISTER {name}"))
  studio.create("ann", "LINK scene frame")
  for id in holds[1..] { expect studio.send("ann", "RELEASE {id}") == "OK" }
  expect studio.send("operator", "RETIRE cy") == "OK 0"

  var after = copy studio.state, tx = saved_state.fake_tx("", Moment.epoch())
  after.last_id = "1"
  make_edit(edit after)
  saved_state.run_rules(studio.state, after, edit tx)
  tx.broken_rule is none
}

test "an asset can't leave the catalog while it has a reference or a link" {
  name: AssetName = each("scan", "scene", "frame", "spare")
  expect is_allowed(state => state.assets.remove(name)) == (name == "spare")
}

test "a reference or a link can't involve an asset that isn't in the catalog" {
  asset: AssetName = each("spare", "unknown")
  is_known = asset == "spare"
  reference = Reference { asset, status: :held }
  expect is_allowed(state => state.references.put(("bo", "1"), reference)) == is_known
  expect is_allowed(state => state.links.put(("scan", asset), Link { id: "1" })) == is_known
  expect is_allowed(state => state.links.put((asset, "scan"), Link { id: "1" })) == is_known
}

test "a retirement can't be undone" {
  expect not is_allowed(
    state => state.workstations.put("cy", state.workstations.get("bo") else panic("Bo is enrolled"))
  )
}

test "an id can't be given again once its reference has ended, or without being used up" {
  id: Id = each("00000002", "00000008", "1", "2")  // Ann has released the first.
  is_fresh = id == "1"
  reference = Reference { asset: "scene", status: :held }
  expect is_allowed(state => state.references.put(("ann", id), reference)) == is_fresh
  expect is_allowed(state => state.links.put(("scan", "frame"), Link { id })) == is_fresh
  expect is_allowed(state => state.links.put(("scene", "frame"), Link { id })) == is_fresh
}

test "the ids that have been used can't be forgotten" {
  expect not is_allowed(state => state.last_id = "")
}

// Ann was last heard from before this change, and this is her hold on the scan.
const anns_hold: ReferenceKey = ("ann", "00000001")

test "a silent workstation's reference can't be removed or changed" {
  expect not is_allowed(state => state.references.remove(anns_hold))
  changed = each(
    Reference { asset: "spare", status: :held },
    Reference { asset: "scan", status: :in_transit("bo") },
  )
  expect not is_allowed(state => state.references.put(anns_hold, changed))
}

test "a reference can end when its own workstation speaks or is retired, but not a colleague" {
  name: WorkstationName = each("ann", "bo")
  speaks = each(true, false)
  can_end = is_allowed(state => {
    {
      if speaks {
        workstations.hear_from(edit state, name, Moment.epoch())
      } else {
        _ = workstations.retire(edit state, name)
      }
    } catch _ {
      panic("both are enrolled")
    }

    state.references.remove(anns_hold)
  })

  expect can_end == (name == "ann")
}
