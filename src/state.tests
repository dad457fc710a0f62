// These tests break each rule in `State.rules` on purpose, which the commands never do.
import ./helpers { Studio }

// Returns whether the rules allow this edit, when Ann holds a scan, an unused scene links to a
// frame, and Cy has been retired.
fn is_allowed(make_edit: fn(edit State)) -> Bool {
  var studio = Studio()
  ids = ["scan", "scene", "frame", "spare"].map(name => studio.create("ann", "REGISTER {name}"))
  studio.create("ann", "LINK scene frame")
  for id in ids[1..] { expect studio.send("ann", "RELEASE {id}") == "OK" }
  expect studio.send("operator", "RETIRE cy") == "OK 0"

  var after = copy studio.state, tx = saved_state.fake_tx("", Moment.epoch())
  make_edit(edit after)
  saved_state.run_rules(studio.state, after, edit tx)
  tx.broken_rule is none
}

test "an asset can't leave the catalog while it has a reference or a link" {
  name: AssetName = each("scan", "scene", "frame", "spare")
  expect is_allowed(state => state.assets.remove(name)) == (name == "spare")
}

test "a reference or a link can't involve an asset that isn't in the catalog" {
  asset: AssetName = each("spare", "unknown")
  is_known = asset == "spare"
  reference = Reference { asset, status: :held }
  expect is_allowed(state => state.references.put(("bo", "1"), reference)) == is_known
  expect is_allowed(state => state.links.put(("scan", asset), Link { id: "1" })) == is_known
  expect is_allowed(state => state.links.put((asset, "scan"), Link { id: "1" })) == is_known
}

test "a retirement can't be undone" {
  expect not is_allowed(state => state.workstations.put("cy", Workstation {}))
}
