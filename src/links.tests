import sim
import ./helpers { Studio }

fn studio_with_assets() -> Studio {
  var studio = Studio()
  studio.create("ann", "REGISTER scene")
  studio.create("bo", "REGISTER frame")
  studio
}

test "a late unlink leaves a link alone that has been declared again" {
  var studio = studio_with_assets()
  older = studio.create("ann", "LINK scene frame")
  newer = studio.create("ann", "LINK scene frame")
  expect studio.send("ann", "UNLINK scene frame {older}") == "ERR stale"
  expect studio.list("LINKS scene") == ["link {newer} scene frame"]
  expect studio.send("ann", "UNLINK scene frame {newer}") == "OK"
  expect studio.list("LINKS scene") == []
}

test "only a workstation that holds an asset can change what it links to" {
  var studio = studio_with_assets()
  id = studio.create("ann", "LINK scene frame")
  expect studio.send("bo", "LINK scene frame") == "ERR not_held"
  expect studio.send("bo", "UNLINK scene frame {id}") == "ERR not_held"
  studio.create("bo", "HOLD scene")
  expect studio.send("bo", "UNLINK scene frame {id}") == "OK"
}

test "both ends of a link have to be registered" {
  var studio = studio_with_assets()
  request = each("LINK scene scan", "LINK scan scene", "LINKS scan")
  expect studio.send("ann", request) == "ERR missing"
}

test "a link that isn't there can't be removed, even with an id that means nothing" {
  var studio = studio_with_assets()
  if each(false, true) { studio.restore() }
  expect studio.send("ann", "UNLINK scene frame unknown") == "ERR stale"
}

test "looking up an asset's targets in / allocates no more than looking up all of them" {
  var studio = studio_with_assets()
  studio.create("ann", "LINK scene frame")
  source: AssetName = each("scene", "frame")
  plain = sim.bytes_allocated(() => { _ = targets_of(studio.state, source) })
  in_folder =
    sim.bytes_allocated(() => { _ = targets_in(studio.state, source, folders.everything) })
  expect in_folder <= plain
}
