import ./helpers { Studio }

test "only a workstation that holds an asset can size it" {
  var studio = Studio()
  own = studio.create("ann", "REGISTER frame")
  handoff = studio.create("ann", "PASS frame bo")
  expect studio.send("ann", "SIZE frame 9") == "OK"
  expect studio.send("ann", "SIZE scan 9") == "ERR missing"
  expect studio.send("ann", "RELEASE {own}") == "OK"
  expect studio.send(each("ann", "bo", "cy"), "SIZE frame 5") == "ERR not_held"

  expect studio.send("bo", "CONFIRM {handoff}") == "OK"
  expect studio.send("bo", "SIZE frame 0") == "OK"
  expect studio.state.assets.get("frame") == Asset { bytes: 0 }
}

test "a size outlasts retirement and condemnation, and ends with FORGET" {
  var studio = Studio()
  studio.create("ann", "REGISTER frame")
  expect studio.send("ann", "SIZE frame 9") == "OK"
  expect studio.send("operator", "RETIRE ann") == "OK 1"
  expect studio.list("CONDEMN frame") == ["frame"]
  expect studio.send("bo", "SIZE frame 5") == "ERR condemned"
  expect studio.state.condemned.get("frame") == Asset { bytes: 9 }

  expect studio.send("operator", "FORGET frame") == "OK"
  studio.create("bo", "REGISTER frame")
  expect studio.state.assets.get("frame") == Asset { bytes: none }
}
