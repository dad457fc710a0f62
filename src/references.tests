import ./helpers { Studio }

test "a late release leaves a newer reference alone" {
  var studio = Studio()
  older = studio.create("ann", "REGISTER frame")
  expect studio.send("ann", "RELEASE {older}") == "OK"
  newer = studio.create("ann", "HOLD frame")
  expect studio.send("ann", "RELEASE {older}") == "ERR stale"
  expect studio.list("REFERENCES ann") == ["hold {newer} ann frame"]
  expect studio.send("ann", "RELEASE {newer}") == "OK"
}

test "a release that's overtaken by a newer reference ends only the older one" {
  var studio = Studio()
  older = studio.create("ann", "REGISTER frame")
  newer = studio.create("ann", "HOLD frame")
  expect studio.send("ann", "RELEASE {older}") == "OK"
  expect studio.list("REFERENCES ann") == ["hold {newer} ann frame"]
  expect studio.send("ann", "RELEASE {newer}") == "OK"
}

test "a workstation can't release a colleague's reference" {
  var studio = Studio()
  id = studio.create("ann", "REGISTER frame")
  expect studio.send("bo", "RELEASE {id}") == "ERR stale"
}

test "an asset is registered once, and before it's held" {
  var studio = Studio()
  expect studio.send("ann", "HOLD frame") == "ERR missing"
  studio.create("ann", "REGISTER frame")
  expect studio.send("bo", "REGISTER frame") == "ERR exists"
}
