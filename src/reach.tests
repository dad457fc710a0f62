import ./helpers { scene_links, Studio, studio_with_links }

test "an asset is unused once its last reference has been released" {
  var studio = Studio()
  anns = studio.create("ann", "REGISTER frame")
  bos = studio.create("bo", "HOLD frame")
  expect studio.send("ann", "RELEASE {anns}") == "OK"
  expect studio.list("UNUSED") == []
  expect studio.send("bo", "RELEASE {bos}") == "OK"
  expect studio.list("UNUSED") == ["frame"]
}

test "a group that refers only to itself is unused, along with what it uses" {
  var studio = studio_with_links(scene_links)
  id = studio.create("ann", "HOLD scene")
  expect studio.list("UNUSED") == []
  expect studio.send("ann", "RELEASE {id}") == "OK"
  expect studio.list("UNUSED") == ["frame", "scan", "scene"]
}

test "an unfinished handoff keeps all that it reaches" {
  var studio = studio_with_links(scene_links)
  id = studio.create("ann", "HOLD scene")
  handoff = studio.create("ann", "PASS scene bo")
  expect studio.send("ann", "RELEASE {id}") == "OK"
  expect studio.list("UNUSED") == []
  expect studio.send("bo", "DECLINE {handoff}") == "OK"
  expect studio.list("UNUSED") == ["frame", "scan", "scene"]
}
