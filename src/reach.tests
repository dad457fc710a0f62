import ./helpers { Studio }

test "an asset is unused once its last reference has been released" {
  var studio = Studio()
  anns = studio.create("ann", "REGISTER frame")
  bos = studio.create("bo", "HOLD frame")
  expect studio.send("ann", "RELEASE {anns}") == "OK"
  expect studio.list("UNUSED") == []
  expect studio.send("bo", "RELEASE {bos}") == "OK"
  expect studio.list("UNUSED") == ["frame"]
}

// Ann makes a scene and a scan that use each other, and a frame that the scan uses. She's left
// holding only the scene, and this returns that reference's id.
fn build_scene(edit studio: Studio) -> Text {
  ids = ["scene", "scan", "frame"].map(name => studio.create("ann", "REGISTER {name}"))
  for ends in ["scene scan", "scan scene", "scan frame"] { studio.create("ann", "LINK {ends}") }
  for id in ids[1..] { expect studio.send("ann", "RELEASE {id}") == "OK" }
  ids[0]
}

test "a group that refers only to itself is unused, along with what it uses" {
  var studio = Studio()
  id = build_scene(edit studio)
  expect studio.list("UNUSED") == []
  expect studio.send("ann", "RELEASE {id}") == "OK"
  expect studio.list("UNUSED") == ["frame", "scan", "scene"]
}

test "an unfinished handoff keeps all that it reaches" {
  var studio = Studio()
  id = build_scene(edit studio)
  handoff = studio.create("ann", "PASS scene bo")
  expect studio.send("ann", "RELEASE {id}") == "OK"
  expect studio.list("UNUSED") == []
  expect studio.send("bo", "DECLINE {handoff}") == "OK"
  expect studio.list("UNUSED") == ["frame", "scan", "scene"]
}
