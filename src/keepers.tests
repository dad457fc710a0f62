import ./helpers { Studio }

test "what two workstations reach is kept by neither, even through a cycle" {
  var studio = Studio()
  ids = ["scene", "scan", "frame"].map(name => studio.create("ann", "REGISTER {name}"))
  for ends in ["scene scan", "scan frame", "frame scan"] { studio.create("ann", "LINK {ends}") }
  for size in ["scene 0", "frame 20"] { expect studio.send("ann", "SIZE {size}") == "OK" }
  for id in ids[1..] { expect studio.send("ann", "RELEASE {id}") == "OK" }
  studio.create("ann", "HOLD scene")
  expect studio.list("KEEPS ann") == ["frame 20", "scan unsized", "scene 0"]
  expect studio.list("KEEPS") == ["ann 3 20", "bo 0 0", "cy 0 0"]

  studio.create("bo", "HOLD frame")
  expect studio.list("KEEPS ann") == ["scene 0"]
  expect studio.list("KEEPS") == ["ann 1 0", "bo 0 0", "cy 0 0"]
}

test "an unfinished handoff is kept by its recipient, even once its sender is retired" {
  var studio = Studio()
  studio.create("ann", "REGISTER frame")
  studio.create("ann", "PASS frame bo")
  expect studio.list("KEEPS") == ["ann 0 0", "bo 0 0", "cy 0 0"]
  expect studio.send("operator", "RETIRE ann") == "OK 1"
  expect studio.list("KEEPS") == ["bo 1 0", "cy 0 0"]
  expect studio.list("KEEPS ann") == []
}

test "KEEPS checks its argument, then for a recovery, and then that the workstation is known" {
  var studio = Studio()
  expect studio.send("ann", "KEEPS zed") == "ERR missing"
  studio.restore()
  expect studio.send("ann", "KEEPS zed") == "ERR recovering"
  expect studio.send("ann", "KEEPS Zed") == "ERR invalid"
}
