import tasks
import ./helpers { Studio }

test "the workstations are listed with their references and when they were last heard from" {
  var studio = Studio()
  studio.create("bo", "REGISTER frame")
  expect studio.list("WORKSTATIONS")
    == ["ann active 0 never", "bo active 1 {Clock.now()}", "cy active 0 never"]
  expect studio.send("ann", "REFERENCES di") == "ERR missing"
}

test "retiring a workstation ends its references and the handoffs to it, but not those from it" {
  var studio = Studio()
  for name in ["own", "sent"] { studio.create("ann", "REGISTER {name}") }
  outgoing = studio.create("ann", "PASS sent bo")
  bos = studio.create("bo", "REGISTER incoming")
  studio.create("bo", "PASS incoming ann")
  expect studio.send("bo", "RELEASE {bos}") == "OK"

  expect studio.send("operator", "RETIRE ann") == "OK 3"
  expect studio.list("UNUSED") == ["incoming", "own"]
  expect studio.send("bo", "CONFIRM {outgoing}") == "OK"
  expect studio.send("operator", "RETIRE ann") == "OK 0"
  expect studio.send("operator", "RETIRE di") == "ERR missing"
}

test "a retired workstation gets no more references" {
  var studio = Studio()
  studio.create("bo", "REGISTER frame")
  expect studio.send("operator", "RETIRE ann") == "OK 0"
  expect studio.send("ann", each("HOLD frame", "REGISTER scan", "READY")) == "ERR retired"
  expect studio.send("bo", "PASS frame ann") == "ERR retired"
  expect studio.list("WORKSTATIONS")[0] == "ann retired 0 never"
}

test "after a restore, all but the retired are recovering until they're retired too" {
  var studio = Studio()
  expect studio.send("ann", "RELEASE {studio.create("ann", "REGISTER frame")}") == "OK"
  expect studio.send("operator", "RETIRE cy") == "OK 0"
  studio.restore()
  expect studio.list("WORKSTATIONS")
    == ["ann recovering 0 {Clock.now()}", "bo recovering 0 never", "cy retired 0 never"]

  for name in ["ann", "bo"] {
    expect studio.send("operator", "UNUSED") == "ERR recovering"
    expect studio.send("operator", "RETIRE {name}") == "OK 0"
  }

  expect studio.list("UNUSED") == ["frame"]
}

test "READY makes just its caller active, and counts as its last change even if it was active" {
  var studio = Studio()
  studio.restore()
  for _ in 0..2 {
    _ = tasks.sleep(1h)
    expect studio.send("bo", "READY") == "OK"
    expect studio.list("WORKSTATIONS")
      == ["ann recovering 0 never", "bo active 0 {Clock.now()}", "cy recovering 0 never"]
  }
}
