import ./helpers { Studio }

test "the workstations are listed with their references and when they were last heard from" {
  var studio = Studio()
  studio.create("bo", "REGISTER frame")
  expect studio.list("WORKSTATIONS") == ["ann 0 never", "bo 1 {Clock.now()}", "cy 0 never"]
  expect studio.send("ann", "REFERENCES di") == "ERR missing"
}
