import ./helpers { Studio }

test "a late release leaves a newer reference alone" {
  var studio = Studio()
  older = studio.create("ann", "REGISTER frame")
  expect studio.send("ann", "RELEASE {older}") == "OK"
  newer = studio.create("ann", "HOLD frame")
  expect studio.send("ann", "RELEASE {older}") == "ERR stale"
  expect studio.list("REFERENCES ann") == ["hold {newer} ann frame"]
  expect studio.send("ann", "RELEASE {newer}") == "OK"
}

test "a release that's overtaken by a newer reference ends only the older one" {
  var studio = Studio()
  older = studio.create("ann", "REGISTER frame")
  newer = studio.create("ann", "HOLD frame")
  expect studio.send("ann", "RELEASE {older}") == "OK"
  expect studio.list("REFERENCES ann") == ["hold {newer} ann frame"]
  expect studio.send("ann", "RELEASE {newer}") == "OK"
}

test "a workstation can't release a colleague's reference" {
  var studio = Studio()
  id = studio.create("ann", "REGISTER frame")
  expect studio.send("bo", "RELEASE {id}") == "ERR stale"
}

test "an asset is registered once, and before it's held" {
  var studio = Studio()
  expect studio.send("ann", "HOLD frame") == "ERR missing"
  studio.create("ann", "REGISTER frame")
  expect studio.send("bo", "REGISTER frame") == "ERR exists"
}

// ## Handoffs

// Ann passes a frame to Bo, and lets go of it before Bo has it. Returns the handoff's id.
fn pass_frame(edit studio: Studio) -> Text {
  own = studio.create("ann", "REGISTER frame")
  handoff = studio.create("ann", "PASS frame bo")
  expect studio.send("ann", "RELEASE {own}") == "OK"
  handoff
}

test "both sides see a handoff until it's confirmed, and then the recipient holds the asset" {
  var studio = Studio()
  id = pass_frame(edit studio)
  for name in ["ann", "bo"] {
    expect studio.list("REFERENCES {name}") == ["handoff {id} ann bo frame"]
  }

  for _ in 0..2 { expect studio.send("bo", "CONFIRM {id}") == "OK" }
  expect studio.list("REFERENCES ann") == []
  expect studio.list("REFERENCES bo") == ["hold {id} bo frame"]
}

test "only the recipient can finish a handoff" {
  var studio = Studio()
  id = pass_frame(edit studio)
  verb = each("CONFIRM", "DECLINE", "RELEASE")
  expect studio.send(each("ann", "cy"), "{verb} {id}") == "ERR stale"
  expect studio.send("bo", "DECLINE {id}") == "OK"
  expect studio.list("REFERENCES bo") == []
}

test "a handoff's messages do no harm when they arrive out of order" {
  var studio = Studio()
  id = pass_frame(edit studio)
  expect studio.send("bo", "RELEASE {id}") == "ERR unconfirmed"
  expect studio.send("bo", "CONFIRM {id}") == "OK"
  expect studio.send("bo", "DECLINE {id}") == "ERR stale"
  expect studio.send("bo", "RELEASE {id}") == "OK"
  expect studio.send("bo", "CONFIRM {id}") == "ERR stale"
}

test "a handoff is taken when it's first confirmed, however often that's repeated" {
  var studio = Studio()
  handoff = pass_frame(edit studio)
  earlier = studio.create("bo", "HOLD frame")
  expect studio.send("bo", "CONFIRM {handoff}") == "OK"
  later = studio.create("bo", "HOLD frame")
  for id in [handoff, earlier] { expect studio.send("bo", "CONFIRM {id}") == "OK" }

  places = [earlier, handoff, later].map(id => find(studio.state, "bo", id).taken_at(id))
  expect places[0] < places[1] < places[2]
}

test "a workstation can pass only what it holds, and only to a known colleague" {
  var studio = Studio()
  id = pass_frame(edit studio)
  expect studio.send(each("ann", "bo"), "PASS frame cy") == "ERR not_held"
  expect studio.send("bo", "CONFIRM {id}") == "OK"
  expect studio.send("bo", "PASS frame di") == "ERR missing"
  studio.create("bo", "PASS frame cy")
}

test "a handoff between two programs on one workstation is listed once" {
  var studio = Studio()
  own = studio.create("ann", "REGISTER frame")
  id = studio.create("ann", "PASS frame ann")
  expect studio.list("REFERENCES ann") == ["hold {own} ann frame", "handoff {id} ann ann frame"]
}

test "a workstation's hold is found behind its unconfirmed handoffs of the same asset" {
  var studio = Studio()
  _ = pass_frame(edit studio)
  studio.create("bo", "HOLD frame")
  studio.create("bo", each("PASS frame cy", "LINK frame frame"))
}

test "a workstation isn't taken for a colleague whose name begins with its own" {
  var studio = Studio()
  workstations.enroll(edit studio.state, ["anna"])
  id = studio.create("anna", "REGISTER frame")
  expect studio.send("ann", "PASS frame bo") == "ERR not_held"
  expect studio.list("REFERENCES ann") == []
  expect studio.send("operator", "RETIRE ann") == "OK 0"
  expect studio.list("REFERENCES anna") == ["hold {id} anna frame"]
}

// ## Wrapping a folder

test "WRAP ends each of the caller's holds in the folder, at any depth, and no others" {
  var studio = Studio()
  workstations.enroll(edit studio.state, ["anna"])
  outside =
    ["ep1", "ep10/a"].map(asset => "hold {studio.create("ann", "REGISTER {asset}")} ann {asset}")
  for asset in ["ep1/a", "ep1/sh1/b"] { studio.create("ann", "REGISTER {asset}") }
  annas = studio.create("anna", "HOLD ep1/a")
  expect studio.send("ann", "CONFIRM {studio.create("anna", "PASS ep1/a ann")}") == "OK"
  last = studio.create("ann", "HOLD ep1/a")

  expect studio.send("ann", "WRAP ep1/ {last}") == "OK 4"
  expect studio.list("REFERENCES ann") == outside
  expect studio.list("REFERENCES anna") == ["hold {annas} anna ep1/a"]
}

test "WRAP leaves unfinished handoffs, to its caller or from it" {
  var studio = Studio()
  studio.create("ann", "REGISTER frame")
  studio.create("bo", "HOLD frame")
  (sender, recipient) = each(("ann", "bo"), ("bo", "ann"), ("ann", "ann"))
  handoff = studio.create(sender, "PASS frame {recipient}")
  expect studio.send("ann", "WRAP / {studio.create("ann", "HOLD frame")}") == "OK 2"
  expect studio.list("REFERENCES ann") == ["handoff {handoff} {sender} {recipient} frame"]
}

test "WRAP has to name one of its caller's holds in the folder" {
  var studio = Studio()
  own = studio.create("ann", "REGISTER ep1/a")
  handoff = studio.create("ann", "PASS ep1/a bo")
  expect studio.send("ann", each("WRAP ep2/ {own}", "WRAP / {handoff}", "WRAP / unknown"))
    == "ERR stale"
  expect studio.send("bo", "WRAP ep1/ {own}") == "ERR stale"
  expect studio.send("bo", "WRAP {each("ep1/", "ep2/")} {handoff}") == "ERR unconfirmed"
  expect studio.send("ann", "WRAP ep1/ {own}") == "OK 1"
}

test "a late or repeated WRAP leaves a newer hold alone" {
  var studio = Studio()
  studio.create("ann", "REGISTER ep1/a")
  last = studio.create("ann", "REGISTER ep1/b")
  (verb, asset) = each(("HOLD", "ep1/a"), ("REGISTER", "ep1/c"))
  newer = studio.create("ann", "{verb} {asset}")
  expect studio.send("ann", "WRAP ep1/ {last}") == "OK 2"
  expect studio.send("ann", "WRAP ep1/ {last}") == "ERR stale"
  expect studio.list("REFERENCES ann") == ["hold {newer} ann {asset}"]
}

test "a late WRAP leaves a handoff that has been confirmed since, though its id is older" {
  var studio = Studio()
  handoff = pass_frame(edit studio)
  last = studio.create("bo", "REGISTER scene")
  expect studio.send("bo", "CONFIRM {handoff}") == "OK"
  expect studio.send("bo", "WRAP / {last}") == "OK 1"
  expect studio.list("UNUSED") == ["scene"]
}

test "a WRAP that names a handoff ends what was taken before its first CONFIRM" {
  var studio = Studio()
  handoff = pass_frame(edit studio)
  studio.create("bo", "REGISTER earlier")
  expect studio.send("bo", "CONFIRM {handoff}") == "OK"
  later = studio.create("bo", "REGISTER later")
  expect studio.send("bo", "CONFIRM {handoff}") == "OK"
  expect studio.send("bo", "WRAP / {handoff}") == "OK 2"
  expect studio.list("REFERENCES bo") == ["hold {later} bo later"]
}
