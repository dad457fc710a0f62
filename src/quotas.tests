import ./helpers { id_in, Studio }

test "the server's quotas are those in README.md" {
  expect Quotas {} == Quotas {
    assets: 1_000_000,
    links: 2_000_000,
    references_each: 250_000,
    handoffs_each: 10_000,
  }
}

test "a full catalog takes another asset only once one has been condemned" {
  var studio = Studio(Quotas { assets: 2 })
  studio.create("bo", "REGISTER scene")
  id = studio.create("ann", "REGISTER frame")
  expect studio.send("ann", "RELEASE {id}") == "OK"
  expect studio.send("cy", "REGISTER scan") == "ERR quota"
  studio.create("cy", "HOLD scene")
  expect studio.list("CONDEMN frame") == ["frame"]
  studio.create("cy", "REGISTER scan")
}

test "at the quota of links, one can be declared again, and removing one makes room" {
  var studio = Studio(Quotas { links: 2 })
  for name in ["scene", "scan", "frame"] { studio.create("ann", "REGISTER {name}") }
  for target in ["scan", "frame"] { studio.create("ann", "LINK scene {target}") }
  expect studio.send("ann", "LINK scan frame") == "ERR quota"
  id = studio.create("ann", "LINK scene frame")
  expect studio.send("ann", "UNLINK scene frame {id}") == "OK"
  studio.create("ann", "LINK scan frame")
}

test "a workstation at its quota of references can't take more, but its colleagues can" {
  var studio = Studio(Quotas { references_each: 2 })
  studio.create("ann", "REGISTER frame")
  id = studio.create("ann", "HOLD frame")
  expect studio.send("ann", each("HOLD frame", "REGISTER scan")) == "ERR quota"
  studio.create("bo", "REGISTER scan")
  expect studio.send("ann", "RELEASE {id}") == "OK"
  studio.create("ann", "HOLD scan")
}

test "a handoff takes up its recipient's room when it's announced, so it can always be confirmed" {
  var studio = Studio(Quotas { references_each: 1 })
  studio.create("ann", "REGISTER frame")
  id = studio.create("ann", "PASS frame bo")
  expect studio.send("bo", "HOLD frame") == "ERR quota"
  expect studio.send("ann", "PASS frame bo") == "ERR quota"
  expect studio.send("bo", "CONFIRM {id}") == "OK"
  expect studio.send("bo", "RELEASE {id}") == "OK"
  studio.create("ann", "PASS frame bo")
}

test "a workstation that's already over its quota keeps its references, and can finish handoffs" {
  var studio = Studio()
  studio.create("ann", "REGISTER frame")
  ids = List.filled_by(3, _ => studio.create("ann", "PASS frame bo"))
  studio.quotas = Quotas { references_each: 1 }
  expect studio.send("bo", "CONFIRM {ids[0]}") == "OK"
  expect studio.send("bo", "DECLINE {ids[1]}") == "OK"
  expect studio.list("REFERENCES bo").size == 2
}

test "confirming one handoff after another doesn't take a workstation past its quota" {
  recipient = each("ann", "bo")
  var studio = Studio(Quotas { references_each: 3, handoffs_each: 1 })
  studio.create("ann", "REGISTER frame")
  for _ in 0..10 {
    reply = studio.send("ann", "PASS frame {recipient}")
    if reply != "ERR quota" {
      expect studio.send(recipient, "CONFIRM {id_in(reply)}") == "OK"
    }
  }

  expect studio.list("REFERENCES {recipient}").size == 3
}

test "handoffs count against their sender until they're finished" {
  var studio = Studio(Quotas { handoffs_each: 2 })
  studio.create("ann", "REGISTER frame")
  studio.create("bo", "HOLD frame")
  id = studio.create("ann", "PASS frame bo")
  studio.create("ann", "PASS frame cy")
  expect studio.send("ann", "PASS frame cy") == "ERR quota"
  studio.create("bo", "PASS frame ann")
  expect studio.send("bo", "{each("CONFIRM", "DECLINE")} {id}") == "OK"
  studio.create("ann", "PASS frame cy")
}

// Condemns the hundred frames of the first shot, and forgets their names.
fn clear_first_shot(edit studio: Studio) {
  swept = studio.list("SWEEP ep1/sh1/")
  expect swept.size == 100
  for name in swept { expect studio.send("operator", "FORGET {name}") == "OK" }
}

test "a restore can be finished though the backup's catalog was nearly full" {
  var studio = Studio(Quotas { assets: 110 })
  for i in 0..100 { studio.create("cy", "REGISTER ep1/sh1/{i}") }
  studio.create("cy", "REGISTER sets/kitchen")
  expect studio.send("operator", "RETIRE cy") == "OK 101"
  backup = copy studio.state

  clear_first_shot(edit studio)
  var work = List.filled_by(20, i => "REGISTER ep5/{i}")
  work.extend(["REGISTER ep5/scene", "LINK ep5/scene sets/kitchen"])
  for request in work { studio.create("ann", request) }

  studio.state = backup
  studio.restore()
  for request in work { studio.create("ann", request) }
  expect studio.send("ann", "READY") == "OK"
  expect studio.send("ann", "REGISTER ep5/more") == "ERR quota"
  expect studio.send("bo", "READY") == "OK"
  expect studio.list("SWEEP sets/") == []
  clear_first_shot(edit studio)
  studio.create("ann", "REGISTER ep5/more")
}

// Ann holds three assets that all link to the first, and she has passed that one to Bo three times.
fn studio_with_three_of_each(quotas: Quotas) -> Studio {
  var studio = Studio(quotas)
  for name in ["a", "b", "c"] {
    for request in ["REGISTER {name}", "LINK {name} a", "PASS a bo"] {
      studio.create("ann", request)
    }
  }

  studio
}

test "every quota is doubled for a workstation's requests, just until its READY" {
  (quotas, requests) = each(
    (Quotas { assets: 3 }, ["REGISTER d", "REGISTER e", "REGISTER f", "REGISTER g"]),
    (Quotas { links: 3 }, ["LINK a b", "LINK b b", "LINK c b", "LINK a c"]),
    (Quotas { references_each: 3 }, ["HOLD a", "REGISTER d", "HOLD b", "HOLD c"]),
    (Quotas { references_each: 3 }, ["PASS a bo", "PASS b bo", "PASS c bo", "PASS a bo"]),
    (Quotas { handoffs_each: 3 }, ["PASS a cy", "PASS b cy", "PASS c cy", "PASS a ann"]),
  )
  var studio = studio_with_three_of_each(quotas)
  studio.restore()

  // It goes by who sends the request, and not by who receives a handoff.
  active = each("ann", "bo")
  studio.create("ann", requests[0])
  expect studio.send(active, "READY") == "OK"
  if active == "bo" {
    for request in requests[1..3] { studio.create("ann", request) }
  }

  expect studio.send("ann", requests[3]) == "ERR quota"
  studio.create("ann", "LINK a a")  // It's there already, so no count rises.
}
