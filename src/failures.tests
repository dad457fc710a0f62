// Scenes in which the power, the clock, the disk or the network fails.
import server/scenarios { move_clock, power_loss, send_sigterm, set_disk_fault, wait }
import ./helpers { id_in }
import ./scenes { create, listing, reconnect, register_unused, restart, send, with_server }

with scenarios

// ## Power cuts

test "a registered asset survives a power cut" {
  with_server(() => {
    expect send("ann", "REGISTER frame").starts_with("OK ")
    power_loss()
    restart()
    expect send("ann", "REGISTER frame") == "ERR exists"
  })
}

// Returns all that an operator can see of the scene, the scan and who has them.
fn survey() -> List<Text> {
  queries = [
    "WORKSTATIONS", "REFERENCES ann", "REFERENCES bo", "LINKS scene", "UNUSED", "CONDEMNED",
    "SPACE /",
  ]
  queries.map(query => send("operator", query))
}

// Makes a change, and expects a power cut straight after it to undo nothing. Returns the reply.
fn send_and_cut_power(caller: Str, request: Str) -> ignorable Text {
  reconnect([caller])
  before = survey()
  reply = send(caller, request)
  after = survey()
  expect reply.starts_with("OK") and after != before

  power_loss()
  restart(["operator"])
  expect survey() == after
  reply
}

test "every kind of change survives a power cut" {
  with_server(() => {
    send_and_cut_power("ann", "REGISTER scene")
    scan = id_in(send_and_cut_power("ann", "REGISTER scan"))
    link = id_in(send_and_cut_power("ann", "LINK scene scan"))
    send_and_cut_power("ann", "SIZE scan 5")
    for verb in ["DECLINE", "CONFIRM"] {
      handoff = id_in(send_and_cut_power("ann", "PASS scan bo"))
      send_and_cut_power("bo", "{verb} {handoff}")
    }

    send_and_cut_power("bo", "HOLD scene")
    send_and_cut_power("bo", "WRAP take/ {id_in(send_and_cut_power("bo", "REGISTER take/frame"))}")
    send_and_cut_power("ann", "RELEASE {scan}")
    send_and_cut_power("ann", "UNLINK scene scan {link}")
    for order in ["RETIRE bo", "CONDEMN scan", "FORGET scan", "RETIRE ann", "SWEEP /"] {
      send_and_cut_power("operator", order)
    }
  })
}

// ## A clock that goes back

test "a release from before a power cut can't cancel a newer reference, even if the clock goes back" {
  with_server(() => {
    older = create("ann", "REGISTER frame")
    expect send("ann", "RELEASE {older}") == "OK"
    power_loss()
    move_clock(-1h)
    restart()
    newer = create("ann", "HOLD frame")
    expect send("ann", "RELEASE {older}") == "ERR stale"
    expect send("ann", "WHY frame") == "OK 1\nhold {newer} ann frame"
  })
}

test "a WRAP from before a power cut can't cancel a handoff that was confirmed after its hold" {
  with_server(() => {
    create("ann", "REGISTER frame")
    handoffs = List.filled_by(2, _ => create("ann", "PASS frame bo"))
    last = create("bo", "HOLD frame")
    for id in handoffs {
      expect send("bo", "CONFIRM {id}") == "OK"
      power_loss()
      move_clock(-1h)
      restart()
    }

    expect send("bo", "WRAP / {last}") == "OK 1"
    expect listing("REFERENCES bo") == handoffs.map(id => "hold {id} bo frame")
  })
}

test "ids keep rising after a clock that was years fast is put right" {
  restarts = each(false, true)
  with_server(() => {
    move_clock(24h * 3_650)
    older = create("ann", "REGISTER frame")
    move_clock(-24h * 3_650)
    if restarts {
      send_sigterm()
      restart()
    }

    expect create("ann", "HOLD frame") > older
  })
}

// ## A failing disk

test "a hold that may have been saved can't turn up on a condemned asset" {
  with_server(() => {
    register_unused("frame")
    set_disk_fault(:error)
    expect send("bo", "HOLD frame") == "ERR uncertain"
    set_disk_fault(:ok)
    expect send("operator", "CONDEMN frame") == "OK 1\nframe"

    power_loss()
    restart()
    expect send("operator", "REFERENCES bo") == "OK 0"
    expect send("operator", "CONDEMNED") == "OK 1\nframe"
  })
}

test "a release that can't be saved doesn't make an asset unused" {
  with_server(() => {
    id = create("ann", "REGISTER frame")
    set_disk_fault(:full)
    expect send("ann", "RELEASE {id}") == "ERR unsaved"
    expect send("operator", "UNUSED") == "OK 0"

    set_disk_fault(:ok)
    expect send("ann", "RELEASE {id}") == "OK"
    expect send("operator", "UNUSED") == "OK 1\nframe"
  })
}

// ## Any fault during a change

test "whatever fails during a hold, a later one gets a newer id" {
  with_server(() => {
    first = create("ann", "REGISTER frame")
    reply = simulate(() => send("ann", "HOLD frame"))
    power_loss()
    move_clock(-1h)
    restart(["ann"])
    newest = create("ann", "HOLD frame")
    expect newest > if reply.starts_with("OK ") { id_in(reply) } else { first }
  })
}

test "whatever fails during a handoff, the asset is kept and each answered step is saved" {
  with_server(() => {
    own = create("ann", "REGISTER frame")
    (passed, released) = simulate(() => {
      reply = send("ann", "PASS frame bo")
      (reply, reply.starts_with("OK ") and send("ann", "RELEASE {own}") == "OK")
    })

    power_loss()
    restart(["operator"])
    expect send("operator", "UNUSED") == "OK 0"
    lines = listing("REFERENCES ann")
    if passed.starts_with("OK ") { expect lines.has("handoff {id_in(passed)} ann bo frame") }
    if passed == "ERR unsaved" { expect lines == ["hold {own} ann frame"] }
    if released { expect lines.size == 1 }
  })
}

test "whatever fails, a group is condemned whole or not at all" {
  order = each("CONDEMN frame", "SWEEP /")
  with_server(() => {
    register_unused("frame")
    scene = create("ann", "REGISTER scene")
    create("ann", "LINK scene frame")
    expect send("ann", "RELEASE {scene}") == "OK"
    reply = simulate(() => send("operator", order))
    wait(10s)  // If its connection was reset, the order may still be on its way to the disk.

    reconnect(["operator"])
    both = "OK 2\nframe\nscene"
    listings = [send("operator", "CONDEMNED"), send("operator", "UNUSED")]
    expect listings == [both, "OK 0"]
      or (listings == ["OK 0", both] and not reply.starts_with("OK"))
  })
}

test "whatever fails, a folder is wrapped whole or not at all" {
  with_server(() => {
    create("ann", "REGISTER take/1")
    last = create("ann", "REGISTER take/2")
    reply = simulate(() => send("ann", "WRAP take/ {last}"))

    power_loss()
    restart(["operator"])
    unused = send("operator", "UNUSED")
    expect (unused == "OK 2\ntake/1\ntake/2" and reply != "ERR unsaved")
      or (unused == "OK 0" and not reply.starts_with("OK"))
  })
}
