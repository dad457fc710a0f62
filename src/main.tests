// These tests run the real main on a simulated network, disk and clock.
import server/scenarios {
  checkpoint, close, kill, power_loss, send_sigterm, set_disk_fault, move_clock, start, wait,
  write_bytes,
}
import ./helpers { id_in }
import ./scenes {
  ann_and_di, callers, command_line, create, listing, race, reconnect, register_unused, restart,
  send, send_ready, statuses, token_of, tokens_file, tokens_for, with_callers, with_server,
}

with scenarios

test "a registered asset survives a power cut" {
  with_server(() => {
    expect send("ann", "REGISTER frame").starts_with("OK ")
    power_loss()
    restart()
    expect send("ann", "REGISTER frame") == "ERR exists"
  })
}

test "a line that isn't a command closes the connection, and the lines after it aren't run" {
  line = each("HELLO", "x".repeat(2_000))
  with_server(() => {
    reply = write_bytes("ann", "{line}\nREGISTER frame\n", 1s)
    expect reply.bytes() == "ERR syntax\n" and reply.is_closed()
    expect send("bo", "REGISTER frame").starts_with("OK ")
  })
}

test "blanks around a request's words are ignored, but the case of a name isn't" {
  with_server(() => {
    lower = create("ann", "  REGISTER\tk/a  \r")
    upper = create("ann", "REGISTER k/A")
    expect listing("WHY k/a") == ["hold {lower} ann k/a"]
    expect listing("WHY k/A") == ["hold {upper} ann k/A"]
    expect send("ann", "HOLD K/a") == "ERR missing"
  })
}

test "a malformed size changes nothing, and leaves the connection open" {
  with_server(() => {
    create("ann", "REGISTER k/a")
    create("ann", "REGISTER k/A")
    expect send("ann", "SIZE k/a 007") == "OK"
    expect send("ann", "SIZE k/a 1.5") == "ERR invalid"
    expect send("ann", "SPACE k/") == "OK 1\nk/ 7 0 0 1"
  })
}

test "a connection is closed silently after ten idle minutes, and its holds stay" {
  with_callers(ann_and_di, () => {
    hold = create("ann", "REGISTER k/a")
    create("ann", "REGISTER k/A")
    reconnect(["ann", "di"])
    wait(9m)
    expect send("di", "LINKS k/A") == "OK 0"

    wait(2m)
    heard = write_bytes("ann", "", 1s)
    expect heard.bytes() == "" and heard.is_closed()
    expect send("di", "WHY k/a") == "OK 1\nhold {hold} ann k/a"
  })
}

test "a shutdown doesn't wait for an idle client" {
  with_server(() => {
    expect send("ann", "REGISTER frame").starts_with("OK ")
    since = checkpoint()
    send_sigterm()
    expect since.exit_codes() == [0]
    expect checkpoint().at - since.at < 1_000
  })
}

test "nothing is done for a caller without a valid token" {
  line = each("AUTH {token_of("stranger")}", "AUTH", "", "REGISTER frame")
  with_server(() => {
    reply = write_bytes("stranger", "{line}\nREGISTER frame\n", 1s)
    expect reply.bytes() == "ERR unauthorized\n" and reply.is_closed()
    expect send("ann", "REGISTER frame").starts_with("OK ")
  })
}

test "each role is kept to its own commands" {
  with_server(() => {
    expect send("operator", "REGISTER frame") == "ERR forbidden"
    expect send("operator", "READY") == "ERR forbidden"
    expect send("ann", "RETIRE bo") == "ERR forbidden"
    expect send("ann", "SWEEP /") == "ERR forbidden"
  })
}

test "an operator isn't a workstation" {
  with_server(() => {
    create("ann", "REGISTER k/a")
    expect send("ann", "PASS k/a operator") == "ERR missing"
    for verb in ["RETIRE", "REFERENCES", "KEEPS"] {
      expect send("operator", "{verb} operator") == "ERR missing"
    }
  })
}

test "no token is logged, saved or sent back, even one that's mistyped or sent twice" {
  with_server(() => {
    since = checkpoint()
    reconnect()
    create("ann", "REGISTER frame")
    expect send("operator", "RETIRE ann") == "OK 1"
    expect send("retired", "AUTH {token_of("ann")}") == "ERR retired"
    expect send("typist", "AUTH {token_of("bo")}x") == "ERR unauthorized"
    expect send("bo", "AUTH {token_of("bo")}") == "ERR syntax"
    send_sigterm()
    expect since.places_reached(token_of("")) == []
    expect scenarios.count_files_containing(token_of("")) == 1  // That's the tokens file.
  })
}

test "the server doesn't start if a caller's name or role is wrong" {
  tokens = each(
    tokens_file([("Ann", 0)]),
    tokens_file([("ann", 2)]),
    tokens_file([("ann", 0)]) + "ann 1 {token_of("another")}\n",
  )
  scenarios.run(main, autostart: false, files: [("tokens", tokens)], () => {
    expect scenarios.run_command(command_line().join(" ")).exit_code == 2
  })
}

test "a workstation keeps its references through a year of silence and a restart" {
  with_server(() => {
    id = create("ann", "REGISTER frame")
    wait(1h, jumps: 10)  // The server drops its idle connection.
    move_clock(24h * 365)
    send_sigterm()
    restart()
    expect send("operator", "REFERENCES ann") == "OK 1\nhold {id} ann frame"
  })
}

test "a retired workstation is refused on its open connection, and after a restart" {
  with_server(() => {
    expect send("operator", "RETIRE ann") == "OK 0"
    expect send("ann", "UNUSED") == "ERR retired"
    power_loss()
    restart(["operator"])
    expect send("ann-again", "AUTH {token_of("ann")}") == "ERR retired"
  })
}

test "a workstation whose token is taken away keeps its references until it's retired" {
  with_server(() => {
    id = create("ann", "REGISTER frame")
    send_sigterm()
    scenarios.write_file("tokens", tokens_file([("operator", 1)]))
    restart(["operator"])
    expect send("ann-again", "AUTH {token_of("ann")}") == "ERR unauthorized"
    expect send("operator", "WHY frame") == "OK 1\nhold {id} ann frame"
    expect send("operator", "RETIRE ann") == "OK 1"
    expect send("operator", "UNUSED") == "OK 1\nframe"
  })
}

// ## Races

test "when an asset is picked up just as it's condemned, exactly one of the two succeeds" {
  pick_up = each("HOLD frame", "LINK scene frame")
  order = each("CONDEMN frame", "SWEEP /")
  with_server(() => {
    register_unused("frame")
    create("bo", "REGISTER scene")
    replies = race([("bo", pick_up), ("operator", order)])
    expect replies == ["ERR condemned", "OK 1\nframe"]
      or (replies[0].starts_with("OK ")
        and replies[1] == if order == "SWEEP /" { "OK 0" } else { "ERR in_use" })
  })
}

test "an asset is never unused while the sender's release races with the receipt" {
  with_server(() => {
    own = create("ann", "REGISTER frame")
    handoff = create("ann", "PASS frame bo")
    replies = race([
      ("ann", "RELEASE {own}"),
      ("bo", "CONFIRM {handoff}"),
      ("cy", "UNUSED"),
      ("operator", "CONDEMN frame"),
    ])
    expect replies == ["OK", "OK", "OK 0", "ERR in_use"]
  })
}

test "a WRAP that races with its workstation's newer holds never ends them" {
  with_server(() => {
    for program in ["viewer", "inbox"] { expect send(program, "AUTH {token_of("bo")}") == "OK" }
    own = create("ann", "REGISTER take/scan")
    handoff = create("ann", "PASS take/scan bo")
    create("bo", "REGISTER take/frame")
    last = create("bo", "REGISTER take/scene")
    replies = race([
      ("bo", "WRAP take/ {last}"),
      ("ann", "WRAP take/ {own}"),
      ("inbox", "CONFIRM {handoff}"),
      ("viewer", "HOLD take/frame"),
    ])
    expect replies[..3] == ["OK 2", "OK 1", "OK"]
    expect listing("REFERENCES bo")
      == ["hold {handoff} bo take/scan", "hold {id_in(replies[3])} bo take/frame"]
  })
}

test "requests that race with a retirement leave the retired workstation nothing" {
  with_server(() => {
    create("ann", "REGISTER frame")
    replies = race([("ann", "PASS frame bo"), ("bo", "HOLD frame"), ("operator", "RETIRE bo")])
    expect replies[2] == "OK {replies[..2].count(reply => reply != "ERR retired")}"
    expect send("operator", "REFERENCES bo") == "OK 0"
  })
}

test "a listing shows one moment, while a size and a retirement race with it" {
  with_server(() => {
    create("ann", "REGISTER frame")
    create("bo", "HOLD frame")
    expect send("ann", "SIZE frame 1") == "OK"
    replies = race([("bo", "SIZE frame 20"), ("operator", "RETIRE bo"), ("cy", "KEEPS")])
    expect replies[0] is "OK" | "ERR retired"
    after = "OK 2\nann 1 {if replies[0] == "OK" { 20 } else { 1 }}\ncy 0 0"
    expect replies[2] == "OK 3\nann 0 0\nbo 0 0\ncy 0 0" or replies[2] == after
    expect send("cy", "KEEPS") == after
  })
}

// ## Failures

// Returns all that an operator can see of the scene, the scan and who has them.
fn survey() -> List<Text> {
  queries = [
    "WORKSTATIONS", "REFERENCES ann", "REFERENCES bo", "LINKS scene", "UNUSED", "CONDEMNED",
    "SPACE /",
  ]
  queries.map(query => send("operator", query))
}

// Makes a change, and expects a power cut straight after it to undo nothing. Returns the reply.
fn send_and_cut_power(caller: Str, request: Str) -> ignorable Text {
  reconnect([caller])
  before = survey()
  reply = send(caller, request)
  after = survey()
  expect reply.starts_with("OK") and after != before

  power_loss()
  restart(["operator"])
  expect survey() == after
  reply
}

test "every kind of change survives a power cut" {
  with_server(() => {
    send_and_cut_power("ann", "REGISTER scene")
    scan = id_in(send_and_cut_power("ann", "REGISTER scan"))
    link = id_in(send_and_cut_power("ann", "LINK scene scan"))
    send_and_cut_power("ann", "SIZE scan 5")
    for verb in ["DECLINE", "CONFIRM"] {
      handoff = id_in(send_and_cut_power("ann", "PASS scan bo"))
      send_and_cut_power("bo", "{verb} {handoff}")
    }

    send_and_cut_power("bo", "HOLD scene")
    send_and_cut_power("bo", "WRAP take/ {id_in(send_and_cut_power("bo", "REGISTER take/frame"))}")
    send_and_cut_power("ann", "RELEASE {scan}")
    send_and_cut_power("ann", "UNLINK scene scan {link}")
    for order in ["RETIRE bo", "CONDEMN scan", "FORGET scan", "RETIRE ann", "SWEEP /"] {
      send_and_cut_power("operator", order)
    }
  })
}

test "whatever fails during a hold, a later one gets a newer id" {
  with_server(() => {
    first = create("ann", "REGISTER frame")
    reply = simulate(() => send("ann", "HOLD frame"))
    power_loss()
    move_clock(-1h)
    restart(["ann"])
    newest = create("ann", "HOLD frame")
    expect newest > if reply.starts_with("OK ") { id_in(reply) } else { first }
  })
}

test "a hold that may have been saved can't turn up on a condemned asset" {
  with_server(() => {
    register_unused("frame")
    set_disk_fault(:error)
    expect send("bo", "HOLD frame") == "ERR uncertain"
    set_disk_fault(:ok)
    expect send("operator", "CONDEMN frame") == "OK 1\nframe"

    power_loss()
    restart()
    expect send("operator", "REFERENCES bo") == "OK 0"
    expect send("operator", "CONDEMNED") == "OK 1\nframe"
  })
}

test "a release from before a power cut can't cancel a newer reference, even if the clock goes back" {
  with_server(() => {
    older = create("ann", "REGISTER frame")
    expect send("ann", "RELEASE {older}") == "OK"
    power_loss()
    move_clock(-1h)
    restart()
    newer = create("ann", "HOLD frame")
    expect send("ann", "RELEASE {older}") == "ERR stale"
    expect send("ann", "WHY frame") == "OK 1\nhold {newer} ann frame"
  })
}

test "ids keep rising after a clock that was years fast is put right" {
  restarts = each(false, true)
  with_server(() => {
    move_clock(24h * 3_650)
    older = create("ann", "REGISTER frame")
    move_clock(-24h * 3_650)
    if restarts {
      send_sigterm()
      restart()
    }

    expect create("ann", "HOLD frame") > older
  })
}

test "whatever fails during a handoff, the asset is kept and each answered step is saved" {
  with_server(() => {
    own = create("ann", "REGISTER frame")
    (passed, released) = simulate(() => {
      reply = send("ann", "PASS frame bo")
      (reply, reply.starts_with("OK ") and send("ann", "RELEASE {own}") == "OK")
    })

    power_loss()
    restart(["operator"])
    expect send("operator", "UNUSED") == "OK 0"
    lines = listing("REFERENCES ann")
    if passed.starts_with("OK ") { expect lines.has("handoff {id_in(passed)} ann bo frame") }
    if passed == "ERR unsaved" { expect lines == ["hold {own} ann frame"] }
    if released { expect lines.size == 1 }
  })
}

test "whatever fails, a group is condemned whole or not at all" {
  order = each("CONDEMN frame", "SWEEP /")
  with_server(() => {
    register_unused("frame")
    scene = create("ann", "REGISTER scene")
    create("ann", "LINK scene frame")
    expect send("ann", "RELEASE {scene}") == "OK"
    reply = simulate(() => send("operator", order))
    wait(10s)  // If its connection was reset, the order may still be on its way to the disk.

    reconnect(["operator"])
    both = "OK 2\nframe\nscene"
    listings = [send("operator", "CONDEMNED"), send("operator", "UNUSED")]
    expect listings == [both, "OK 0"]
      or (listings == ["OK 0", both] and not reply.starts_with("OK"))
  })
}

test "whatever fails, a folder is wrapped whole or not at all" {
  with_server(() => {
    create("ann", "REGISTER take/1")
    last = create("ann", "REGISTER take/2")
    reply = simulate(() => send("ann", "WRAP take/ {last}"))

    power_loss()
    restart(["operator"])
    unused = send("operator", "UNUSED")
    expect (unused == "OK 2\ntake/1\ntake/2" and reply != "ERR unsaved")
      or (unused == "OK 0" and not reply.starts_with("OK"))
  })
}

test "a WRAP from before a power cut can't cancel a handoff that was confirmed after its hold" {
  with_server(() => {
    create("ann", "REGISTER frame")
    handoffs = List.filled_by(2, _ => create("ann", "PASS frame bo"))
    last = create("bo", "HOLD frame")
    for id in handoffs {
      expect send("bo", "CONFIRM {id}") == "OK"
      power_loss()
      move_clock(-1h)
      restart()
    }

    expect send("bo", "WRAP / {last}") == "OK 1"
    expect listing("REFERENCES bo") == handoffs.map(id => "hold {id} bo frame")
  })
}

test "a release that can't be saved doesn't make an asset unused" {
  with_server(() => {
    id = create("ann", "REGISTER frame")
    set_disk_fault(:full)
    expect send("ann", "RELEASE {id}") == "ERR unsaved"
    expect send("operator", "UNUSED") == "OK 0"

    set_disk_fault(:ok)
    expect send("ann", "RELEASE {id}") == "OK"
    expect send("operator", "UNUSED") == "OK 1\nframe"
  })
}

test "a line that's cut off isn't taken for a request about a shorter name" {
  with_server(() => {
    register_unused("frame1")
    _ = write_bytes("operator", "CONDEMN frame1", 1s)
    close("operator")
    wait(1s)
    expect send("ann", "CONDEMNED") == "OK 0"
  })
}

// Has the workstation ask for more listings than the network holds, and read none of them.
fn stop_reading(name: Str) {
  // A listing has to be over 64 KB, or the connection's buffer takes it and its turn is over.
  asset = "x".repeat(255)
  create(name, "REGISTER {asset}")
  expect send(name, List.filled(250, "HOLD {asset}").join("\n")).lines().size == 250

  // The slow disk delays the replies until it has stopped listening for them.
  set_disk_fault(:slow(1s))
  _ = write_bytes(name, "REGISTER scan\n" + "REFERENCES {name}\n".repeat(2_000), 100ms)
  wait(5s)
  set_disk_fault(:ok)
}

test "a client that stops reading holds up no change, and its own machine's queries only for a while" {
  with_server(() => {
    stop_reading("ann")
    create("bo", "REGISTER frame")
    expect write_bytes("bo", "UNUSED\n", 40s).bytes() == "ERR busy\n"
    wait(2m)
    expect send("bo", "UNUSED") == "OK 0"
  })
}

test "a reply isn't held back while the request after it waits for the disk" {
  first = each("HOLD frame", "HOLD missing", "UNUSED")
  with_server(() => {
    create("ann", "REGISTER frame")
    set_disk_fault(:slow(1s))
    expect send("ann", "{first}\nREGISTER scan").lines().size == 1
  })
}

test "a saved change is answered while the query after it waits for its turn" {
  with_server(() => {
    stop_reading("ann")
    reply = write_bytes("bo", "REGISTER frame\nUNUSED\n", 1s)
    expect reply.bytes().starts_with("OK ")
  })
}

// ## Restoring a backup

type Backup = Map<Text, List<u8>>

// Stops the server, copies its data folder, and starts it again.
fn back_up(names: [Str] = callers) -> Backup {
  send_sigterm()
  var backup = scenarios.main_host().edit_disk(disk => copy disk.files)
  backup.retain((path, _) => path.starts_with("data/"))
  restart(names)
  backup
}

// Stops the server, and replaces its data folder with the copy.
fn put_back(backup: Backup) {
  send_sigterm()
  scenarios.main_host()
    .edit_disk(disk => disk.files.retain((path, _) => not path.starts_with("data/")))
  for path, contents in backup { scenarios.write_file(path, contents) }
}

fn restore(backup: Backup, names: [Str] = callers) {
  put_back(backup)
  restart(names, is_restored: true)
}

test "an asset that was picked up since the backup isn't offered for deletion" {
  request = each("UNUSED", "WHY frame", "CONDEMN frame")
  with_server(() => {
    register_unused("frame")
    backup = back_up()
    create("bo", "HOLD frame")
    expect send("operator", "CONDEMN frame") == "ERR in_use"

    restore(backup)
    expect send("operator", request) == "ERR recovering"
  })
}

test "a name that has been given to a new file since the backup isn't listed as condemned" {
  with_server(() => {
    register_unused("frame")
    expect send("operator", "CONDEMN frame") == "OK 1\nframe"
    backup = back_up()
    expect send("operator", "FORGET frame") == "OK"
    create("ann", "REGISTER frame")

    restore(backup)
    expect send("operator", "CONDEMNED") == "ERR recovering"
  })
}

test "a studio catches up after a restore, through a crash and changes to its tokens file" {
  first: [Str] = ["ann", "bo", "operator"]
  with_callers(first, () => {
    // Ann's and Bo's latest work is lost.
    for asset in ["a.exr", "b.exr", "c.exr"] { register_unused(asset) }
    expect send("operator", "CONDEMN c.exr") == "OK 1\nc.exr"
    backup = back_up(first)
    create("bo", "HOLD a.exr")
    expect send("operator", "FORGET c.exr") == "OK"
    create("ann", "REGISTER c.exr")
    restore(backup, first)
    for request in ["UNUSED", "CONDEMNED", "CONDEMN a.exr", "CONDEMN nothing.exr", "WHY a.exr"] {
      expect send("operator", request) == "ERR recovering"
    }

    expect send("operator", "WHY nothing.exr") == "ERR missing"
    expect statuses() == ["ann recovering 0", "bo recovering 0"]

    // Bo catches up.
    hold = create("bo", "HOLD a.exr")
    expect send("bo", "WHY a.exr") == "OK 1\nhold {hold} bo a.exr"
    for _ in 0..2 { expect send("bo", "READY") == "OK" }
    expect send("operator", "READY") == "ERR forbidden"
    expect send("operator", "UNUSED") == "ERR recovering"

    // A crash ends nobody's recovery, and starts nobody's.
    kill()
    restart(first)
    expect statuses() == ["ann recovering 0", "bo active 1"]
    expect send("operator", "CONDEMN b.exr") == "ERR recovering"

    // Ann catches up, once the name of her new file has been freed.
    expect send("ann", "REGISTER c.exr") == "ERR condemned"
    expect send("operator", "FORGET c.exr") == "OK"
    create("ann", "REGISTER c.exr")
    expect send("ann", "READY") == "OK"
    expect send("operator", "UNUSED") == "OK 1\nb.exr"
    expect send("operator", "CONDEMNED") == "OK 0"
    expect send("operator", "CONDEMN a.exr") == "ERR in_use"

    // Cy is new at the next restore, and is waited for until it's retired.
    scenarios.write_file("tokens", tokens_for(callers))
    restart(first, is_restored: true)
    expect statuses() == ["ann recovering 1", "bo recovering 1", "cy recovering 0"]
    create("bo", "PASS a.exr cy")
    send_ready(["ann", "bo"])
    expect send("operator", "UNUSED") == "ERR recovering"
    expect send("operator", "RETIRE cy") == "OK 1"
    expect send("operator", "UNUSED") == "OK 1\nb.exr"

    // Cy stays retired at the one after.
    restart(first, is_restored: true)
    expect statuses() == ["ann recovering 1", "bo recovering 1", "cy retired 0"]
    send_ready(["ann", "bo"])
    expect send("operator", "CONDEMN b.exr") == "OK 1\nb.exr"

    // Di is new at an ordinary start.
    scenarios.write_file("tokens", tokens_for(["ann", "bo", "cy", "di", "operator"]))
    restart(first)
    expect statuses() == ["ann active 1", "bo active 1", "cy retired 0", "di active 0"]
    expect send("operator", "CONDEMNED") == "OK 1\nb.exr"
  })
}

test "a workstation with no token is waited for all year, but one that's added later isn't" {
  with_server(() => {
    scenarios.write_file("tokens", tokens_for(["ann", "operator"]))
    restart(["ann", "operator"], is_restored: true)
    expect send("ann", "READY") == "OK"
    wait(1h, jumps: 10)
    move_clock(24h * 365)
    scenarios.write_file("tokens", tokens_for(["di", "operator"]))
    restart(["operator"])
    expect statuses() == ["ann active 0", "bo recovering 0", "cy recovering 0", "di active 0"]
    expect send("operator", "UNUSED") == "ERR recovering"
  })
}

test "an order that races with the last workstations to catch up never takes what they declare" {
  with_server(() => {
    register_unused("frame")
    restart(is_restored: true)
    expect send("cy", "READY") == "OK"
    replies = race([
      ("ann", "READY"),
      ("bo", "HOLD frame\nREADY"),
      ("cy", "UNUSED"),
      ("operator", "CONDEMN frame"),
    ])
    expect replies[2] is "ERR recovering" | "OK 0"
    expect replies[3] is "ERR recovering" | "ERR in_use"
    expect statuses() == ["ann active 0", "bo active 1", "cy active 0"]
  })
}

test "whatever fails during a start with --restored, it only serves once all are recovering" {
  with_server(() => {
    register_unused("frame")
    send_sigterm()
    simulate(() => start(command_line(is_restored: true)))
    reconnect()
    expect send("operator", "UNUSED") == "ERR recovering"

    power_loss()
    restart()
    expect statuses() == ["ann recovering 0", "bo recovering 0", "cy recovering 0"]
  })
}

test "a start with --restored that can't be saved serves nobody" {
  fault: scenarios.DiskFault = each(:full, :error)
  with_server(() => {
    send_sigterm()
    set_disk_fault(fault)
    run = scenarios.run_command(command_line(is_restored: true).join(" "))
    expect run.exit_code == 1 and run.stdout == ""
  })
}

test "READY only counts once it's saved, and then survives a power cut" {
  with_callers(["ann", "operator"], () => {
    restart(["ann", "operator"], is_restored: true)
    set_disk_fault(:full)
    expect send("ann", "READY") == "ERR unsaved"
    expect send("operator", "UNUSED") == "ERR recovering"

    set_disk_fault(:ok)
    expect send("ann", "READY") == "OK"
    power_loss()
    restart(["ann", "operator"])
    expect send("operator", "UNUSED") == "OK 0"
  })
}

test "a release of a reference that a restore lost can't cancel the one that's declared again" {
  with_server(() => {
    // The clock was fast, so it's now behind the ids in the backup, and can't tell new ones apart.
    move_clock(24h)
    register_unused("frame")
    move_clock(-24h)
    backup = back_up()
    lost = create("bo", "HOLD frame")
    restore(backup)
    newer = create("bo", "HOLD frame")
    expect send("bo", "RELEASE {lost}") == "ERR stale"
    expect send("bo", "WHY frame") == "OK 1\nhold {newer} bo frame"
  })
}

test "with DATA_THERE=1, the server refuses a missing data folder" {
  with_server(() => {
    start(["DATA_THERE=1"])
    reconnect()
    put_back(Map())
    run = scenarios.run_command("DATA_THERE=1 {command_line().join(" ")}")
    expect run.exit_code == 2 and run.stderr.contains("DATA_THERE")
  })
}

// ## Clearing up

// Leaves Bo holding a.exr, Ann holding c.exr, b.exr condemned and Cy retired.
fn set_up_studio() {
  create("bo", "REGISTER a.exr")
  create("ann", "REGISTER c.exr")
  register_unused("b.exr")
  expect listing("CONDEMN b.exr") == ["b.exr"]
  expect send("operator", "RETIRE cy") == "OK 0"
}

// Ann sizes and links an episode, passes its cut to Bo, and lets go of it all.
fn shoot_episode() {
  var holds: List<Text> = [create("ann", "REGISTER ep1/cut")]
  sizes = [
    ("ep1/sh1/take", 1),
    ("ep1/sh1/1.exr", 20),
    ("ep1/sh1/2.exr", 300),
    ("ep1/sh2/1.exr", 9),
    ("ep10/promo", 50_000),
    ("sets/kitchen", 600_000),
  ]
  for (asset, bytes) in sizes {
    holds.push(create("ann", "REGISTER {asset}"))
    expect send("ann", "SIZE {asset} {bytes}") == "OK"
  }

  expect send("ann", "SIZE ep1/sh2/1.exr 4000") == "OK"
  links = [
    "ep1/sh1/take ep1/sh1/1.exr",
    "ep1/sh1/take ep1/sh1/2.exr",
    "ep1/sh1/take sets/kitchen",
    "ep1/sh1/1.exr ep1/sh1/take",
    "ep10/promo ep1/sh1/2.exr",
    "ep1/cut ep1/sh2/1.exr",
  ]
  for ends in links { create("ann", "LINK {ends}") }
  create("ann", "PASS ep1/cut bo")
  for id in holds { expect send("ann", "RELEASE {id}") == "OK" }
}

test "a studio sees where its space goes and clears it, through a crash and a restore" {
  remaining: [Str] = ["ann", "bo", "di", "operator"]
  with_callers(["ann", "bo", "cy", "di", "operator"], () => {
    set_up_studio()
    shoot_episode()
    for bytes in ["-1", "1000000000000000"] {
      expect send("ann", "SIZE c.exr {bytes}") == "ERR invalid"
    }

    expect send("ann", "SIZE a.exr 5") == "ERR not_held"
    expect send("ann", "SIZE b.exr 5") == "ERR condemned"
    expect send("ann", "SIZE nothing 5") == "ERR missing"
    expect send("operator", "SIZE c.exr 5") == "ERR forbidden"
    expect send("bo", "SIZE a.exr 0") == "OK"
    expect send("bo", "SIZE ep1/cut 5") == "ERR not_held"

    expect listing("SPACE /")
      == ["/ 4000 650321 0 3", "ep1/ 4000 321 0 1", "ep10/ 0 50000 0 0", "sets/ 0 600000 0 0"]
    expect listing("SPACE ep2/") == ["ep2/ 0 0 0 0"]
    for query in ["SPACE ep1", "UNUSED ep1//"] { expect send("ann", query) == "ERR invalid" }
    expect listing("UNUSED ep1/") == ["ep1/sh1/1.exr", "ep1/sh1/2.exr", "ep1/sh1/take"]

    // Bo keeps the cut's frame alone, until Di holds it too.
    expect listing("KEEPS bo") == ["a.exr 0", "ep1/cut unsized", "ep1/sh2/1.exr 4000"]
    expect listing("KEEPS") == ["ann 1 0", "bo 3 4000", "di 0 0"]
    create("di", "HOLD ep1/sh2/1.exr")
    expect listing("KEEPS") == ["ann 1 0", "bo 2 0", "di 0 0"]
    expect listing("KEEPS cy") == []
    expect send("ann", "KEEPS zed") == "ERR missing"

    // A sweep spares the frame that the promo uses.
    since = checkpoint()
    expect send("ann", "SWEEP ep1/") == "ERR forbidden"
    expect listing("SWEEP ep1/") == ["ep1/sh1/1.exr", "ep1/sh1/take"]
    expect since.log_lines() == [`"operator" ordered sweep("ep1/")`]
    expect listing("SWEEP ep1/") == []
    expect listing("UNUSED") == ["ep1/sh1/2.exr", "ep10/promo", "sets/kitchen"]
    expect send("di", "HOLD ep1/sh1/take") == "ERR condemned"

    // Sizes survive a crash, and end with FORGET.
    kill()
    restart(remaining)
    expect listing("CONDEMNED ep1/") == ["ep1/sh1/1.exr", "ep1/sh1/take"]
    expect listing("SPACE ep1/")
      == ["ep1/ 4000 300 21 1", "ep1/sh1/ 0 300 21 0", "ep1/sh2/ 4000 0 0 0"]
    expect send("operator", "FORGET ep1/sh1/1.exr") == "OK"
    create("di", "REGISTER ep1/sh1/1.exr")
    expect listing("SPACE ep1/sh1/") == ["ep1/sh1/ 0 300 1 1"]

    // Of these requests, only SIZE works during a recovery.
    restart(remaining, is_restored: true)
    for request in [
      "SPACE /", "UNUSED ep2/", "CONDEMNED ep1/", "SWEEP ep2/", "KEEPS", "KEEPS zed",
    ] {
      expect send("operator", request) == "ERR recovering"
    }

    expect send("ann", "SWEEP ep2/") == "ERR forbidden"
    expect send("operator", "SWEEP ep2") == "ERR invalid"
    expect send("di", "SIZE ep1/sh1/1.exr 999999999999999") == "OK"
    send_ready(["ann", "bo", "di"])
    expect listing("KEEPS di") == ["ep1/sh1/1.exr 999999999999999"]

    expect send("operator", "RETIRE bo") == "OK 2"
    expect listing("SWEEP /") == ["a.exr", "ep1/cut", "ep1/sh1/2.exr", "ep10/promo", "sets/kitchen"]
    expect listing("KEEPS") == ["ann 1 0", "di 2 1000000000003999"]
    expect listing("SPACE /") == [
      "/ 1000000000003999 0 650301 3",
      "ep1/ 1000000000003999 0 301 1",
      "ep10/ 0 0 50000 0",
      "sets/ 0 0 600000 0",
    ]
  })
}

test "a studio wraps its finished takes, through a crash and a restore" {
  names: [Str] = ["ann", "di", "operator"]
  with_callers(names, () => {
    still = create("ann", "REGISTER c.exr")
    for asset in ["ep1/sh2/1.exr", "ep1/sh1/1.exr"] { create("di", "REGISTER {asset}") }

    // Ann shoots two takes, and passes the first to Di.
    create("ann", "REGISTER ep2/sh1/take")
    for (asset, bytes) in [("ep2/sh1/1.exr", 20), ("ep2/sh1/raw/1.cr3", 300)] {
      create("ann", "REGISTER {asset}")
      expect send("ann", "SIZE {asset} {bytes}") == "OK"
    }

    next_take = create("ann", "REGISTER ep2/sh10/1.exr")
    create("ann", "LINK ep2/sh1/take ep2/sh1/1.exr")
    last = create("ann", "HOLD ep2/sh1/1.exr")
    handoff = create("ann", "PASS ep2/sh1/take di")
    expect send("operator", "WRAP ep2/sh1/ {last}") == "ERR forbidden"
    expect send("ann", "WRAP ep2/sh1 {last}") == "ERR invalid"
    expect send("ann", "WRAP ep2/sh10/ {last}") == "ERR stale"
    expect send("di", "WRAP ep2/sh1/ {last}") == "ERR stale"
    expect send("di", "WRAP ep2/sh1/ {handoff}") == "ERR unconfirmed"
    expect listing("UNUSED") == []

    // She wraps the first, whose handoff keeps all but the raw frame.
    expect send("ann", "WRAP ep2/sh1/ {last}") == "OK 4"
    expect listing("REFERENCES ann") == [
      "hold {still} ann c.exr",
      "hold {next_take} ann ep2/sh10/1.exr",
      "handoff {handoff} ann di ep2/sh1/take",
    ]
    expect listing("UNUSED") == ["ep2/sh1/raw/1.cr3"]
    expect listing("SPACE ep2/sh1/") == ["ep2/sh1/ 20 300 0 1", "ep2/sh1/raw/ 0 300 0 0"]

    kill()
    restart(names)
    for verb in ["WRAP ep2/sh1/", "RELEASE"] { expect send("ann", "{verb} {last}") == "ERR stale" }
    expect listing("UNUSED") == ["ep2/sh1/raw/1.cr3"]

    // Di wraps the episode while the second take is on its way to her.
    on_its_way = create("ann", "PASS ep2/sh10/1.exr di")
    expect send("di", "CONFIRM {handoff}") == "OK"
    expect send("di", "WRAP ep2/ {create("di", "REGISTER ep2/sh1/comp.exr")}") == "OK 2"
    expect listing("UNUSED")
      == ["ep2/sh1/1.exr", "ep2/sh1/comp.exr", "ep2/sh1/raw/1.cr3", "ep2/sh1/take"]
    expect send("di", "CONFIRM {on_its_way}") == "OK"

    // WRAP works during a recovery, and doesn't end it.
    restart(names, is_restored: true)
    expect send("di", "WRAP / {create("di", "HOLD c.exr")}") == "OK 4"
    expect statuses() == ["ann recovering 2", "di recovering 0"]
    send_ready(["ann", "di"])
    expect listing("UNUSED ep1/") == ["ep1/sh1/1.exr", "ep1/sh2/1.exr"]
    expect listing("KEEPS") == ["ann 2 0", "di 0 0"]
  })
}

// ## Ids after a restore

// Expects a listing of just this line, which has ID in place of its id, and returns that id.
fn listed_id(query: Str, line: Str) -> Text {
  lines = listing(query)
  id = lines[0].words().list()[1]
  expect lines == [line.replace("ID", id)]
  id
}

test "a release from before a restore is stale, even if the same backup is restored twice" {
  clock_error = each(0h, 24h)  // A clock that's behind the backup's ids can't tell restores apart.
  with_callers(ann_and_di, () => {
    move_clock(clock_error)
    hold = create("ann", "REGISTER f/1")
    create("ann", "REGISTER g/scene")
    register_unused("g/1")
    link = create("ann", "LINK g/scene g/1")
    move_clock(-clock_error)
    backup = back_up(ann_and_di)
    for request in ["HOLD f/1", "LINK g/scene g/1"] { create("ann", request) }

    var holds: List<Text> = [hold], links: List<Text> = [link]
    for _ in 0..2 {
      restore(backup, ann_and_di)
      send_ready(["ann", "di"])
      for id in holds {
        for verb in ["RELEASE", "WRAP f/"] { expect send("ann", "{verb} {id}") == "ERR stale" }
      }

      for id in links { expect send("ann", "UNLINK g/scene g/1 {id}") == "ERR stale" }
      for folder in ["f/", "g/"] { expect listing("SWEEP {folder}") == [] }
      holds.push(listed_id("WHY f/1", "hold ID ann f/1"))
      links.push(listed_id("LINKS g/scene", "link ID g/scene g/1"))
    }

    // An ordinary start changes no id.
    kill()
    restart(ann_and_di)
    expect Set.of(holds + links).size == 6
    expect send("ann", "RELEASE {holds[1]}") == "ERR stale"
    expect send("ann", "RELEASE {holds[2]}") == "OK"
    expect send("ann", "UNLINK g/scene g/1 {links[2]}") == "OK"
    for folder in ["f/", "g/"] { expect listing("SWEEP {folder}") == ["{folder}1"] }
  })
}

test "a handoff that a restore brings back is finished only by its new id" {
  with_callers(ann_and_di, () => {
    own = create("ann", "REGISTER t/take")
    earlier = create("ann", "PASS t/take di")
    expect send("ann", "RELEASE {own}") == "OK"
    backup = back_up(ann_and_di)
    expect send("di", "CONFIRM {earlier}") == "OK"
    expect send("di", "WRAP t/ {earlier}") == "OK 1"
    create("di", "REGISTER t/new")

    restore(backup, ann_and_di)
    create("di", "REGISTER t/new")
    for verb in ["CONFIRM", "DECLINE"] { expect send("di", "{verb} {earlier}") == "ERR stale" }
    renewed = listed_id("REFERENCES ann", "handoff ID ann di t/take")
    expect listing("REFERENCES di").has("handoff {renewed} ann di t/take")
    expect send("di", "CONFIRM {renewed}") == "OK"
    send_ready(["ann", "di"])
    expect send("di", "WRAP t/ {earlier}") == "ERR stale"
    expect listing("UNUSED t/") == []
    expect send("di", "RELEASE {renewed}") == "OK"
    expect listing("UNUSED t/") == ["t/take"]
  })
}

test "holds keep their order for WRAP through a restore" {
  with_callers(ann_and_di, () => {
    own = create("ann", "REGISTER w/1")
    handoff = create("ann", "PASS w/1 di")
    expect send("ann", "RELEASE {own}") == "OK"
    for request in ["REGISTER w/2", "CONFIRM {handoff}", "REGISTER w/3"] {
      expect send("di", request).starts_with("OK")
    }

    restart(ann_and_di, is_restored: true)
    create("di", "REGISTER w/4")
    send_ready(["ann", "di"])
    renewed = listed_id("WHY w/1", "hold ID di w/1")
    expect renewed != handoff
    expect send("di", "WRAP w/ {renewed}") == "OK 2"
    expect listing("UNUSED w/") == ["w/1", "w/2"]
  })
}

test "UNLINK checks its source and its caller's hold before an id that a restore made stale" {
  with_callers(ann_and_di, () => {
    for asset in ["k/a", "k/A"] { create("ann", "REGISTER {asset}") }
    link = create("ann", "LINK k/a k/A")
    restart(ann_and_di, is_restored: true)
    send_ready(["ann", "di"])
    expect send("di", "UNLINK k/none k/A {link}") == "ERR missing"
    expect send("di", "UNLINK k/a k/A {link}") == "ERR not_held"
    expect send("ann", "UNLINK k/a k/A {link}") == "ERR stale"
    expect listed_id("LINKS k/a", "link ID k/a k/A") != link
  })
}
