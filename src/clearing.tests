// Scenes in which a studio finishes its work and clears its disks.
import server/scenarios { checkpoint, kill }
import ./scenes {
  ann_and_di, create, listing, register_unused, restart, send, send_ready, statuses, with_callers,
  with_server,
}

with scenarios

test "SIZE takes a valid number, from a workstation that holds the asset" {
  with_server(() => {
    create("ann", "REGISTER cut")
    create("ann", "PASS cut bo")
    create("cy", "REGISTER scan")
    register_unused("board")
    expect listing("CONDEMN board") == ["board"]
    for bytes in ["-1", "1000000000000000"] {
      expect send("ann", "SIZE cut {bytes}") == "ERR invalid"
    }

    for name in ["bo", "cy"] { expect send(name, "SIZE cut 5") == "ERR not_held" }
    expect send("ann", "SIZE board 5") == "ERR condemned"
    expect send("ann", "SIZE nothing 5") == "ERR missing"
    expect send("operator", "SIZE cut 5") == "ERR forbidden"
    expect listing("SPACE /") == ["/ 0 0 0 3"]
  })
}

// Ann sizes and links an episode, passes its cut to Bo, and lets go of it all.
fn shoot_episode() {
  var holds: List<Text> = [create("ann", "REGISTER ep1/cut")]
  sizes = [
    ("ep1/sh1/take", 1),
    ("ep1/sh1/1.exr", 20),
    ("ep1/sh1/2.exr", 300),
    ("ep1/sh2/1.exr", 9),
    ("ep10/promo", 50_000),
    ("sets/kitchen", 600_000),
  ]
  for (asset, bytes) in sizes {
    holds.push(create("ann", "REGISTER {asset}"))
    expect send("ann", "SIZE {asset} {bytes}") == "OK"
  }

  expect send("ann", "SIZE ep1/sh2/1.exr 4000") == "OK"
  links = [
    "ep1/sh1/take ep1/sh1/1.exr",
    "ep1/sh1/take ep1/sh1/2.exr",
    "ep1/sh1/take sets/kitchen",
    "ep1/sh1/1.exr ep1/sh1/take",
    "ep10/promo ep1/sh1/2.exr",
    "ep1/cut ep1/sh2/1.exr",
  ]
  for ends in links { create("ann", "LINK {ends}") }
  create("ann", "PASS ep1/cut bo")
  for id in holds { expect send("ann", "RELEASE {id}") == "OK" }
}

test "a studio sees where its space goes and clears it, through a crash and a restore" {
  remaining: [Str] = ["ann", "bo", "di", "operator"]
  with_callers(["ann", "bo", "cy", "di", "operator"], () => {
    shoot_episode()

    // The totals also cover assets that are in no folder, whether empty, unsized or condemned.
    create("bo", "REGISTER animatic")
    expect send("bo", "SIZE animatic 0") == "OK"
    create("ann", "REGISTER credits")
    register_unused("board")
    expect listing("CONDEMN board") == ["board"]
    expect listing("SPACE /")
      == ["/ 4000 650321 0 3", "ep1/ 4000 321 0 1", "ep10/ 0 50000 0 0", "sets/ 0 600000 0 0"]
    expect listing("SPACE ep2/") == ["ep2/ 0 0 0 0"]
    for query in ["SPACE ep1", "UNUSED ep1//"] { expect send("ann", query) == "ERR invalid" }
    expect listing("UNUSED ep1/") == ["ep1/sh1/1.exr", "ep1/sh1/2.exr", "ep1/sh1/take"]

    // Bo keeps the cut's frame alone, until Di holds it too. Cy is retired, and keeps nothing.
    expect send("operator", "RETIRE cy") == "OK 0"
    expect listing("KEEPS bo") == ["animatic 0", "ep1/cut unsized", "ep1/sh2/1.exr 4000"]
    expect listing("KEEPS") == ["ann 1 0", "bo 3 4000", "di 0 0"]
    create("di", "HOLD ep1/sh2/1.exr")
    expect listing("KEEPS") == ["ann 1 0", "bo 2 0", "di 0 0"]
    expect listing("KEEPS cy") == []
    expect send("ann", "KEEPS zed") == "ERR missing"

    // A sweep spares the frame that the promo uses.
    since = checkpoint()
    expect send("ann", "SWEEP ep1/") == "ERR forbidden"
    expect listing("SWEEP ep1/") == ["ep1/sh1/1.exr", "ep1/sh1/take"]
    expect since.log_lines() == [`"operator" ordered sweep("ep1/")`]
    expect listing("SWEEP ep1/") == []
    expect listing("UNUSED") == ["ep1/sh1/2.exr", "ep10/promo", "sets/kitchen"]
    expect send("di", "HOLD ep1/sh1/take") == "ERR condemned"

    // Sizes survive a crash, and end with FORGET.
    kill()
    restart(remaining)
    expect listing("CONDEMNED ep1/") == ["ep1/sh1/1.exr", "ep1/sh1/take"]
    expect listing("SPACE ep1/")
      == ["ep1/ 4000 300 21 1", "ep1/sh1/ 0 300 21 0", "ep1/sh2/ 4000 0 0 0"]
    expect send("operator", "FORGET ep1/sh1/1.exr") == "OK"
    create("di", "REGISTER ep1/sh1/1.exr")
    expect listing("SPACE ep1/sh1/") == ["ep1/sh1/ 0 300 1 1"]

    // Of these requests, only SIZE works during a recovery.
    restart(remaining, is_restored: true)
    for request in [
      "SPACE /", "UNUSED ep2/", "CONDEMNED ep1/", "SWEEP ep2/", "KEEPS", "KEEPS zed",
    ] {
      expect send("operator", request) == "ERR recovering"
    }

    expect send("ann", "SWEEP ep2/") == "ERR forbidden"
    expect send("operator", "SWEEP ep2") == "ERR invalid"
    expect send("di", "SIZE ep1/sh1/1.exr 999999999999999") == "OK"
    send_ready(["ann", "bo", "di"])
    expect listing("KEEPS di") == ["ep1/sh1/1.exr 999999999999999"]

    expect send("operator", "RETIRE bo") == "OK 2"
    expect listing("SWEEP /")
      == ["animatic", "ep1/cut", "ep1/sh1/2.exr", "ep10/promo", "sets/kitchen"]
    expect listing("KEEPS") == ["ann 1 0", "di 2 1000000000003999"]
    expect listing("SPACE /") == [
      "/ 1000000000003999 0 650301 3",
      "ep1/ 1000000000003999 0 301 1",
      "ep10/ 0 0 50000 0",
      "sets/ 0 0 600000 0",
    ]
  })
}

test "a studio wraps its finished takes, through a crash and a restore" {
  with_callers(ann_and_di, () => {
    still = create("ann", "REGISTER c.exr")
    for asset in ["ep1/sh2/1.exr", "ep1/sh1/1.exr"] { create("di", "REGISTER {asset}") }

    // Ann shoots two takes, and passes the first to Di.
    create("ann", "REGISTER ep2/sh1/take")
    for (asset, bytes) in [("ep2/sh1/1.exr", 20), ("ep2/sh1/raw/1.cr3", 300)] {
      create("ann", "REGISTER {asset}")
      expect send("ann", "SIZE {asset} {bytes}") == "OK"
    }

    next_take = create("ann", "REGISTER ep2/sh10/1.exr")
    create("ann", "LINK ep2/sh1/take ep2/sh1/1.exr")
    last = create("ann", "HOLD ep2/sh1/1.exr")
    handoff = create("ann", "PASS ep2/sh1/take di")
    expect send("operator", "WRAP ep2/sh1/ {last}") == "ERR forbidden"
    expect send("ann", "WRAP ep2/sh1 {last}") == "ERR invalid"
    expect send("ann", "WRAP ep2/sh10/ {last}") == "ERR stale"
    expect send("di", "WRAP ep2/sh1/ {last}") == "ERR stale"
    expect send("di", "WRAP ep2/sh1/ {handoff}") == "ERR unconfirmed"
    expect listing("UNUSED") == []

    // She wraps the first, whose handoff keeps all but the raw frame.
    expect send("ann", "WRAP ep2/sh1/ {last}") == "OK 4"
    expect listing("REFERENCES ann") == [
      "hold {still} ann c.exr",
      "hold {next_take} ann ep2/sh10/1.exr",
      "handoff {handoff} ann di ep2/sh1/take",
    ]
    expect listing("UNUSED") == ["ep2/sh1/raw/1.cr3"]
    expect listing("SPACE ep2/sh1/") == ["ep2/sh1/ 20 300 0 1", "ep2/sh1/raw/ 0 300 0 0"]

    kill()
    restart(ann_and_di)
    for verb in ["WRAP ep2/sh1/", "RELEASE"] { expect send("ann", "{verb} {last}") == "ERR stale" }
    expect listing("UNUSED") == ["ep2/sh1/raw/1.cr3"]

    // Di wraps the episode while the second take is on its way to her.
    on_its_way = create("ann", "PASS ep2/sh10/1.exr di")
    expect send("di", "CONFIRM {handoff}") == "OK"
    expect send("di", "WRAP ep2/ {create("di", "REGISTER ep2/sh1/comp.exr")}") == "OK 2"
    expect listing("UNUSED")
      == ["ep2/sh1/1.exr", "ep2/sh1/comp.exr", "ep2/sh1/raw/1.cr3", "ep2/sh1/take"]
    expect send("di", "CONFIRM {on_its_way}") == "OK"

    // WRAP works during a recovery, and doesn't end it.
    restart(ann_and_di, is_restored: true)
    expect send("di", "WRAP / {create("di", "HOLD c.exr")}") == "OK 4"
    expect statuses() == ["ann recovering 2", "di recovering 0"]
    send_ready(["ann", "di"])
    expect listing("UNUSED ep1/") == ["ep1/sh1/1.exr", "ep1/sh2/1.exr"]
    expect listing("KEEPS") == ["ann 2 0", "di 0 0"]
  })
}

test "a chain that leaves its folder and comes back is kept while it's held, and then swept" {
  with_callers(ann_and_di, () => {
    register_unused("board")
    holds = ["t/take", "t/1", "u/scan", "t/2"].map(asset => create("di", "REGISTER {asset}"))
    for ends in ["t/take t/1", "t/1 u/scan", "u/scan t/2"] { create("di", "LINK {ends}") }
    for id in holds[1..] { expect send("di", "RELEASE {id}") == "OK" }
    for folder in ["t/", "u/"] { expect listing("UNUSED {folder}") == [] }
    for query in ["UNUSED", "UNUSED /"] { expect listing(query) == ["board"] }
    for folder in ["t/", "u/"] { expect listing("SWEEP {folder}") == [] }
    expect listing("SWEEP /") == ["board"]

    expect send("di", "RELEASE {holds[0]}") == "OK"
    expect listing("UNUSED t/") == ["t/1", "t/2", "t/take"]
    expect listing("UNUSED u/") == ["u/scan"]
    expect listing("SWEEP t/") == ["t/1", "t/take"]
    expect listing("SWEEP /") == ["t/2", "u/scan"]
  })
}
