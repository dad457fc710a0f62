// Scenes in which a backup is put back, or the server is started with --restored.
import server/scenarios { kill, move_clock, power_loss, send_sigterm, set_disk_fault, start, wait }
import ./scenes {
  ann_and_di, callers, command_line, create, listing, race, reconnect, register_unused, restart,
  send, send_ready, statuses, tokens_for, with_callers, with_server,
}

with scenarios

type Backup = Map<Text, List<u8>>

// Stops the server, copies its data folder, and starts it again.
fn back_up(names: [Str] = callers) -> Backup {
  send_sigterm()
  var backup = scenarios.main_host().edit_disk(disk => copy disk.files)
  backup.retain((path, _) => path.starts_with("data/"))
  restart(names)
  backup
}

// Stops the server, and replaces its data folder with the copy.
fn put_back(backup: Backup) {
  send_sigterm()
  scenarios.main_host()
    .edit_disk(disk => disk.files.retain((path, _) => not path.starts_with("data/")))
  for path, contents in backup { scenarios.write_file(path, contents) }
}

fn restore(backup: Backup, names: [Str] = callers) {
  put_back(backup)
  restart(names, is_restored: true)
}

// Expects a listing of just this line, which has ID in place of its id, and returns that id.
fn listed_id(query: Str, line: Str) -> Text {
  lines = listing(query)
  id = lines[0].words().list()[1]
  expect lines == [line.replace("ID", id)]
  id
}

// ## Starting

test "whatever fails during a start with --restored, it only serves once all are recovering" {
  with_server(() => {
    register_unused("frame")
    send_sigterm()
    simulate(() => start(command_line(is_restored: true)))
    reconnect()
    expect send("operator", "UNUSED") == "ERR recovering"

    power_loss()
    restart()
    expect statuses() == ["ann recovering 0", "bo recovering 0", "cy recovering 0"]
  })
}

test "a start with --restored that can't be saved serves nobody" {
  fault: scenarios.DiskFault = each(:full, :error)
  with_server(() => {
    send_sigterm()
    set_disk_fault(fault)
    run = scenarios.run_command(command_line(is_restored: true).join(" "))
    expect run.exit_code == 1 and run.stdout == ""
  })
}

test "with DATA_THERE=1, the server refuses a missing data folder" {
  with_server(() => {
    start(["DATA_THERE=1"])
    reconnect()
    put_back(Map())
    run = scenarios.run_command("DATA_THERE=1 {command_line().join(" ")}")
    expect run.exit_code == 2 and run.stderr.contains("DATA_THERE")
  })
}

// ## Recovering

test "an asset that was picked up since the backup isn't offered for deletion" {
  request = each("UNUSED", "WHY frame", "CONDEMN frame")
  with_server(() => {
    register_unused("frame")
    backup = back_up()
    create("bo", "HOLD frame")
    expect send("operator", "CONDEMN frame") == "ERR in_use"

    restore(backup)
    expect send("operator", request) == "ERR recovering"
  })
}

test "a name that has been given to a new file since the backup isn't listed as condemned" {
  with_server(() => {
    register_unused("frame")
    expect send("operator", "CONDEMN frame") == "OK 1\nframe"
    backup = back_up()
    expect send("operator", "FORGET frame") == "OK"
    create("ann", "REGISTER frame")

    restore(backup)
    expect send("operator", "CONDEMNED") == "ERR recovering"
  })
}

test "a studio catches up after a restore, through a crash and changes to its tokens file" {
  first: [Str] = ["ann", "bo", "operator"]
  with_callers(first, () => {
    // Ann's and Bo's latest work is lost.
    for asset in ["a.exr", "b.exr", "c.exr"] { register_unused(asset) }
    expect send("operator", "CONDEMN c.exr") == "OK 1\nc.exr"
    backup = back_up(first)
    create("bo", "HOLD a.exr")
    expect send("operator", "FORGET c.exr") == "OK"
    create("ann", "REGISTER c.exr")
    restore(backup, first)
    for request in ["UNUSED", "CONDEMNED", "CONDEMN a.exr", "CONDEMN nothing.exr", "WHY a.exr"] {
      expect send("operator", request) == "ERR recovering"
    }

    expect send("operator", "WHY nothing.exr") == "ERR missing"
    expect statuses() == ["ann recovering 0", "bo recovering 0"]

    // Bo catches up.
    hold = create("bo", "HOLD a.exr")
    expect send("bo", "WHY a.exr") == "OK 1\nhold {hold} bo a.exr"
    for _ in 0..2 { expect send("bo", "READY") == "OK" }
    expect send("operator", "READY") == "ERR forbidden"
    expect send("operator", "UNUSED") == "ERR recovering"

    // A crash ends nobody's recovery, and starts nobody's.
    kill()
    restart(first)
    expect statuses() == ["ann recovering 0", "bo active 1"]
    expect send("operator", "CONDEMN b.exr") == "ERR recovering"

    // Ann catches up, once the name of her new file has been freed.
    expect send("ann", "REGISTER c.exr") == "ERR condemned"
    expect send("operator", "FORGET c.exr") == "OK"
    create("ann", "REGISTER c.exr")
    expect send("ann", "READY") == "OK"
    expect send("operator", "UNUSED") == "OK 1\nb.exr"
    expect send("operator", "CONDEMNED") == "OK 0"
    expect send("operator", "CONDEMN a.exr") == "ERR in_use"

    // Cy is new at the next restore, and is waited for until it's retired.
    scenarios.write_file("tokens", tokens_for(callers))
    restart(first, is_restored: true)
    expect statuses() == ["ann recovering 1", "bo recovering 1", "cy recovering 0"]
    create("bo", "PASS a.exr cy")
    send_ready(["ann", "bo"])
    expect send("operator", "UNUSED") == "ERR recovering"
    expect send("operator", "RETIRE cy") == "OK 1"
    expect send("operator", "UNUSED") == "OK 1\nb.exr"

    // Cy stays retired at the one after.
    restart(first, is_restored: true)
    expect statuses() == ["ann recovering 1", "bo recovering 1", "cy retired 0"]
    send_ready(["ann", "bo"])
    expect send("operator", "CONDEMN b.exr") == "OK 1\nb.exr"

    // Di is new at an ordinary start.
    scenarios.write_file("tokens", tokens_for(["ann", "bo", "cy", "di", "operator"]))
    restart(first)
    expect statuses() == ["ann active 1", "bo active 1", "cy retired 0", "di active 0"]
    expect send("operator", "CONDEMNED") == "OK 1\nb.exr"
  })
}

test "a workstation with no token is waited for all year, but one that's added later isn't" {
  with_server(() => {
    scenarios.write_file("tokens", tokens_for(["ann", "operator"]))
    restart(["ann", "operator"], is_restored: true)
    expect send("ann", "READY") == "OK"
    wait(1h, jumps: 10)
    move_clock(24h * 365)
    scenarios.write_file("tokens", tokens_for(["di", "operator"]))
    restart(["operator"])
    expect statuses() == ["ann active 0", "bo recovering 0", "cy recovering 0", "di active 0"]
    expect send("operator", "UNUSED") == "ERR recovering"
  })
}

test "an order that races with the last workstations to catch up never takes what they declare" {
  with_server(() => {
    register_unused("frame")
    restart(is_restored: true)
    expect send("cy", "READY") == "OK"
    replies = race([
      ("ann", "READY"),
      ("bo", "HOLD frame\nREADY"),
      ("cy", "UNUSED"),
      ("operator", "CONDEMN frame"),
    ])
    expect replies[2] is "ERR recovering" | "OK 0"
    expect replies[3] is "ERR recovering" | "ERR in_use"
    expect statuses() == ["ann active 0", "bo active 1", "cy active 0"]
  })
}

test "READY only counts once it's saved, and then survives a power cut" {
  with_callers(["ann", "operator"], () => {
    restart(["ann", "operator"], is_restored: true)
    set_disk_fault(:full)
    expect send("ann", "READY") == "ERR unsaved"
    expect send("operator", "UNUSED") == "ERR recovering"

    set_disk_fault(:ok)
    expect send("ann", "READY") == "OK"
    power_loss()
    restart(["ann", "operator"])
    expect send("operator", "UNUSED") == "OK 0"
  })
}

// ## Ids

test "a release of a reference that a restore lost can't cancel the one that's declared again" {
  with_server(() => {
    // The clock was fast, so it's now behind the ids in the backup, and can't tell new ones apart.
    move_clock(24h)
    register_unused("frame")
    move_clock(-24h)
    backup = back_up()
    lost = create("bo", "HOLD frame")
    restore(backup)
    newer = create("bo", "HOLD frame")
    expect send("bo", "RELEASE {lost}") == "ERR stale"
    expect send("bo", "WHY frame") == "OK 1\nhold {newer} bo frame"
  })
}

test "a release from before a restore is stale, even if the same backup is restored twice" {
  clock_error = each(0h, 24h)  // A clock that's behind the backup's ids can't tell restores apart.
  with_callers(ann_and_di, () => {
    move_clock(clock_error)
    hold = create("ann", "REGISTER f/1")
    create("ann", "REGISTER g/scene")
    register_unused("g/1")
    link = create("ann", "LINK g/scene g/1")
    move_clock(-clock_error)
    backup = back_up(ann_and_di)
    for request in ["HOLD f/1", "LINK g/scene g/1"] { create("ann", request) }

    var holds: List<Text> = [hold], links: List<Text> = [link]
    for _ in 0..2 {
      restore(backup, ann_and_di)
      send_ready(["ann", "di"])
      for id in holds {
        for verb in ["RELEASE", "WRAP f/"] { expect send("ann", "{verb} {id}") == "ERR stale" }
      }

      for id in links { expect send("ann", "UNLINK g/scene g/1 {id}") == "ERR stale" }
      for folder in ["f/", "g/"] { expect listing("SWEEP {folder}") == [] }
      holds.push(listed_id("WHY f/1", "hold ID ann f/1"))
      links.push(listed_id("LINKS g/scene", "link ID g/scene g/1"))
    }

    // An ordinary start changes no id.
    kill()
    restart(ann_and_di)
    expect Set.of(holds + links).size == 6
    expect send("ann", "RELEASE {holds[1]}") == "ERR stale"
    expect send("ann", "RELEASE {holds[2]}") == "OK"
    expect send("ann", "UNLINK g/scene g/1 {links[2]}") == "OK"
    for folder in ["f/", "g/"] { expect listing("SWEEP {folder}") == ["{folder}1"] }
  })
}

test "a handoff that a restore brings back is finished only by its new id" {
  with_callers(ann_and_di, () => {
    own = create("ann", "REGISTER t/take")
    earlier = create("ann", "PASS t/take di")
    expect send("ann", "RELEASE {own}") == "OK"
    backup = back_up(ann_and_di)
    expect send("di", "CONFIRM {earlier}") == "OK"
    expect send("di", "WRAP t/ {earlier}") == "OK 1"
    create("di", "REGISTER t/new")

    restore(backup, ann_and_di)
    create("di", "REGISTER t/new")
    for verb in ["CONFIRM", "DECLINE"] { expect send("di", "{verb} {earlier}") == "ERR stale" }
    renewed = listed_id("REFERENCES ann", "handoff ID ann di t/take")
    expect listing("REFERENCES di").has("handoff {renewed} ann di t/take")
    expect send("di", "CONFIRM {renewed}") == "OK"
    send_ready(["ann", "di"])
    expect send("di", "WRAP t/ {earlier}") == "ERR stale"
    expect listing("UNUSED t/") == []
    expect send("di", "RELEASE {renewed}") == "OK"
    expect listing("UNUSED t/") == ["t/take"]
  })
}

test "holds keep their order for WRAP through a restore" {
  with_callers(ann_and_di, () => {
    own = create("ann", "REGISTER w/1")
    handoff = create("ann", "PASS w/1 di")
    expect send("ann", "RELEASE {own}") == "OK"
    for request in ["REGISTER w/2", "CONFIRM {handoff}", "REGISTER w/3"] {
      expect send("di", request).starts_with("OK")
    }

    restart(ann_and_di, is_restored: true)
    create("di", "REGISTER w/4")
    send_ready(["ann", "di"])
    renewed = listed_id("WHY w/1", "hold ID di w/1")
    expect renewed != handoff
    expect send("di", "WRAP w/ {renewed}") == "OK 2"
    expect listing("UNUSED w/") == ["w/1", "w/2"]
  })
}

test "UNLINK checks its source and its caller's hold before an id that a restore made stale" {
  with_callers(ann_and_di, () => {
    for asset in ["k/a", "k/A"] { create("ann", "REGISTER {asset}") }
    link = create("ann", "LINK k/a k/A")
    restart(ann_and_di, is_restored: true)
    send_ready(["ann", "di"])
    expect send("di", "UNLINK k/none k/A {link}") == "ERR missing"
    expect send("di", "UNLINK k/a k/A {link}") == "ERR not_held"
    expect send("ann", "UNLINK k/a k/A {link}") == "ERR stale"
    expect listed_id("LINKS k/a", "link ID k/a k/A") != link
  })
}
