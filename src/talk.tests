// Scenes about how a connection is read and answered.
import server/scenarios { close, set_disk_fault, wait, write_bytes }
import ./scenes {
  ann_and_di, create, listing, reconnect, register_unused, send, with_callers, with_server,
}

with scenarios

test "a line that isn't a command closes the connection, and the lines after it aren't run" {
  line = each("HELLO", "x".repeat(2_000))
  with_server(() => {
    reply = write_bytes("ann", "{line}\nREGISTER frame\n", 1s)
    expect reply.bytes() == "ERR syntax\n" and reply.is_closed()
    expect send("bo", "REGISTER frame").starts_with("OK ")
  })
}

test "blanks around a request's words are ignored, but the case of a name isn't" {
  with_server(() => {
    lower = create("ann", "  REGISTER\tk/a  \r")
    upper = create("ann", "REGISTER k/A")
    expect listing("WHY k/a") == ["hold {lower} ann k/a"]
    expect listing("WHY k/A") == ["hold {upper} ann k/A"]
    expect send("ann", "HOLD K/a") == "ERR missing"
  })
}

test "a malformed size changes nothing, and leaves the connection open" {
  with_server(() => {
    create("ann", "REGISTER k/a")
    create("ann", "REGISTER k/A")
    expect send("ann", "SIZE k/a 007") == "OK"
    expect send("ann", "SIZE k/a 1.5") == "ERR invalid"
    expect send("ann", "SPACE k/") == "OK 1\nk/ 7 0 0 1"
  })
}

test "a line that's cut off isn't taken for a request about a shorter name" {
  with_server(() => {
    register_unused("frame1")
    _ = write_bytes("operator", "CONDEMN frame1", 1s)
    close("operator")
    wait(1s)
    expect send("ann", "CONDEMNED") == "OK 0"
  })
}

test "a connection is closed silently after ten idle minutes, and its holds stay" {
  with_callers(ann_and_di, () => {
    hold = create("ann", "REGISTER k/a")
    create("ann", "REGISTER k/A")
    reconnect(["ann", "di"])
    wait(9m)
    expect send("di", "LINKS k/A") == "OK 0"

    wait(2m)
    heard = write_bytes("ann", "", 1s)
    expect heard.bytes() == "" and heard.is_closed()
    expect send("di", "WHY k/a") == "OK 1\nhold {hold} ann k/a"
  })
}

// ## Slow clients and slow requests

// Has the workstation ask for more listings than the network holds, and read none of them.
fn stop_reading(name: Str) {
  // A listing has to be over 64 KB, or the connection's buffer takes it and its turn is over.
  asset = "x".repeat(255)
  create(name, "REGISTER {asset}")
  expect send(name, List.filled(250, "HOLD {asset}").join("\n")).lines().size == 250

  // The slow disk delays the replies until it has stopped listening for them.
  set_disk_fault(:slow(1s))
  _ = write_bytes(name, "REGISTER scan\n" + "REFERENCES {name}\n".repeat(2_000), 100ms)
  wait(5s)
  set_disk_fault(:ok)
}

test "a client that stops reading holds up no change, and its own machine's queries only for a while" {
  with_server(() => {
    stop_reading("ann")
    create("bo", "REGISTER frame")
    expect write_bytes("bo", "UNUSED\n", 40s).bytes() == "ERR busy\n"
    wait(2m)
    expect send("bo", "UNUSED") == "OK 0"
  })
}

test "a reply isn't held back while the request after it waits for the disk" {
  first = each("HOLD frame", "HOLD missing", "UNUSED")
  with_server(() => {
    create("ann", "REGISTER frame")
    set_disk_fault(:slow(1s))
    expect send("ann", "{first}\nREGISTER scan").lines().size == 1
  })
}

test "a saved change is answered while the query after it waits for its turn" {
  with_server(() => {
    stop_reading("ann")
    reply = write_bytes("bo", "REGISTER frame\nUNUSED\n", 1s)
    expect reply.bytes().starts_with("OK ")
  })
}
