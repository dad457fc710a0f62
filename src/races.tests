// Scenes in which several callers act at once.
import server/scenarios
import ./helpers { id_in }
import ./scenes { create, listing, race, register_unused, send, token_of, with_server }

with scenarios

test "when an asset is picked up just as it's condemned, exactly one of the two succeeds" {
  pick_up = each("HOLD frame", "LINK scene frame")
  order = each("CONDEMN frame", "SWEEP /")
  with_server(() => {
    register_unused("frame")
    create("bo", "REGISTER scene")
    replies = race([("bo", pick_up), ("operator", order)])
    expect replies == ["ERR condemned", "OK 1\nframe"]
      or (replies[0].starts_with("OK ")
        and replies[1] == if order == "SWEEP /" { "OK 0" } else { "ERR in_use" })
  })
}

test "an asset is never unused while the sender's release races with the receipt" {
  with_server(() => {
    own = create("ann", "REGISTER frame")
    handoff = create("ann", "PASS frame bo")
    replies = race([
      ("ann", "RELEASE {own}"),
      ("bo", "CONFIRM {handoff}"),
      ("cy", "UNUSED"),
      ("operator", "CONDEMN frame"),
    ])
    expect replies == ["OK", "OK", "OK 0", "ERR in_use"]
  })
}

test "a WRAP that races with its workstation's newer holds never ends them" {
  with_server(() => {
    for program in ["viewer", "inbox"] { expect send(program, "AUTH {token_of("bo")}") == "OK" }
    own = create("ann", "REGISTER take/scan")
    handoff = create("ann", "PASS take/scan bo")
    create("bo", "REGISTER take/frame")
    last = create("bo", "REGISTER take/scene")
    replies = race([
      ("bo", "WRAP take/ {last}"),
      ("ann", "WRAP take/ {own}"),
      ("inbox", "CONFIRM {handoff}"),
      ("viewer", "HOLD take/frame"),
    ])
    expect replies[..3] == ["OK 2", "OK 1", "OK"]
    expect listing("REFERENCES bo")
      == ["hold {handoff} bo take/scan", "hold {id_in(replies[3])} bo take/frame"]
  })
}

test "requests that race with a retirement leave the retired workstation nothing" {
  with_server(() => {
    create("ann", "REGISTER frame")
    replies = race([("ann", "PASS frame bo"), ("bo", "HOLD frame"), ("operator", "RETIRE bo")])
    expect replies[2] == "OK {replies[..2].count(reply => reply != "ERR retired")}"
    expect send("operator", "REFERENCES bo") == "OK 0"
  })
}

test "a listing shows one moment, while a size and a retirement race with it" {
  with_server(() => {
    create("ann", "REGISTER frame")
    create("bo", "HOLD frame")
    expect send("ann", "SIZE frame 1") == "OK"
    replies = race([("bo", "SIZE frame 20"), ("operator", "RETIRE bo"), ("cy", "KEEPS")])
    expect replies[0] is "OK" | "ERR retired"
    after = "OK 2\nann 1 {if replies[0] == "OK" { 20 } else { 1 }}\ncy 0 0"
    expect replies[2] == "OK 3\nann 0 0\nbo 0 0\ncy 0 0" or replies[2] == after
    expect send("cy", "KEEPS") == after
  })
}
