// Scenes about tokens and roles.
import server/scenarios { checkpoint, power_loss, send_sigterm, write_bytes }
import ./scenes { create, reconnect, restart, send, token_of, tokens_file, with_server }

with scenarios

test "nothing is done for a caller without a valid token" {
  line = each("AUTH {token_of("stranger")}", "AUTH", "", "REGISTER frame")
  with_server(() => {
    reply = write_bytes("stranger", "{line}\nREGISTER frame\n", 1s)
    expect reply.bytes() == "ERR unauthorized\n" and reply.is_closed()
    expect send("ann", "REGISTER frame").starts_with("OK ")
  })
}

test "each role is kept to its own commands" {
  with_server(() => {
    expect send("operator", "REGISTER frame") == "ERR forbidden"
    expect send("operator", "READY") == "ERR forbidden"
    expect send("ann", "RETIRE bo") == "ERR forbidden"
    expect send("ann", "SWEEP /") == "ERR forbidden"
  })
}

test "an operator isn't a workstation" {
  with_server(() => {
    create("ann", "REGISTER k/a")
    expect send("ann", "PASS k/a operator") == "ERR missing"
    for verb in ["RETIRE", "REFERENCES", "KEEPS"] {
      expect send("operator", "{verb} operator") == "ERR missing"
    }
  })
}

test "no token is logged, saved or sent back, even one that's mistyped or sent twice" {
  with_server(() => {
    since = checkpoint()
    reconnect()
    create("ann", "REGISTER frame")
    expect send("operator", "RETIRE ann") == "OK 1"
    expect send("retired", "AUTH {token_of("ann")}") == "ERR retired"
    expect send("typist", "AUTH {token_of("bo")}x") == "ERR unauthorized"
    expect send("bo", "AUTH {token_of("bo")}") == "ERR syntax"
    send_sigterm()
    expect since.places_reached(token_of("")) == []
    expect scenarios.count_files_containing(token_of("")) == 1  // That's the tokens file.
  })
}

test "a retired workstation is refused on its open connection, and after a restart" {
  with_server(() => {
    expect send("operator", "RETIRE ann") == "OK 0"
    expect send("ann", "UNUSED") == "ERR retired"
    power_loss()
    restart(["operator"])
    expect send("ann-again", "AUTH {token_of("ann")}") == "ERR retired"
  })
}

test "a workstation whose token is taken away keeps its references until it's retired" {
  with_server(() => {
    id = create("ann", "REGISTER frame")
    send_sigterm()
    scenarios.write_file("tokens", tokens_file([("operator", 1)]))
    restart(["operator"])
    expect send("ann-again", "AUTH {token_of("ann")}") == "ERR unauthorized"
    expect send("operator", "WHY frame") == "OK 1\nhold {id} ann frame"
    expect send("operator", "RETIRE ann") == "OK 1"
    expect send("operator", "UNUSED") == "OK 1\nframe"
  })
}
