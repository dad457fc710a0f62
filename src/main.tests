// These tests run the real main on a simulated network, disk and clock.
import server/scenarios {
  checkpoint, close, power_loss, send_sigterm, move_clock, start, wait, write_bytes,
}
import ./helpers { id_in }

with scenarios

const arguments: [Str] = ["--listen", "127.0.0.1:8090", "--data", "data", "--tokens", "tokens"]
const callers: [Str] = ["ann", "bo", "cy", "operator"]

fn token_of(name: Str) -> Text { "a-token-just-for-{name}" }

fn tokens_file(roles: [(Str, Int)]) -> Text {
  roles.map(((name, role)) => "{name} {role} {token_of(name)}\n").join("")
}

// Runs the scenario with three workstations and an operator, each signed in on a connection that
// has its name.
fn with_server(scenario: fn()) {
  tokens = tokens_file([("ann", 0), ("bo", 0), ("cy", 0), ("operator", 1)])
  scenarios.run(main, settings: arguments, files: [("tokens", tokens)], () => {
    for name in callers { sign_in(name) }
    scenario()
  })
}

fn sign_in(name: Str) { expect send(name, "AUTH {token_of(name)}") == "OK" }

fn reconnect() {
  for name in callers {
    close(name)
    sign_in(name)
  }
}

// Sends a request on the named connection, which stays open. The reply is empty if none came.
fn send(connection: Str, request: Str) -> Text {
  write_bytes(connection, "{request}\n", 10s).bytes().utf8_lossy().trim_end()
}

test "a registered asset survives a power cut" {
  with_server(() => {
    expect send("ann", "REGISTER frame").starts_with("OK ")
    power_loss()
    start([])
    reconnect()
    expect send("ann", "REGISTER frame") == "ERR exists"
  })
}

test "a line that isn't a command closes the connection, and the lines after it aren't run" {
  line = each("HELLO", "x".repeat(2_000))
  with_server(() => {
    reply = write_bytes("ann", "{line}\nREGISTER frame\n", 1s)
    expect reply.bytes() == "ERR syntax\n" and reply.is_closed()
    expect send("bo", "REGISTER frame").starts_with("OK ")
  })
}

test "a shutdown doesn't wait for an idle client" {
  with_server(() => {
    expect send("ann", "REGISTER frame").starts_with("OK ")
    since = checkpoint()
    send_sigterm()
    expect since.exit_codes() == [0]
    expect checkpoint().at - since.at < 1_000
  })
}

test "nothing is done for a caller without a valid token" {
  line = each("AUTH {token_of("stranger")}", "AUTH", "", "REGISTER frame")
  with_server(() => {
    reply = write_bytes("stranger", "{line}\nREGISTER frame\n", 1s)
    expect reply.bytes() == "ERR unauthorized\n" and reply.is_closed()
    expect send("ann", "REGISTER frame").starts_with("OK ")
  })
}

test "each role is kept to its own commands" {
  with_server(() => {
    expect send("operator", "REGISTER frame") == "ERR forbidden"
    expect send("ann", "RETIRE bo") == "ERR forbidden"
  })
}

test "the server doesn't start if a caller's name or role is wrong" {
  tokens = each(
    tokens_file([("Ann", 0)]),
    tokens_file([("ann", 2)]),
    tokens_file([("ann", 0)]) + "ann 1 {token_of("another")}\n",
  )
  scenarios.run(main, autostart: false, files: [("tokens", tokens)], () => {
    expect scenarios.run_command(arguments.join(" ")).exit_code == 2
  })
}

test "a workstation keeps its references through a year of silence and a restart" {
  with_server(() => {
    id = id_in(send("ann", "REGISTER frame"))
    wait(1h, jumps: 10)  // The server drops its idle connection.
    move_clock(24h * 365)
    send_sigterm()
    start([])
    reconnect()
    expect send("operator", "REFERENCES ann") == "OK 1\nhold {id} ann frame"
  })
}

test "a retired workstation is refused on its open connection, and after a restart" {
  with_server(() => {
    expect send("operator", "RETIRE ann") == "OK 0"
    expect send("ann", "UNUSED") == "ERR retired"
    power_loss()
    start([])
    expect send("ann-again", "AUTH {token_of("ann")}") == "ERR retired"
  })
}
