// Runs the real main on a simulated network, disk and clock.
import tasks
import server/scenarios { close, send_sigterm, start, write_bytes }
import ./helpers { id_in, lines_in }
import ./main

// ## Starting the server

const arguments: [Str] = ["--listen", "127.0.0.1:8090", "--data", "data", "--tokens", "tokens"]

// Three workstations and an operator, unless a scene names its own.
pub const callers: [Str] = ["ann", "bo", "cy", "operator"]
pub const ann_and_di: [Str] = ["ann", "di", "operator"]

pub fn token_of(name: Str) -> Text { "a-token-just-for-{name}" }

pub fn tokens_file(roles: [(Str, Int)]) -> Text {
  roles.map(((name, role)) => "{name} {role} {token_of(name)}\n").join("")
}

pub fn tokens_for(names: [Str]) -> Text {
  tokens_file(names.map(name => (name, if name == "operator" { 1 } else { 0 })))
}

pub fn command_line(is_restored: Bool = false) -> List<Text> {
  var words = arguments.map(word => "{word}")
  if is_restored { words.push("--restored") }
  words
}

pub fn with_server(scene: fn()) { with_callers(callers, scene) }

// Runs the scene with each caller signed in on a connection that has its name.
pub fn with_callers(names: [Str], scene: fn()) {
  scenarios.run(main.main, settings: arguments, files: [("tokens", tokens_for(names))], () => {
    for name in names { sign_in(name) }
    scene()
  })
}

// Starts the server, after stopping it if it's running, and signs these callers in again.
pub fn restart(names: [Str] = callers, is_restored: Bool = false) {
  start(command_line(is_restored))
  reconnect(names)
}

pub fn reconnect(names: [Str] = callers) {
  for name in names {
    close(name)
    sign_in(name)
  }
}

fn sign_in(name: Str) { expect send(name, "AUTH {token_of(name)}") == "OK" }

// ## Requests

// Sends a request on the named connection, which stays open. The reply is empty if none came.
pub fn send(connection: Str, request: Str) -> Text {
  write_bytes(connection, "{request}\n", 10s).bytes().utf8_lossy().trim_end()
}

// Sends a request that has to succeed, and returns the id in its reply.
pub fn create(connection: Str, request: Str) -> ignorable Text { id_in(send(connection, request)) }

// Sends an operator's request that has to succeed, and returns the lines of its listing.
pub fn listing(request: Str) -> List<Text> { lines_in(send("operator", request)) }

// Sends each request from its own connection at once, in a different order in each run.
pub fn race(requests: [(Str, Str)]) -> List<Text> {
  simulate(only: [], () => tasks.map(requests, ((caller, request)) => send(caller, request)))
}

pub fn register_unused(asset: Str) {
  expect send("ann", "RELEASE {create("ann", "REGISTER {asset}")}") == "OK"
}

// Returns the lines of WORKSTATIONS without their times.
pub fn statuses() -> List<Text> {
  listing("WORKSTATIONS").map(line => "{line.cut_last(' ').0}")
}

pub fn send_ready(names: [Str]) {
  for name in names { expect send(name, "READY") == "OK" }
}
