// These tests run the real main on a simulated network, disk and clock.
import server/scenarios { checkpoint, power_loss, send_sigterm, start, write_bytes }

with scenarios

fn with_server(scenario: fn()) {
  scenarios.run(main, settings: ["--listen", "127.0.0.1:8090", "--data", "data"], scenario)
}

// Sends a request on the named connection, which stays open. The reply is empty if none came.
fn send(connection: Str, request: Str) -> Text {
  write_bytes(connection, "{request}\n", 10s).bytes().utf8_lossy().trim_end()
}

test "a registered asset survives a power cut" {
  with_server(() => {
    expect send("before", "REGISTER frame") == "OK"
    power_loss()
    start([])
    expect send("after", "REGISTER frame") == "ERR exists"
  })
}

test "a line that isn't a command closes the connection, and the lines after it aren't run" {
  line = each("HELLO", "x".repeat(2_000))
  with_server(() => {
    reply = write_bytes("ann", "{line}\nREGISTER frame\n", 1s)
    expect reply.bytes() == "ERR syntax\n" and reply.is_closed()
    expect send("bo", "REGISTER frame") == "OK"
  })
}

test "a shutdown doesn't wait for an idle client" {
  with_server(() => {
    expect send("ann", "REGISTER frame") == "OK"
    since = checkpoint()
    send_sigterm()
    expect since.exit_codes() == [0]
    expect checkpoint().at - since.at < 1_000
  })
}
