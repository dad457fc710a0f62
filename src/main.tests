// Scenes in which the server starts and stops.
import server/scenarios { checkpoint, move_clock, send_sigterm, wait }
import ./scenes { command_line, create, restart, send, token_of, tokens_file, with_server }

with scenarios

test "the server doesn't start if a caller's name or role is wrong" {
  tokens = each(
    tokens_file([("Ann", 0)]),
    tokens_file([("ann", 2)]),
    tokens_file([("ann", 0)]) + "ann 1 {token_of("another")}\n",
  )
  scenarios.run(main, autostart: false, files: [("tokens", tokens)], () => {
    expect scenarios.run_command(command_line().join(" ")).exit_code == 2
  })
}

test "a shutdown doesn't wait for an idle client" {
  with_server(() => {
    expect send("ann", "REGISTER frame").starts_with("OK ")
    since = checkpoint()
    send_sigterm()
    expect since.exit_codes() == [0]
    expect checkpoint().at - since.at < 1_000
  })
}

test "a workstation keeps its references through a year of silence and a restart" {
  with_server(() => {
    id = create("ann", "REGISTER frame")
    wait(1h, jumps: 10)  // The server drops its idle connection.
    move_clock(24h * 365)
    send_sigterm()
    restart()
    expect send("operator", "REFERENCES ann") == "OK 1\nhold {id} ann frame"
  })
}
