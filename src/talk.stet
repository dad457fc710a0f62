// Handles one connection. A change gets its reply only once it's on disk.
import error
import net
import server/listener
import server/rules
import ./access { Caller, Roster }
import ./commands
import ./protocol
import ./rejection { Rejection }
import ./state { database }

const max_line_size = 1_024

pub const options: listener.Options = listener.Options {
  idle_timeout: 10m,
  request_read_timeout: 30s,
  shutdown_timeout: 4s,
  files_per_connection: 0,
}

pub fn handle_connection(edit connection: listener.Connection, roster: Roster) {
  connection.mark_idle()
  first_line = connection.read_line(max_line_size)
  caller = roster.sign_in(connection.socket, first_line) catch reason {
    return connection.send("ERR {reason.name}\n")
  }

  connection.send("OK\n")
  loop {
    connection.mark_idle()  // A shutdown doesn't wait for a connection that is between requests.
    line = connection.read_line(max_line_size)
    reply = respond(caller, line) catch e {
      match e {
        // The client may be speaking another protocol, so its later lines mustn't run as commands.
        Rejection(:syntax) => return connection.send("ERR syntax\n")
        Rejection(reason) => "ERR {reason.name}"
        error.Error(failure) => {
          Log.line("can't save a change: {failure}")
          if failure.had_no_effect() { "ERR unsaved" } else { "ERR uncertain" }
        }
      }
    }

    connection.send("{reply}\n")
  }
}

fn respond(caller: Caller, line: [u8]) -> Text {
  command = protocol.parse(line)
  :workstation(name) = caller else fail Rejection.forbidden
  database.change(
    rules.no_caller(),
    (state, tx) => commands.run(edit state, name, command, tx.new_id()),
  )
}

pub fn send_goodbye(socket: net.Conn, reason: listener.EndReason) {
  match reason {
    :full => _ = Net.write(socket, "ERR busy\n")
    :too_long => _ = Net.write(socket, "ERR syntax\n")
    :draining | :idle | :stopped(_) | :closed | :aborted => {}
  }
}
