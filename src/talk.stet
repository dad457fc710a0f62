// Handles one connection. A change gets its reply only once it's on disk, and a query sees only
// what's on disk.
import cores
import error
import net
import tasks
import server/listener
import server/rules
import server/saved_state
import server/slots
import ./access { Caller, Roster }
import ./commands
import ./orders
import ./protocol { Query }
import ./queries
import ./quotas { Quotas }
import ./rejection { Rejection }
import ./state { database, State }

const max_line_size = 1_024

// A listing can name every asset, so only a few are in memory at once, and not for long.
const max_listings = 4
const listing_queue_timeout = 30s
const listing_send_timeout = 2m

pub const options: listener.Options = listener.Options {
  idle_timeout: 10m,
  request_read_timeout: 30s,
  shutdown_timeout: 4s,
  files_per_connection: 0,
}

pub fn handle_connection(edit connection: listener.Connection, roster: Roster) {
  claim before respond(_, speaker, _) {
    any Roster.sign_in(_, _, _, _) returned signed_in { speaker == signed_in }
  }

  connection.mark_idle()
  first_line = connection.read_line(max_line_size)
  caller = roster.sign_in(database.state(), connection.socket, first_line) catch reason {
    return connection.send("ERR {reason.name}\n")
  }

  connection.send("OK\n")
  loop {
    connection.flush()      // The last reply mustn't wait for a request that has arrived behind it.
    connection.mark_idle()  // A shutdown doesn't wait for a connection that is between requests.
    line = connection.read_line(max_line_size)
    respond(edit connection, caller, line) catch Rejection(reason) {
      connection.send("ERR {reason.name}\n")

      // The client may be speaking another protocol, so its later lines mustn't run as commands.
      if reason is :syntax { return }
    }
  }
}

fn respond(edit connection: listener.Connection, caller: Caller, line: [u8]) {
  // What's run is what the line asks for, in the name of the caller, and only if its role allows.
  claim before commands.run(_, name, command, _, _, quotas) {
    caller == :workstation(name)
      and protocol.parse(line) == :command(command)
      and quotas == Quotas {}
  }

  claim before orders.run(_, order) {
    caller is :operator(_) and protocol.parse(line) == :order(order)
  }

  claim before queries.run(seen, query) {
    protocol.parse(line) == :query(query)
      and any saved_state.Database<State>.state(_) returned saved { identical(seen, saved.value) }
  }

  // **A change is answered only once the store has saved it,** and replies are sent unaltered.
  claim before listener.Connection.send(_, sent) {
    (any saved_state.Database<State>.change<Text>(_, _) returned reply { sent == "{reply}\n" })
      or any queries.run(_, _) returned reply { sent == "{reply}\n" }
  }

  claim before listener.Connection.send(_, sent) {
    (any commands.run(_, _, _, _, _, _) returned reply { sent == "{reply}\n" })
      or (any orders.run(_, _) returned reply { sent == "{reply}\n" })
      or any queries.run(_, _) returned reply { sent == "{reply}\n" }
  }

  request = protocol.parse(line)
  caller.check_not_retired(database.state())  // A connection can outlive its workstation.
  match request {
    :command(command) => {
      :workstation(name) = caller else fail Rejection.forbidden
      reply =
        save((state, tx) => commands.run(edit state, name, command, tx.new_id(), tx.now, Quotas {}))
      connection.send("{reply}\n")
    }
    :order(order) => {
      :operator(name) = caller else fail Rejection.forbidden
      reply = save((state, tx) => {
        tx.allow_when_full()  // Orders are how an operator makes room.
        tx.log_after_commit("{name} ordered {order}")
        orders.run(edit state, order)
      })

      connection.send("{reply}\n")
    }
    :query(query) => slots.run_when_free(
      "listings",
      () => max_listings,
      listing_queue_timeout,
      max_per_tenant: 1,
      () => answer(edit connection, query),
    ) else fail Rejection.busy
  }
}

// Runs `apply` on a draft of the State, and returns its reply once its edits are on disk.
fn save(apply: saved_state.Edit<State, Text, Rejection>) -> Text {
  database.change(rules.no_caller(), apply) catch error.Error(failure) {
    Log.line("can't save a change: {failure}")
    fail if failure.had_no_effect() { Rejection.unsaved } else { Rejection.uncertain }
  }
}

// The answer comes from one snapshot, and other callers are served while it's worked out.
fn answer(edit connection: listener.Connection, query: Query) {
  snapshot = database.state()
  reply = cores.compute(() => queries.run(snapshot, query)) else fail Rejection.busy
  tasks.limit_waits(listing_send_timeout, () => connection.send("{reply}\n"))
}

pub fn send_goodbye(socket: net.Conn, reason: listener.EndReason) {
  match reason {
    :full => _ = Net.write(socket, "ERR busy\n")
    :too_long => _ = Net.write(socket, "ERR syntax\n")
    :draining | :idle | :stopped(_) | :closed | :aborted => {}
  }
}
