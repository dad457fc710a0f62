// keeper --listen HOST:PORT --data DIR --tokens FILE [--restored]
//
// Tracks which of a studio's assets are still in use. README.md describes the protocol.
import cli
import net
import system
import tasks
import server/listener
import server/rules
import server/saved_state
import ./access { Roster }
import ./ids
import ./names { WorkstationName }
import ./state { database, State }
import ./talk
import ./workstations

data Options is cli.Cli {
  listen: net.Address,  // where workstations and operators connect
  data: cli.File,  // the folder that holds the server's records
  tokens: cli.File,  // a line for each caller: its name, 0 (workstation) or 1 (operator), its token
  restored: Bool = false,  // the data may be old, as after a backup has been put back
}

// A group whose assets refer to each other has to be condemned in one change, however large it is.
// The quotas bound its size.
const store_options: saved_state.Options = saved_state.Options { max_change_bytes: system.no_limit }

fn start_up(edit state: State, roster: Roster, is_restored: Bool, edit tx: saved_state.Tx) {
  claim every name in roster.workstations { state.workstations.has(name) }
  claim if is_restored { workstations.are_all_recovering(state) }
  claim if is_restored { state.id_prefix > (old state).last_id }

  // **No start changes a reference, a link or an asset,** apart from the prefix of their ids. An
  // ordinary one leaves that too, and starts or ends no recovery.
  claim identical(state, State {
    ..old state,
    workstations: state.workstations,
    last_id: state.last_id,
    id_prefix: state.id_prefix,
  })

  claim if not is_restored {
    identical(state, State { ..old state, workstations: state.workstations })
      and every name: WorkstationName {
        workstations.is_recovering(state, name) == workstations.is_recovering(old state, name)
      }
  }

  workstations.enroll(edit state, roster.workstations)
  if is_restored {
    workstations.begin_recovery(edit state)
    ids.renew_all(edit state, tx.new_id())
  }
}

fn serve(address: net.Address, roster: Roster) {
  has_listened = listener.serve(
    address.host,
    address.port,
    talk.options,
    port => Console.line("listening on {address.line_with_port(port)}"),
    connection => talk.handle_connection(edit connection, roster),
    talk.send_goodbye,
  )
  if not has_listened { tasks.quit(1) }
}

fn main() {
  // **After a restore, nobody is served until it's saved that every workstation is recovering.**
  claim before serve(_, _) {
    any cli.read<Options>(_, _, _, _, _) returned options {
      saved_state.Database<State>.change<()>(_, _) returned _
        and start_up(_, _, options.restored, _) returned _
    }
  }

  system.private_file_modes()  // so that this machine's other users can't read what it saves
  options = cli.read<Options>("keeper")
  roster = access.read_roster(options.tokens.path())
  with saved_state.Store = database.open_in(options.data.path(), store_options) {
    database.change(rules.no_caller(), (state, tx) => {
      start_up(edit state, roster, options.restored, edit tx)
    })

    database.upkeep().run(() => serve(options.listen, roster))
  }
}
