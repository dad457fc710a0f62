// Works out who is calling, from the tokens file and the first line of a connection.
import net
import server/auth_throttle
import server/config
import ./names { WorkstationName }
import ./rejection { Rejection }
import ./state { State }
import ./workstations

// These are the numbers in the tokens file's second column.
const workstation_role = 0
const operator_role = 1

pub type Caller = workstation(WorkstationName) | operator(Text)

pub fn Caller.check_not_retired(self, state: State) {
  if self is :workstation(name) { workstations.check_not_retired(state, name) }
}

pub type Roster {
  tokens: config.Tokens,
  pub readonly workstations: List<WorkstationName>,
  operators: List<Text>,
}

pub fn read_roster(file: Path) -> Roster {
  tokens = config.tokens_from_file(file)
  operators = tokens.names_with(operator_role)
  workstations = tokens.names_with(workstation_role).map(name => {
    WorkstationName.of(name) else fail config.exit_error(2, "{name} can't be a workstation's name")
  })

  for name in tokens.names() {
    if operators.has(name) == workstations.any(workstation => workstation == name) {
      fail config.exit_error(2, "{name} needs one role: 0 for a workstation, or 1 for an operator")
    }
  }

  Roster { tokens, workstations, operators }
}

pub fn Roster.sign_in(self, state: State, socket: net.Conn, line: [u8]) -> Caller {
  text = line.utf8() else fail Rejection.unauthorized
  ["AUTH", token] = text.words().list() else fail Rejection.unauthorized
  name = match auth_throttle.verify_token_text(socket, token, @tokens) {
    :valid(owner) => owner
    :invalid => fail Rejection.unauthorized
    :try_later => fail Rejection.busy
  }

  if @operators.has(name) { return :operator(name) }
  workstation = WorkstationName.of(name) else panic("read_roster has checked each name")
  workstations.check_not_retired(state, workstation)
  :workstation(workstation)
}
