// Parses requests and frames listings. README.md lists the commands.
import ./names { AssetName, Id, WorkstationName }
import ./rejection { Rejection }

pub type Request = command(Command) | order(Order) | query(Query)

// A change that a workstation asks for.
pub type Command =
  | register(asset: AssetName)
  | hold(asset: AssetName)
  | release(id: Id)
  | pass(asset: AssetName, recipient: WorkstationName)
  | confirm(id: Id)
  | decline(id: Id)
  | link(source: AssetName, target: AssetName)
  | unlink(source: AssetName, target: AssetName, id: Id)

// A change that an operator asks for.
pub type Order =
  | retire(workstation: WorkstationName)
  | condemn(asset: AssetName)
  | forget(asset: AssetName)

// A question that anyone who has signed in may ask.
pub type Query =
  | workstations
  | references(workstation: WorkstationName)
  | links(source: AssetName)
  | unused
  | condemned
  | why(asset: AssetName)

pub fn parse(line: [u8]) -> Request {
  text = line.utf8() else fail Rejection.syntax
  match text.words().list() {
    ["REGISTER", asset] => :command(:register(parse_asset(asset)))
    ["HOLD", asset] => :command(:hold(parse_asset(asset)))
    ["RELEASE", id] => :command(:release(parse_id(id)))
    ["PASS", asset, name] => :command(:pass(parse_asset(asset), parse_workstation(name)))
    ["CONFIRM", id] => :command(:confirm(parse_id(id)))
    ["DECLINE", id] => :command(:decline(parse_id(id)))
    ["LINK", source, target] => :command(:link(parse_asset(source), parse_asset(target)))
    ["UNLINK", source, target, id] =>
      :command(:unlink(parse_asset(source), parse_asset(target), parse_id(id)))
    ["RETIRE", name] => :order(:retire(parse_workstation(name)))
    ["CONDEMN", asset] => :order(:condemn(parse_asset(asset)))
    ["FORGET", asset] => :order(:forget(parse_asset(asset)))
    ["WORKSTATIONS"] => :query(:workstations)
    ["REFERENCES", name] => :query(:references(parse_workstation(name)))
    ["LINKS", asset] => :query(:links(parse_asset(asset)))
    ["UNUSED"] => :query(:unused)
    ["CONDEMNED"] => :query(:condemned)
    ["WHY", asset] => :query(:why(parse_asset(asset)))
    else => fail Rejection.syntax
  }
}

fn parse_asset(word: Str) -> AssetName { AssetName.of(word) else fail Rejection.invalid }
fn parse_id(word: Str) -> Id { Id.of(word) else fail Rejection.invalid }

fn parse_workstation(word: Str) -> WorkstationName {
  WorkstationName.of(word) else fail Rejection.invalid
}

// A listing is "OK" and the number of its lines, and then those lines.
pub fn listing(lines: [Text]) -> Text {
  var reply = "OK {lines.size}"
  for line in lines { reply.add("\n{line}") }

  reply
}
