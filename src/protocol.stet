// Parses a line into a request. README.md lists the commands.
import ./names { AssetName, Id }
import ./rejection { Rejection }

// A change that a workstation asks for.
pub type Command = register(asset: AssetName) | hold(asset: AssetName) | release(id: Id)

pub fn parse(line: [u8]) -> Command {
  text = line.utf8() else fail Rejection.syntax
  match text.words().list() {
    ["REGISTER", asset] => :register(parse_asset(asset))
    ["HOLD", asset] => :hold(parse_asset(asset))
    ["RELEASE", id] => :release(parse_id(id))
    else => fail Rejection.syntax
  }
}

fn parse_asset(word: Str) -> AssetName { AssetName.of(word) else fail Rejection.invalid }
fn parse_id(word: Str) -> Id { Id.of(word) else fail Rejection.invalid }
