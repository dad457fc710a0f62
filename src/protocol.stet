// Parses requests and frames listings. README.md lists the commands.
import ./folders
import ./names { AssetName, FileSize, Folder, ShownId, WorkstationName }
import ./rejection { Rejection }

pub type Request = command(Command) | order(Order) | query(Query)

// A change that a workstation asks for.
pub type Command =
  | register(asset: AssetName)
  | hold(asset: AssetName)
  | release(id: ShownId)
  | wrap(folder: Folder, id: ShownId)
  | pass(asset: AssetName, recipient: WorkstationName)
  | confirm(id: ShownId)
  | decline(id: ShownId)
  | link(source: AssetName, target: AssetName)
  | unlink(source: AssetName, target: AssetName, id: ShownId)
  | size(asset: AssetName, bytes: FileSize)
  | ready

// A change that an operator asks for.
pub type Order =
  | retire(workstation: WorkstationName)
  | condemn(asset: AssetName)
  | sweep(folder: Folder)
  | forget(asset: AssetName)

// A question that anyone who has signed in may ask.
pub type Query =
  | workstations
  | references(workstation: WorkstationName)
  | links(source: AssetName)
  | unused(folder: Folder)
  | condemned(folder: Folder)
  | space(folder: Folder)
  | keeps(workstation: WorkstationName)
  | keeps_summary
  | why(asset: AssetName)

pub fn parse(line: [u8]) -> Request {
  text = line.utf8() else fail Rejection.syntax
  match text.words().list() {
    ["REGISTER", asset] => :command(:register(parse_asset(asset)))
    ["HOLD", asset] => :command(:hold(parse_asset(asset)))
    ["RELEASE", id] => :command(:release(parse_id(id)))
    ["WRAP", folder, id] => :command(:wrap(parse_folder(folder), parse_id(id)))
    ["PASS", asset, name] => :command(:pass(parse_asset(asset), parse_workstation(name)))
    ["CONFIRM", id] => :command(:confirm(parse_id(id)))
    ["DECLINE", id] => :command(:decline(parse_id(id)))
    ["LINK", source, target] => :command(:link(parse_asset(source), parse_asset(target)))
    ["UNLINK", source, target, id] =>
      :command(:unlink(parse_asset(source), parse_asset(target), parse_id(id)))
    ["SIZE", asset, bytes] => :command(:size(parse_asset(asset), parse_size(bytes)))
    ["READY"] => :command(:ready)
    ["RETIRE", name] => :order(:retire(parse_workstation(name)))
    ["CONDEMN", asset] => :order(:condemn(parse_asset(asset)))
    ["SWEEP", folder] => :order(:sweep(parse_folder(folder)))
    ["FORGET", asset] => :order(:forget(parse_asset(asset)))
    ["WORKSTATIONS"] => :query(:workstations)
    ["REFERENCES", name] => :query(:references(parse_workstation(name)))
    ["LINKS", asset] => :query(:links(parse_asset(asset)))
    ["UNUSED"] => :query(:unused(folders.everything))
    ["UNUSED", folder] => :query(:unused(parse_folder(folder)))
    ["CONDEMNED"] => :query(:condemned(folders.everything))
    ["CONDEMNED", folder] => :query(:condemned(parse_folder(folder)))
    ["SPACE", folder] => :query(:space(parse_folder(folder)))
    ["KEEPS", name] => :query(:keeps(parse_workstation(name)))
    ["KEEPS"] => :query(:keeps_summary)
    ["WHY", asset] => :query(:why(parse_asset(asset)))
    else => fail Rejection.syntax
  }
}

fn parse_asset(word: Str) -> AssetName { AssetName.of(word) else fail Rejection.invalid }
fn parse_folder(word: Str) -> Folder { Folder.of(word) else fail Rejection.invalid }
fn parse_id(word: Str) -> ShownId { ShownId.of(word) else fail Rejection.invalid }

fn parse_workstation(word: Str) -> WorkstationName {
  WorkstationName.of(word) else fail Rejection.invalid
}

fn parse_size(word: Str) -> FileSize {
  if word.size > 15 { fail Rejection.invalid }
  word.parse_digits(10) else fail Rejection.invalid
}

// A listing is "OK" and the number of its lines, and then those lines.
pub fn listing(lines: [Text]) -> Text {
  claim if every line in lines { not line.has('\n') } { is_listing(result, lines) }

  var reply = "OK {lines.size}"
  for done, line in lines {
    invariant if every each_line in lines { not each_line.has('\n') } {
      reply.bytes.parts('\n').size == done + 1
        and reply.bytes.parts('\n')[0] == "OK {lines.size}"
        and every i in 0..done { reply.bytes.parts('\n')[i + 1] == lines[i] }
    }

    reply.add("\n{line}")
  }

  reply
}

// A client that splits the reply at its line breaks gets the count, and then just these lines.
pub spec fn is_listing(reply: [u8], lines: [Text]) -> Bool {
  parts = reply.parts('\n')
  parts.size == lines.size + 1
    and parts[0] == "OK {lines.size}"
    and every i, line in lines { parts[i + 1] == line }
}

// That client finds this among the lines after the count.
pub spec fn lists(reply: [u8], line: [u8]) -> Bool {
  parts = reply.parts('\n')
  any i in 1..parts.size { parts[i] == line }
}

// A name has no line break, so it can't be read as two others.
pub fn name_listing(assets: [AssetName]) -> Text {
  claim is_listing(result, assets)
  claim every asset: AssetName { lists(result, asset) == assets.has(asset) }

  listing(assets)
}
