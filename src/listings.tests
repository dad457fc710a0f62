// References and links as the listings show them.
import ./helpers { Studio }

// A hold has no sender, and an unfinished handoff has one.
pub data Root { id: Text, holder: Text, asset: Text, sender: Text? = none }
pub data Edge { id: Text, source: Text, target: Text }

pub fn Root.line(self) -> Text {
  match @sender {
    none => "hold {@id} {@holder} {@asset}"
    some(sender) => "handoff {@id} {sender} {@holder} {@asset}"
  }
}

pub fn Edge.line(self) -> Text { "link {@id} {@source} {@target}" }

pub fn read_references(edit studio: Studio, name: Str) -> List<Root> {
  studio.list("REFERENCES {name}").map(line => match line.words().list() {
    ["hold", id, holder, asset] => Root { id, holder, asset }
    ["handoff", id, sender, holder, asset] => Root { id, holder, asset, sender }
    else => panic("each line is a hold or a handoff")
  })
}

pub fn read_links(edit studio: Studio, asset: Str) -> List<Edge> {
  studio.list("LINKS {asset}").map(line => {
    ["link", id, source, target] = line.words().list() else panic("each line is a link")
    Edge { id, source, target }
  })
}
