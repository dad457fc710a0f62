// Compares the commands, orders and queries with a slow model that shares none of their code.
import random
import ./helpers { id_in, Studio }

const stations: [Str] = ["ann", "bo", "cy"]
const files: [Str] = ["a", "a/b", "ab", "c", "d"]

// A hold has no sender, and an unfinished handoff has one.
data Root { id: Text, holder: Text, asset: Text, sender: Text? = none }
data Edge { id: Text, source: Text, target: Text }

fn Root.line(self) -> Text {
  match @sender {
    none => "hold {@id} {@holder} {@asset}"
    some(sender) => "handoff {@id} {sender} {@holder} {@asset}"
  }
}

fn Edge.line(self) -> Text { "link {@id} {@source} {@target}" }

data Model {
  assets: Set<Text> = Set(),
  condemned: Set<Text> = Set(),
  retired: Set<Text> = Set(),
  roots: List<Root> = [],
  edges: List<Edge> = [],
}

fn Model.holds(self, caller: Str, asset: Str) -> Bool {
  @roots.any(root => root.holder == caller and root.asset == asset and root.sender is none)
}

// Returns the fewest links from one of `starts` to the asset.
fn Model.distance(self, starts: [Text], asset: Str) -> Int? {
  var reached = Set.of(starts)
  for distance in 0..files.size {
    if reached.has(asset) { return distance }
    reached.extend(@edges.filter(edge => reached.has(edge.source)).map(edge => edge.target))
  }

  none
}

fn Model.depth(self, asset: Str) -> Int? { @distance(@roots.map(root => root.asset), asset) }

// Returns whether the request should be accepted.
fn Model.command(edit self, caller: Str, line: Str, new_id: Str) -> Bool {
  if @retired.has(caller) { return false }
  match line.words().list() {
    ["REGISTER", asset] if not @assets.has(asset) and not @condemned.has(asset) => {
      @assets.add(asset)
      @roots.push(Root { id: new_id, holder: caller, asset })
    }
    ["HOLD", asset] if @assets.has(asset) => @roots.push(Root { id: new_id, holder: caller, asset })
    ["PASS", asset, holder] if @holds(caller, asset) and not @retired.has(holder) =>
      @roots.push(Root { id: new_id, holder, asset, sender: caller })
    ["LINK", source, target] if @holds(caller, source) and @assets.has(target) => {
      @edges.retain(edge => edge.source != source or edge.target != target)
      @edges.push(Edge { id: new_id, source, target })
    }
    ["UNLINK", source, target, id] if @holds(caller, source) => {
      at = @edges.find(Edge { id, source, target }) else return false
      _ = @edges.remove(at)
    }
    [verb, id] => {
      at = @roots.find_where(root => root.id == id and root.holder == caller) else return false
      match (verb, @roots[at].sender is none) {
        ("CONFIRM", _) => @roots[at].sender = none
        ("RELEASE", true) | ("DECLINE", false) => _ = @roots.remove(at)
        else => return false
      }
    }
    else => return false
  }

  true
}

fn Model.order(edit self, line: Str) -> Bool {
  match line.words().list() {
    ["RETIRE", name] => {
      @retired.add(name)
      @roots.retain(root => root.holder != name)
    }
    ["CONDEMN", asset] if @assets.has(asset) and @depth(asset) is none => {
      users = @assets.filter(user => @distance([user], asset) is not none)
      @assets.remove_all(users)
      @condemned.add_all(users)
      @edges.retain(edge => not users.has(edge.source))
    }
    ["FORGET", asset] => return @condemned.swap_remove(asset)
    else => return false
  }

  true
}

// Expects a chain that starts at a root, follows links to the asset, and is as short as any.
fn Model.expect_chain(self, asset: Str, lines: [Text]) {
  expect @depth(asset) == lines.size - 1
  start = @roots.first_where(root => lines[0] == root.line())
    else panic("the chain's reference doesn't exist")

  var end = start.asset
  for line in lines[1..] {
    next = @edges.first_where(edge => edge.source == end and line == edge.line())
      else panic("the chain is broken")
    end = next.target
  }

  expect end == asset
}

fn Model.expect_same_answers(self, edit studio: Studio) {
  expect studio.list("UNUSED") == @assets.keys().filter(asset => @depth(asset) is none).sorted()
  expect studio.list("CONDEMNED") == @condemned.keys().sorted()
  for name in stations {
    roots = @roots.filter(root => root.holder == name or root.sender == name)
    expect studio.list("REFERENCES {name}").sorted() == roots.map(root => root.line()).sorted()
  }

  for asset in @assets {
    edges = @edges.filter(edge => edge.source == asset)
    expect studio.list("LINKS {asset}").sorted() == edges.map(edge => edge.line()).sorted()

    lines = studio.list("WHY {asset}")
    if @depth(asset) is none {
      users = @assets.filter(user => @distance([user], asset) is not none)
      expect lines.sorted() == users.map(user => "unused {user}").sorted()
    } else {
      @expect_chain(asset, lines)
    }
  }
}

fn pick(edit rng: random.Rng, choices: [Str]) -> Text { choices[rng.below(choices.size)] }

// Returns a caller and its request, which usually names something that exists.
fn Model.new_request(self, edit rng: random.Rng) -> (Text, Text) {
  anyone = pick(edit rng, stations)
  file = pick(edit rng, files)
  root = rng.choice(@roots) else return (anyone, "{pick(edit rng, ["REGISTER", "HOLD"])} {file}")
  caller = if rng.below(5) == 0 { anyone } else { root.holder }
  match rng.below(100) {
    0..=9 => (anyone, "REGISTER {file}")
    10..=17 => (anyone, "HOLD {file}")
    18..=44 => (caller, "RELEASE {root.id}")
    45..=52 => (caller, "PASS {root.asset} {anyone}")
    53..=59 => (caller, "CONFIRM {root.id}")
    60..=66 => (caller, "DECLINE {root.id}")
    67..=72 if rng.choice(@edges) is some(edge) =>
      (caller, "UNLINK {edge.source} {edge.target} {edge.id}")
    73..=76 => ("operator", "CONDEMN {file}")
    77..=84 => ("operator", "FORGET {file}")
    85 => ("operator", "RETIRE {anyone}")
    else => (caller, "LINK {root.asset} {file}")
  }
}

test "the server agrees with a model, while requests are repeated late" (seed: u64) {
  var studio = Studio(), model = Model {}, rng = random.new(seed), history = List<(Text, Text)>()
  for _ in 0..100 {
    history.push(model.new_request(edit rng))
    (caller, line) =
      history[if rng.below(5) == 0 { rng.below(history.size) } else { history.size - 1 }]
    reply = studio.send(caller, line)
    is_accepted = if caller == "operator" {
      model.order(line)
    } else {
      model.command(caller, line, reply.trim_prefix("OK "))
    }

    expect reply.starts_with("OK") == is_accepted
    model.expect_same_answers(edit studio)
  }
}
