// Compares the commands, orders and queries with the model, on drawn requests.
import random
import ./helpers { lines_in, Studio }
import ./listings { read_links, read_references }
import ./model { children_of, files, folder_names, is_inside, Model, stations }
import ./quotas { Quotas }
import ./state { State }

// The server's rules and the model, which get the same requests.
pub data Pair { studio: Studio, model: Model }

pub fn Pair.new(quotas: Quotas = Quotas {}) -> Pair {
  Pair { studio: Studio(quotas), model: Model { quotas } }
}

// Sends the request to both, and expects them to agree on whether it's accepted.
pub fn Pair.send(edit self, caller: Str, line: Str) {
  reply = @studio.send(caller, line)
  if line.strip_prefix("SWEEP ") is some(folder) and @model.recovering.is_empty() {
    expect lines_in(reply) == @model.swept(folder)
  }

  roots_before = @model.roots.size
  is_accepted = if caller == "operator" {
    @model.order(line)
  } else {
    @model.command(caller, line, reply.trim_prefix("OK "))
  }

  @model.given_ids.extend(@model.roots.map(root => root.id) + @model.edges.map(edge => edge.id))
  expect reply.starts_with("OK") == is_accepted
  if is_accepted and line.starts_with("WRAP ") {
    expect reply == "OK {roots_before - @model.roots.size}"
  }
}

// Starts both with --restored, and expects each reference and link to get an id that's new.
fn Pair.restore(edit self) {
  for name in stations {
    if not @model.retired.has(name) { @model.recovering.add(name) }
  }

  before = listed_ids(edit @studio, @model.assets)
  @studio.restore()
  var new_ids = Map<Text, Text>()
  for i, id in listed_ids(edit @studio, @model.assets) { new_ids[before[i]] = id }
  for _, id in new_ids { expect @model.given_ids.add(id) }
  for edit root in @model.roots {
    root.id = new_ids.get(root.id) else panic("a reference has gone")
  }

  for edit edge in @model.edges { edge.id = new_ids.get(edge.id) else panic("a link has gone") }
}

// Returns the id on each line of the server's listings of references and links.
fn listed_ids(edit studio: Studio, sources: Set<Text>) -> List<Text> {
  var found = List<Text>()
  for name in stations {
    found.append(read_references(edit studio, name).map(root => root.id))
  }

  for source in sources {
    found.append(read_links(edit studio, source).map(edge => edge.id))
  }

  found
}

// ## Comparing their answers

// Expects a chain that starts at a root, follows links to the asset, and is as short as any.
fn expect_chain(model: Model, asset: Str, lines: [Text]) {
  expect model.depth(asset) == lines.size - 1
  start = model.roots.first_where(root => lines[0] == root.line())
    else panic("the chain's reference doesn't exist")

  var end = start.asset
  for line in lines[1..] {
    next = model.edges.first_where(edge => edge.source == end and line == edge.line())
      else panic("the chain is broken")
    end = next.target
  }

  expect end == asset
}

fn expect_same_folder(edit studio: Studio, model: Model, folder: Str) {
  condemned = model.condemned.keys().sorted()
  expect studio.list("UNUSED {folder}") == model.unused().filter(asset => is_inside(asset, folder))
  expect studio.list("CONDEMNED {folder}") == condemned.filter(asset => is_inside(asset, folder))

  children = children_of(folder).filter(child => not model.all_inside(child).is_empty())
  expect studio.list("SPACE {folder}")
    == [model.space_line(folder)] + children.map(child => model.space_line(child))
}

// Finds what each workstation alone keeps by retiring it from a copy of the model.
fn expect_same_keeps(edit studio: Studio, model: Model) {
  var summary = List<Text>()
  for name in stations {
    var after = copy model
    expect after.order("RETIRE {name}")
    kept = after.unused().filter(asset => model.depth(asset) is not none)
    lines =
      kept.map(asset => "{asset} {model.sizes.get(asset).map(bytes => "{bytes}") else "unsized"}")
    expect studio.list("KEEPS {name}") == lines
    if not model.retired.has(name) { summary.push("{name} {kept.size} {model.bytes(kept)}") }
  }

  expect studio.list("KEEPS") == summary
}

fn expect_same_answers(edit studio: Studio, model: Model) {
  if model.recovering.is_empty() {
    expect studio.list("UNUSED") == model.unused()
    expect studio.list("CONDEMNED") == model.condemned.keys().sorted()
    for folder in folder_names { expect_same_folder(edit studio, model, folder) }
    expect_same_keeps(edit studio, model)
  } else {
    for query in [
      "UNUSED", "CONDEMNED", "UNUSED a/", "CONDEMNED a/", "SPACE /", "KEEPS", "KEEPS ann",
    ] {
      expect studio.send("operator", query) == "ERR recovering"
    }
  }

  statuses = studio.list("WORKSTATIONS")
  for i, name in stations {
    expect statuses[i].starts_with("{name} {model.status(name)} ")
    roots = model.roots.filter(root => root.holder == name or root.sender == name)
    expect studio.list("REFERENCES {name}").sorted() == roots.map(root => root.line()).sorted()
  }

  for asset in model.assets {
    edges = model.edges.filter(edge => edge.source == asset)
    expect studio.list("LINKS {asset}").sorted() == edges.map(edge => edge.line()).sorted()

    why = studio.send("operator", "WHY {asset}")
    if model.depth(asset) is not none {
      expect_chain(model, asset, lines_in(why))
    } else if model.recovering.is_empty() {
      users = model.assets.filter(user => model.distance([user], asset) is not none)
      expect lines_in(why).sorted() == users.map(user => "unused {user}").sorted()
    } else {
      expect why == "ERR recovering"
    }
  }
}

// ## Drawn requests

fn pick(edit rng: random.Rng, choices: [Str]) -> Text { choices[rng.below(choices.size)] }

// Returns a caller and its request, which usually names something that exists.
fn new_request(model: Model, edit rng: random.Rng) -> (Text, Text) {
  anyone = pick(edit rng, stations)
  if rng.below(if model.recovering.is_empty() { 100 } else { 3 }) == 0 { return (anyone, "READY") }
  file = pick(edit rng, files)
  root =
    rng.choice(model.roots) else return (anyone, "{pick(edit rng, ["REGISTER", "HOLD"])} {file}")
  caller = if rng.below(5) == 0 { anyone } else { root.holder }
  match rng.below(122) {
    0..=9 => (anyone, "REGISTER {file}")
    10..=17 => (anyone, "HOLD {file}")
    18..=44 => (caller, "RELEASE {root.id}")
    45..=52 => (caller, "PASS {root.asset} {anyone}")
    53..=59 => (caller, "CONFIRM {root.id}")
    60..=66 => (caller, "DECLINE {root.id}")
    67..=72 if rng.choice(model.edges) is some(edge) =>
      (caller, "UNLINK {edge.source} {edge.target} {edge.id}")
    73..=76 => ("operator", "CONDEMN {file}")
    77..=84 => ("operator", "FORGET {file}")
    85 => ("operator", "RETIRE {anyone}")
    86..=89 => ("operator", "SWEEP {pick(edit rng, folder_names)}")
    90..=99 => (caller, "SIZE {root.asset} {rng.below(20)}")
    100..=107 => (caller, "WRAP {pick(edit rng, folder_names)} {root.id}")
    else => (caller, "LINK {root.asset} {file}")
  }
}

pub fn Pair.work(edit self, edit rng: random.Rng) {
  for _ in 0..rng.below(100) {
    (caller, line) = new_request(@model, edit rng)
    @send(caller, line)
  }
}

// Each quota is either the real one or small enough to reach. A workstation has room for at least
// the two extra holds that it takes in the steps of a restore.
pub fn draw_quotas(edit rng: random.Rng) -> Quotas {
  var quotas = Quotas {}
  if rng.below(3) == 0 { quotas.assets = 1 + rng.below(4) }
  if rng.below(3) == 0 { quotas.links = 1 + rng.below(4) }
  if rng.below(3) == 0 { quotas.references_each = 2 + rng.below(3) }
  if rng.below(3) == 0 { quotas.handoffs_each = 1 }
  quotas
}

test "the server agrees with a model, while requests are repeated late" (seed: u64) {
  var rng = random.new(seed), history = List<(Text, Text)>()
  quotas = draw_quotas(edit rng)
  var pair = Pair(quotas)
  for _ in 0..100 {
    if rng.below(100) == 0 { pair.restore() }
    history.push(new_request(pair.model, edit rng))
    (caller, line) =
      history[if rng.below(5) == 0 { rng.below(history.size) } else { history.size - 1 }]
    pair.send(caller, line)
    expect_same_answers(edit pair.studio, pair.model)
  }
}

// ## Restoring a backup

fn expect_stale(edit studio: Studio, model: Model, id: Str) {
  for name in stations.filter(station => not model.retired.has(station)) {
    for verb in ["RELEASE", "WRAP /", "CONFIRM", "DECLINE"] {
      expect studio.send(name, "{verb} {id}") == "ERR stale"
    }

    for edge in model.edges.filter(link => model.holds(name, link.source)) {
      expect studio.send(name, "UNLINK {edge.source} {edge.target} {id}") == "ERR stale"
    }
  }
}

test "whichever backup is restored, all earlier ids are stale, and only ids change" (seed: u64) {
  var pair = Pair(), rng = random.new(seed), backups = List<(State, Model)>()
  for _ in 0..3 {
    pair.work(edit rng)
    backups.push((copy pair.studio.state, copy pair.model))
    pair.work(edit rng)

    earlier_ids = copy pair.model.given_ids
    (backup, model_then) = backups[rng.below(backups.size)]
    pair.studio.state = copy backup
    pair.model = Model { ..model_then, given_ids: earlier_ids }
    pair.restore()
    for id in earlier_ids { expect_stale(edit pair.studio, pair.model, id) }
    expect_same_answers(edit pair.studio, pair.model)
  }
}
