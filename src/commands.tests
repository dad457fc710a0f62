// Compares the commands, orders and queries with a slow model that shares none of their code.
import random
import ./helpers { id_in, lines_in, Studio }
import ./listings { read_links, read_references, Root }
import ./model { children_of, files, folder_names, is_inside, Model, stations }

// The server's rules and the model, which get the same requests.
data Pair { studio: Studio, model: Model }

fn Pair.new(quotas: Quotas = Quotas {}) -> Pair {
  Pair { studio: Studio(quotas), model: Model { quotas } }
}

// Sends the request to both, and expects them to agree on whether it's accepted.
fn Pair.send(edit self, caller: Str, line: Str) {
  reply = @studio.send(caller, line)
  if line.strip_prefix("SWEEP ") is some(folder) and @model.recovering.is_empty() {
    expect lines_in(reply) == @model.swept(folder)
  }

  roots_before = @model.roots.size
  is_accepted = if caller == "operator" {
    @model.order(line)
  } else {
    @model.command(caller, line, reply.trim_prefix("OK "))
  }

  @model.given_ids.extend(@model.roots.map(root => root.id) + @model.edges.map(edge => edge.id))
  expect reply.starts_with("OK") == is_accepted
  if is_accepted and line.starts_with("WRAP ") {
    expect reply == "OK {roots_before - @model.roots.size}"
  }
}

// Starts both with --restored, and expects each reference and link to get an id that's new.
fn Pair.restore(edit self) {
  for name in stations {
    if not @model.retired.has(name) { @model.recovering.add(name) }
  }

  before = listed_ids(edit @studio, @model.assets)
  @studio.restore()
  var new_ids = Map<Text, Text>()
  for i, id in listed_ids(edit @studio, @model.assets) { new_ids[before[i]] = id }
  for _, id in new_ids { expect @model.given_ids.add(id) }
  for edit root in @model.roots {
    root.id = new_ids.get(root.id) else panic("a reference has gone")
  }

  for edit edge in @model.edges { edge.id = new_ids.get(edge.id) else panic("a link has gone") }
}

// Returns the id on each line of the server's listings of references and links.
fn listed_ids(edit studio: Studio, sources: Set<Text>) -> List<Text> {
  var found = List<Text>()
  for name in stations {
    found.append(read_references(edit studio, name).map(root => root.id))
  }

  for source in sources {
    found.append(read_links(edit studio, source).map(edge => edge.id))
  }

  found
}

// ## Comparing their answers

// Expects a chain that starts at a root, follows links to the asset, and is as short as any.
fn expect_chain(model: Model, asset: Str, lines: [Text]) {
  expect model.depth(asset) == lines.size - 1
  start = model.roots.first_where(root => lines[0] == root.line())
    else panic("the chain's reference doesn't exist")

  var end = start.asset
  for line in lines[1..] {
    next = model.edges.first_where(edge => edge.source == end and line == edge.line())
      else panic("the chain is broken")
    end = next.target
  }

  expect end == asset
}

fn expect_same_folder(edit studio: Studio, model: Model, folder: Str) {
  condemned = model.condemned.keys().sorted()
  expect studio.list("UNUSED {folder}") == model.unused().filter(asset => is_inside(asset, folder))
  expect studio.list("CONDEMNED {folder}") == condemned.filter(asset => is_inside(asset, folder))

  children = children_of(folder).filter(child => not model.all_inside(child).is_empty())
  expect studio.list("SPACE {folder}")
    == [model.space_line(folder)] + children.map(child => model.space_line(child))
}

// Finds what each workstation alone keeps by retiring it from a copy of the model.
fn expect_same_keeps(edit studio: Studio, model: Model) {
  var summary = List<Text>()
  for name in stations {
    var after = copy model
    expect after.order("RETIRE {name}")
    kept = after.unused().filter(asset => model.depth(asset) is not none)
    lines =
      kept.map(asset => "{asset} {model.sizes.get(asset).map(bytes => "{bytes}") else "unsized"}")
    expect studio.list("KEEPS {name}") == lines
    if not model.retired.has(name) { summary.push("{name} {kept.size} {model.bytes(kept)}") }
  }

  expect studio.list("KEEPS") == summary
}

fn expect_same_answers(edit studio: Studio, model: Model) {
  if model.recovering.is_empty() {
    expect studio.list("UNUSED") == model.unused()
    expect studio.list("CONDEMNED") == model.condemned.keys().sorted()
    for folder in folder_names { expect_same_folder(edit studio, model, folder) }
    expect_same_keeps(edit studio, model)
  } else {
    for query in [
      "UNUSED", "CONDEMNED", "UNUSED a/", "CONDEMNED a/", "SPACE /", "KEEPS", "KEEPS ann",
    ] {
      expect studio.send("operator", query) == "ERR recovering"
    }
  }

  statuses = studio.list("WORKSTATIONS")
  for i, name in stations {
    expect statuses[i].starts_with("{name} {model.status(name)} ")
    roots = model.roots.filter(root => root.holder == name or root.sender == name)
    expect studio.list("REFERENCES {name}").sorted() == roots.map(root => root.line()).sorted()
  }

  for asset in model.assets {
    edges = model.edges.filter(edge => edge.source == asset)
    expect studio.list("LINKS {asset}").sorted() == edges.map(edge => edge.line()).sorted()

    why = studio.send("operator", "WHY {asset}")
    if model.depth(asset) is not none {
      expect_chain(model, asset, lines_in(why))
    } else if model.recovering.is_empty() {
      users = model.assets.filter(user => model.distance([user], asset) is not none)
      expect lines_in(why).sorted() == users.map(user => "unused {user}").sorted()
    } else {
      expect why == "ERR recovering"
    }
  }
}

// ## Drawn requests

fn pick(edit rng: random.Rng, choices: [Str]) -> Text { choices[rng.below(choices.size)] }

// Returns a caller and its request, which usually names something that exists.
fn new_request(model: Model, edit rng: random.Rng) -> (Text, Text) {
  anyone = pick(edit rng, stations)
  if rng.below(if model.recovering.is_empty() { 100 } else { 3 }) == 0 { return (anyone, "READY") }
  file = pick(edit rng, files)
  root =
    rng.choice(model.roots) else return (anyone, "{pick(edit rng, ["REGISTER", "HOLD"])} {file}")
  caller = if rng.below(5) == 0 { anyone } else { root.holder }
  match rng.below(122) {
    0..=9 => (anyone, "REGISTER {file}")
    10..=17 => (anyone, "HOLD {file}")
    18..=44 => (caller, "RELEASE {root.id}")
    45..=52 => (caller, "PASS {root.asset} {anyone}")
    53..=59 => (caller, "CONFIRM {root.id}")
    60..=66 => (caller, "DECLINE {root.id}")
    67..=72 if rng.choice(model.edges) is some(edge) =>
      (caller, "UNLINK {edge.source} {edge.target} {edge.id}")
    73..=76 => ("operator", "CONDEMN {file}")
    77..=84 => ("operator", "FORGET {file}")
    85 => ("operator", "RETIRE {anyone}")
    86..=89 => ("operator", "SWEEP {pick(edit rng, folder_names)}")
    90..=99 => (caller, "SIZE {root.asset} {rng.below(20)}")
    100..=107 => (caller, "WRAP {pick(edit rng, folder_names)} {root.id}")
    else => (caller, "LINK {root.asset} {file}")
  }
}

fn Pair.work(edit self, edit rng: random.Rng) {
  for _ in 0..rng.below(100) {
    (caller, line) = new_request(@model, edit rng)
    @send(caller, line)
  }
}

// Each quota is either the real one or small enough to reach. A workstation has room for at least
// the two extra holds that it takes in the steps of a restore.
fn draw_quotas(edit rng: random.Rng) -> Quotas {
  var quotas = Quotas {}
  if rng.below(3) == 0 { quotas.assets = 1 + rng.below(4) }
  if rng.below(3) == 0 { quotas.links = 1 + rng.below(4) }
  if rng.below(3) == 0 { quotas.references_each = 2 + rng.below(3) }
  if rng.below(3) == 0 { quotas.handoffs_each = 1 }
  quotas
}

test "the server agrees with a model, while requests are repeated late" (seed: u64) {
  var rng = random.new(seed), history = List<(Text, Text)>()
  quotas = draw_quotas(edit rng)
  var pair = Pair(quotas)
  for _ in 0..100 {
    if rng.below(100) == 0 { pair.restore() }
    history.push(new_request(pair.model, edit rng))
    (caller, line) =
      history[if rng.below(5) == 0 { rng.below(history.size) } else { history.size - 1 }]
    pair.send(caller, line)
    expect_same_answers(edit pair.studio, pair.model)
  }
}

// ## Restoring a backup

fn expect_stale(edit studio: Studio, model: Model, id: Str) {
  for name in stations.filter(station => not model.retired.has(station)) {
    for verb in ["RELEASE", "WRAP /", "CONFIRM", "DECLINE"] {
      expect studio.send(name, "{verb} {id}") == "ERR stale"
    }

    for edge in model.edges.filter(link => model.holds(name, link.source)) {
      expect studio.send(name, "UNLINK {edge.source} {edge.target} {id}") == "ERR stale"
    }
  }
}

test "whichever backup is restored, all earlier ids are stale, and only ids change" (seed: u64) {
  var pair = Pair(), rng = random.new(seed), backups = List<(State, Model)>()
  for _ in 0..3 {
    pair.work(edit rng)
    backups.push((copy pair.studio.state, copy pair.model))
    pair.work(edit rng)

    earlier_ids = copy pair.model.given_ids
    (backup, model_then) = backups[rng.below(backups.size)]
    pair.studio.state = copy backup
    pair.model = Model { ..model_then, given_ids: earlier_ids }
    pair.restore()
    for id in earlier_ids { expect_stale(edit pair.studio, pair.model, id) }
    expect_same_answers(edit pair.studio, pair.model)
  }
}

// ## The steps of a restore
// `truth` is a model that isn't restored, so it knows what's in use and what each file links to.
// These functions do just what README.md's steps say. If they did more, they'd hide a gap in them.

// Returns the roots that have no partner among the others. After a restore, ids can't pair them.
fn unmatched(roots: [Root], others: [Root]) -> List<Root> {
  var partners = others.map(other => Root { ..other, id: "" }), left = List<Root>()
  for root in roots {
    if partners.find(Root { ..root, id: "" }) is some(at) {
      _ = partners.remove(at)
    } else {
      left.push(root)
    }
  }

  left
}

// Returns the id of a new hold, whatever the restored server believes about the name.
fn take_hold(edit studio: Studio, name: Str, asset: Str) -> ignorable Text {
  reply = studio.send(name, "HOLD {asset}")
  if reply == "ERR condemned" { expect studio.send("operator", "FORGET {asset}") == "OK" }
  if reply.starts_with("OK") { id_in(reply) } else { studio.create(name, "REGISTER {asset}") }
}

fn release(edit studio: Studio, name: Str, id: Str) {
  expect studio.send(name, "RELEASE {id}") == "OK"
}

// Has the workstation check the roots' assets against their files, all the way down.
fn check_files(edit studio: Studio, truth: Model, name: Str, roots: [Root]) {
  var found = Set.of(roots.map(root => root.asset)), done = 0
  while done < found.size {
    source = copy found.key_at(done)
    hold = take_hold(edit studio, name, source)
    in_file = truth.edges.filter(edge => edge.source == source).map(edge => edge.target)
    linked = read_links(edit studio, source)
    for target in in_file.filter(asset => not linked.any(edge => edge.target == asset)) {
      target_hold = take_hold(edit studio, name, target)
      studio.create(name, "LINK {source} {target}")
      release(edit studio, name, target_hold)
    }

    for link in linked.filter(edge => not in_file.has(edge.target)) {
      expect studio.send(name, "UNLINK {source} {link.target} {link.id}") == "OK"
    }

    if truth.sizes.get(source) is some(bytes) {
      expect studio.send(name, "SIZE {source} {bytes}") == "OK"
    }

    release(edit studio, name, hold)
    found.extend(in_file)
    done += 1
  }
}

// A workstation's steps. It knows its own holds and the handoffs that it sent, but of those that
// it was sent, only the ones in `told`. It can't ask a sender that's `gone`.
fn catch_up(edit studio: Studio, truth: Model, name: Str, told: [Root], gone: Str?) {
  // Step 1.
  listed = read_references(edit studio, name)

  // Step 2.
  holds = listed.filter(root => root.sender is none)
  needed = truth.roots.filter(root => root.holder == name and root.sender is none)
  for root in unmatched(holds, needed) { release(edit studio, name, root.id) }
  for root in unmatched(needed, holds) { take_hold(edit studio, name, root.asset) }

  // Step 3.
  handoffs = listed.filter(root => root.sender is not none)
  missing_sent = unmatched(truth.roots.filter(root => root.sender == name), handoffs)
  missing_received = unmatched(told.filter(root => root.holder == name), handoffs)
  finished =
    unmatched(handoffs, truth.roots).filter(root => root.holder == name and root.sender != gone)
  for root in finished { expect studio.send(name, "DECLINE {root.id}") == "OK" }
  unfinished = unmatched(handoffs, finished) + missing_sent + missing_received

  // Step 4.
  check_files(edit studio, truth, name, needed + unfinished)

  // Step 5.
  for root in missing_sent {
    hold = take_hold(edit studio, name, root.asset)
    studio.create(name, "PASS {root.asset} {root.holder}")
    release(edit studio, name, hold)
  }

  for root in missing_received { take_hold(edit studio, name, root.asset) }

  // Step 6.
  expect studio.send(name, "READY") == "OK"
}

fn expect_nothing_in_use_is_offered(edit studio: Studio, truth: Model) {
  for asset in truth.assets.keys().filter(name => truth.depth(name) is not none) {
    for request in ["UNUSED", "CONDEMNED", "SWEEP /"] {
      expect not studio.send("operator", request).lines().has(asset)
    }

    expect not studio.send("operator", "WHY {asset}").contains("unused")
    expect studio.send("operator", "CONDEMN {asset}").starts_with("ERR")
  }
}

// Follows the operator's steps, and expects nothing that's in use to be offered at any point. The
// workstations catch up in this order, apart from one that's `gone` for good.
fn follow_steps(
  edit studio: Studio,
  truth: Model,
  backup: State,
  order: [Str],
  told: [Root],
  gone: Str? = none,
) {
  // These are the listings that were saved at each retirement, less what has been finished since.
  var saved = List<Root>()
  for name in truth.retired { saved.append(read_references(edit studio, name)) }

  // Steps 1 to 3.
  studio.state = copy backup
  studio.restore()

  // Step 4.
  statuses = studio.list("WORKSTATIONS")
  retired_since =
    truth.retired.filter(name => statuses.any(line => line.starts_with("{name} recovering ")))
  var known = copy told
  for name in retired_since {
    expect studio.send("operator", "RETIRE {name}").starts_with("OK")
    for root in saved.filter(handoff => handoff.sender == name) { known.push_unique(root) }
  }

  // Steps 5 and 6.
  for name in order.filter(station => not truth.retired.has(station)) {
    expect_nothing_in_use_is_offered(edit studio, truth)
    if gone == name {
      expect studio.send("operator", "RETIRE {name}").starts_with("OK")
    } else {
      catch_up(edit studio, truth, name, known, gone)
    }
  }

  expect_nothing_in_use_is_offered(edit studio, truth)
  expect studio.send("operator", "UNUSED").starts_with("OK")
}

test "the steps bring back a link that only an unanswered handoff reaches" {
  var pair = Pair()
  for line in ["REGISTER sc/scene", "REGISTER h/1", "PASS sc/scene bo"] { pair.send("ann", line) }

  backup = copy pair.studio.state
  pair.send("ann", "LINK sc/scene h/1")
  for hold in copy pair.model.roots[..2] { pair.send("ann", "RELEASE {hold.id}") }

  follow_steps(edit pair.studio, pair.model, backup, stations, told: [])
  expect pair.studio.list("SWEEP h/") == []
  expect pair.studio.list("WHY h/1")
    == pair.studio.list("REFERENCES bo") + pair.studio.list("LINKS sc/scene")
  expect pair.studio.list("WHY h/1").map(line => "{line.cut(' ').0}") == ["handoff", "link"]
}

test "whatever a restore has lost, nothing that's in use is ever offered for deletion" (seed: u64) {
  var rng = random.new(seed), order = copy stations
  quotas = draw_quotas(edit rng)
  var pair = Pair(quotas)
  pair.work(edit rng)
  backup = copy pair.studio.state
  pair.work(edit rng)

  rng.shuffle(edit order)
  told = pair.model.roots.filter(root => root.sender is not none and rng.below(2) == 0)
  follow_steps(edit pair.studio, pair.model, backup, order, told)
}

// Ann's handoff may be in the backup, or be lost, or be lost while the backup has one just like it
// that Bo has declined. She may be there to catch up, or be retired at any point.
type Handoff = in_backup | lost | lost_behind_twin
type Retirement = never_retired | before_backup | after_backup | after_restore

test "the steps cover every unfinished handoff, whoever linked its asset and whoever is retired" {
  handoff = each(Handoff.all)
  retirement = each(Retirement.all)
  linker = each("ann", "bo", "cy")
  is_told = each(false, true)
  order = each(["ann", "bo", "cy"], ["cy", "bo", "ann"])
  if retirement is :before_backup and (handoff is not :in_backup or linker == "ann") { return }

  // Nobody who is left has any record of this handoff, so no steps could bring it back.
  if retirement is :after_restore and handoff is :lost and not is_told { return }

  var pair = Pair()
  for asset in ["scene", "shot", "frame"] { pair.send("ann", "REGISTER {asset}") }
  if handoff is not :lost { pair.send("ann", "PASS scene bo") }
  if retirement is :before_backup { pair.send("operator", "RETIRE ann") }
  backup = copy pair.studio.state

  if handoff is :lost_behind_twin { pair.send("bo", "DECLINE {pair.model.roots[3].id}") }
  if handoff is not :in_backup { pair.send("ann", "PASS scene bo") }
  for line in ["HOLD scene", "HOLD shot", "LINK scene shot", "LINK shot frame"] {
    pair.send(linker, line)
  }

  for hold in pair.model.roots.filter(root => root.sender is none) {
    pair.send(hold.holder, "RELEASE {hold.id}")
  }

  if retirement is :after_backup { pair.send("operator", "RETIRE ann") }
  told = pair.model.roots.filter(_ => is_told)
  gone: Str? = if retirement is :after_restore { "ann" } else { none }
  follow_steps(edit pair.studio, pair.model, backup, order, told, gone)
  expect pair.studio.list("UNUSED") == []
}
