// Compares the commands, orders and queries with a slow model that shares none of their code.
import random
import ./helpers { id_in, lines_in, Studio }
import ./listings { Edge, read_links, read_references, Root }

const stations: [Str] = ["ann", "bo", "cy"]
const files: [Str] = ["a", "a/b", "a/c", "a/d/e", "a.b/c", "ab"]
const folder_names: [Str] = ["/", "a.b/", "a/", "a/d/", "ab/"]

data Model {
  quotas: Quotas = Quotas {},
  assets: Set<Text> = Set(),
  condemned: Set<Text> = Set(),
  sizes: Map<Text, Int> = Map(),
  retired: Set<Text> = Set(),
  recovering: Set<Text> = Set(),
  roots: List<Root> = [],  // The holds are in the order that they were taken.
  edges: List<Edge> = [],
  given_ids: Set<Text> = Set(),
}

fn Model.holds(self, caller: Str, asset: Str) -> Bool {
  @roots.any(root => root.holder == caller and root.asset == asset and root.sender is none)
}

// Returns the fewest links from one of `starts` to the asset.
fn Model.distance(self, starts: [Text], asset: Str) -> Int? {
  var reached = Set.of(starts)
  for distance in 0..files.size {
    if reached.has(asset) { return distance }
    reached.extend(@edges.filter(edge => reached.has(edge.source)).map(edge => edge.target))
  }

  none
}

fn Model.depth(self, asset: Str) -> Int? { @distance(@roots.map(root => root.asset), asset) }

fn is_inside(asset: Str, folder: Str) -> Bool { folder == "/" or asset.starts_with(folder) }

fn Model.unused(self) -> List<Text> {
  @assets.keys().filter(asset => @depth(asset) is none).sorted()
}

// Returns each count that has a quota, along with that quota.
fn Model.counts(self) -> List<(Int, Int)> {
  var counts: List<(Int, Int)> = [(@assets.size, @quotas.assets), (@edges.size, @quotas.links)]
  for name in stations {
    counts.push((@roots.count(root => root.holder == name), @quotas.references_each))
    counts.push((@roots.count(root => root.sender == name), @quotas.handoffs_each))
  }

  counts
}

// Returns whether the request should be accepted.
fn Model.command(edit self, caller: Str, line: Str, new_id: Str) -> Bool {
  var after = copy self
  if not after.command_without_quotas(caller, line, new_id) { return false }
  before = @counts()
  for i, (count, quota) in after.counts() {
    limit = if @recovering.has(caller) { 2 * quota } else { quota }
    if count > before[i].0 and count > limit { return false }
  }

  self = after
  true
}

fn Model.command_without_quotas(edit self, caller: Str, line: Str, new_id: Str) -> Bool {
  if @retired.has(caller) { return false }
  match line.words().list() {
    ["REGISTER", asset] if not @assets.has(asset) and not @condemned.has(asset) => {
      @assets.add(asset)
      @roots.push(Root { id: new_id, holder: caller, asset })
    }
    ["HOLD", asset] if @assets.has(asset) => @roots.push(Root { id: new_id, holder: caller, asset })
    ["PASS", asset, holder] if @holds(caller, asset) and not @retired.has(holder) =>
      @roots.push(Root { id: new_id, holder, asset, sender: caller })
    ["LINK", source, target] if @holds(caller, source) and @assets.has(target) => {
      @edges.retain(edge => edge.source != source or edge.target != target)
      @edges.push(Edge { id: new_id, source, target })
    }
    ["UNLINK", source, target, id] if @holds(caller, source) => {
      at = @edges.find(Edge { id, source, target }) else return false
      _ = @edges.remove(at)
    }
    ["SIZE", asset, bytes] if @holds(caller, asset) =>
      @sizes[asset] = bytes.to_int() else panic("the test sends a number")
    ["WRAP", folder, id] => {
      own = @roots.filter(root => root.holder == caller and root.sender is none)
      gathered = own.filter(root => is_inside(root.asset, folder)).map(root => root.id)
      last = gathered.find(id) else return false
      @roots.retain(root => not gathered[..last + 1].has(root.id))
    }
    ["READY"] => _ = @recovering.swap_remove(caller)
    [verb, id] => {
      at = @roots.find_where(root => root.id == id and root.holder == caller) else return false
      match (verb, @roots[at].sender is none) {
        ("CONFIRM", true) => {}
        ("CONFIRM", false) => {
          handoff = @roots.remove(at)
          @roots.push(Root { ..handoff, sender: none })
        }
        ("RELEASE", true) | ("DECLINE", false) => _ = @roots.remove(at)
        else => return false
      }
    }
    else => return false
  }

  true
}

fn Model.order(edit self, line: Str) -> Bool {
  match line.words().list() {
    ["RETIRE", name] => {
      @retired.add(name)
      @recovering.swap_remove(name)
      @roots.retain(root => root.holder != name)
    }
    ["CONDEMN" | "SWEEP", _] if not @recovering.is_empty() => return false
    ["CONDEMN", asset] if @assets.has(asset) and @depth(asset) is none => {
      @condemn(@assets.filter(user => @distance([user], asset) is not none))
    }
    ["SWEEP", folder] => @condemn(Set.of(@swept(folder)))
    ["FORGET", asset] if @condemned.has(asset) => {
      @condemned.swap_remove(asset)
      @sizes.swap_remove(asset)
    }
    else => return false
  }

  true
}

fn Model.swept(self, folder: Str) -> List<Text> {
  outside = @assets.keys().filter(asset => not is_inside(asset, folder))
  @unused().filter(asset => is_inside(asset, folder) and @distance(outside, asset) is none)
}

fn Model.condemn(edit self, group: Set<Text>) {
  @assets.remove_all(group)
  @condemned.add_all(group)
  @edges.retain(edge => not group.has(edge.source))
}

// Returns the id on each line of the server's listings of references and links.
fn listed_ids(edit studio: Studio, sources: Set<Text>) -> List<Text> {
  var found = List<Text>()
  for name in stations {
    found.append(read_references(edit studio, name).map(root => root.id))
  }

  for source in sources {
    found.append(read_links(edit studio, source).map(edge => edge.id))
  }

  found
}

// Starts both with --restored, and expects each reference and link to get an id that's new.
fn Model.restore(edit self, edit studio: Studio) {
  for name in stations {
    if not @retired.has(name) { @recovering.add(name) }
  }

  before = listed_ids(edit studio, @assets)
  studio.restore()
  var new_ids = Map<Text, Text>()
  for i, id in listed_ids(edit studio, @assets) { new_ids[before[i]] = id }
  for _, id in new_ids { expect @given_ids.add(id) }
  for edit root in @roots {
    root.id = new_ids.get(root.id) else panic("a reference has gone")
  }

  for edit edge in @edges { edge.id = new_ids.get(edge.id) else panic("a link has gone") }
}

fn Model.status(self, name: Str) -> Str {
  if @recovering.has(name) {
    "recovering"
  } else if @retired.has(name) {
    "retired"
  } else {
    "active"
  }
}

// Expects a chain that starts at a root, follows links to the asset, and is as short as any.
fn Model.expect_chain(self, asset: Str, lines: [Text]) {
  expect @depth(asset) == lines.size - 1
  start = @roots.first_where(root => lines[0] == root.line())
    else panic("the chain's reference doesn't exist")

  var end = start.asset
  for line in lines[1..] {
    next = @edges.first_where(edge => edge.source == end and line == edge.line())
      else panic("the chain is broken")
    end = next.target
  }

  expect end == asset
}

fn Model.bytes(self, assets: [Text]) -> Int { assets.sum(asset => @sizes.get(asset) else 0) }

fn Model.all_inside(self, folder: Str) -> List<Text> {
  (@assets.keys() + @condemned.keys()).filter(asset => is_inside(asset, folder))
}

fn Model.space_line(self, folder: Str) -> Text {
  inside = @all_inside(folder)
  used = @bytes(inside.filter(asset => @depth(asset) is not none))
  condemned = @bytes(inside.filter(asset => @condemned.has(asset)))
  unsized = inside.count(asset => not @sizes.has(asset))
  "{folder} {used} {@bytes(inside) - used - condemned} {condemned} {unsized}"
}

table children_of(folder: Str) -> List<Text> {
  "/"  => ["a.b/", "a/"]
  "a/" => ["a/d/"]
  else => []
}

fn Model.expect_same_folder(self, edit studio: Studio, folder: Str) {
  condemned = @condemned.keys().sorted()
  expect studio.list("UNUSED {folder}") == @unused().filter(asset => is_inside(asset, folder))
  expect studio.list("CONDEMNED {folder}") == condemned.filter(asset => is_inside(asset, folder))

  children = children_of(folder).filter(child => not @all_inside(child).is_empty())
  expect studio.list("SPACE {folder}")
    == [@space_line(folder)] + children.map(child => @space_line(child))
}

// Finds what each workstation alone keeps by retiring it from a copy of the model.
fn Model.expect_same_keeps(self, edit studio: Studio) {
  var summary = List<Text>()
  for name in stations {
    var after = copy self
    expect after.order("RETIRE {name}")
    kept = after.unused().filter(asset => @depth(asset) is not none)
    lines = kept.map(asset => "{asset} {@sizes.get(asset).map(bytes => "{bytes}") else "unsized"}")
    expect studio.list("KEEPS {name}") == lines
    if not @retired.has(name) { summary.push("{name} {kept.size} {@bytes(kept)}") }
  }

  expect studio.list("KEEPS") == summary
}

fn Model.expect_same_answers(self, edit studio: Studio) {
  if @recovering.is_empty() {
    expect studio.list("UNUSED") == @unused()
    expect studio.list("CONDEMNED") == @condemned.keys().sorted()
    for folder in folder_names { @expect_same_folder(edit studio, folder) }
    @expect_same_keeps(edit studio)
  } else {
    for query in [
      "UNUSED", "CONDEMNED", "UNUSED a/", "CONDEMNED a/", "SPACE /", "KEEPS", "KEEPS ann",
    ] {
      expect studio.send("operator", query) == "ERR recovering"
    }
  }

  statuses = studio.list("WORKSTATIONS")
  for i, name in stations {
    expect statuses[i].starts_with("{name} {@status(name)} ")
    roots = @roots.filter(root => root.holder == name or root.sender == name)
    expect studio.list("REFERENCES {name}").sorted() == roots.map(root => root.line()).sorted()
  }

  for asset in @assets {
    edges = @edges.filter(edge => edge.source == asset)
    expect studio.list("LINKS {asset}").sorted() == edges.map(edge => edge.line()).sorted()

    why = studio.send("operator", "WHY {asset}")
    if @depth(asset) is not none {
      @expect_chain(asset, lines_in(why))
    } else if @recovering.is_empty() {
      users = @assets.filter(user => @distance([user], asset) is not none)
      expect lines_in(why).sorted() == users.map(user => "unused {user}").sorted()
    } else {
      expect why == "ERR recovering"
    }
  }
}

fn pick(edit rng: random.Rng, choices: [Str]) -> Text { choices[rng.below(choices.size)] }

// Returns a caller and its request, which usually names something that exists.
fn Model.new_request(self, edit rng: random.Rng) -> (Text, Text) {
  anyone = pick(edit rng, stations)
  if rng.below(if @recovering.is_empty() { 100 } else { 3 }) == 0 { return (anyone, "READY") }
  file = pick(edit rng, files)
  root = rng.choice(@roots) else return (anyone, "{pick(edit rng, ["REGISTER", "HOLD"])} {file}")
  caller = if rng.below(5) == 0 { anyone } else { root.holder }
  match rng.below(122) {
    0..=9 => (anyone, "REGISTER {file}")
    10..=17 => (anyone, "HOLD {file}")
    18..=44 => (caller, "RELEASE {root.id}")
    45..=52 => (caller, "PASS {root.asset} {anyone}")
    53..=59 => (caller, "CONFIRM {root.id}")
    60..=66 => (caller, "DECLINE {root.id}")
    67..=72 if rng.choice(@edges) is some(edge) =>
      (caller, "UNLINK {edge.source} {edge.target} {edge.id}")
    73..=76 => ("operator", "CONDEMN {file}")
    77..=84 => ("operator", "FORGET {file}")
    85 => ("operator", "RETIRE {anyone}")
    86..=89 => ("operator", "SWEEP {pick(edit rng, folder_names)}")
    90..=99 => (caller, "SIZE {root.asset} {rng.below(20)}")
    100..=107 => (caller, "WRAP {pick(edit rng, folder_names)} {root.id}")
    else => (caller, "LINK {root.asset} {file}")
  }
}

// Sends the request to both, and expects them to agree on whether it's accepted.
fn Model.send(edit self, edit studio: Studio, caller: Str, line: Str) {
  reply = studio.send(caller, line)
  if line.strip_prefix("SWEEP ") is some(folder) and @recovering.is_empty() {
    expect lines_in(reply) == @swept(folder)
  }

  roots_before = @roots.size
  is_accepted = if caller == "operator" {
    @order(line)
  } else {
    @command(caller, line, reply.trim_prefix("OK "))
  }

  @given_ids.extend(@roots.map(root => root.id) + @edges.map(edge => edge.id))
  expect reply.starts_with("OK") == is_accepted
  if is_accepted and line.starts_with("WRAP ") { expect reply == "OK {roots_before - @roots.size}" }
}

// Each quota is either the real one or small enough to reach. A workstation has room for at least
// the two extra holds that it takes in the steps of a restore.
fn draw_quotas(edit rng: random.Rng) -> Quotas {
  var quotas = Quotas {}
  if rng.below(3) == 0 { quotas.assets = 1 + rng.below(4) }
  if rng.below(3) == 0 { quotas.links = 1 + rng.below(4) }
  if rng.below(3) == 0 { quotas.references_each = 2 + rng.below(3) }
  if rng.below(3) == 0 { quotas.handoffs_each = 1 }
  quotas
}

test "the server agrees with a model, while requests are repeated late" (seed: u64) {
  var rng = random.new(seed), history = List<(Text, Text)>()
  quotas = draw_quotas(edit rng)
  var studio = Studio(quotas), model = Model { quotas }
  for _ in 0..100 {
    if rng.below(100) == 0 { model.restore(edit studio) }
    history.push(model.new_request(edit rng))
    (caller, line) =
      history[if rng.below(5) == 0 { rng.below(history.size) } else { history.size - 1 }]
    model.send(edit studio, caller, line)
    model.expect_same_answers(edit studio)
  }
}

// ## Restoring a backup

fn Model.work(edit self, edit studio: Studio, edit rng: random.Rng) {
  for _ in 0..rng.below(100) {
    (caller, line) = @new_request(edit rng)
    @send(edit studio, caller, line)
  }
}

fn Model.expect_stale(self, edit studio: Studio, id: Str) {
  for name in stations.filter(station => not @retired.has(station)) {
    for verb in ["RELEASE", "WRAP /", "CONFIRM", "DECLINE"] {
      expect studio.send(name, "{verb} {id}") == "ERR stale"
    }

    for edge in @edges.filter(link => @holds(name, link.source)) {
      expect studio.send(name, "UNLINK {edge.source} {edge.target} {id}") == "ERR stale"
    }
  }
}

test "whichever backup is restored, all earlier ids are stale, and only ids change" (seed: u64) {
  var studio = Studio(), model = Model {}, rng = random.new(seed), backups = List<(State, Model)>()
  for _ in 0..3 {
    model.work(edit studio, edit rng)
    backups.push((copy studio.state, copy model))
    model.work(edit studio, edit rng)

    earlier_ids = copy model.given_ids
    (backup, model_then) = backups[rng.below(backups.size)]
    studio.state = copy backup
    model = Model { ..model_then, given_ids: earlier_ids }
    model.restore(edit studio)
    for id in earlier_ids { model.expect_stale(edit studio, id) }
    model.expect_same_answers(edit studio)
  }
}

// ## The steps of a restore
// The model isn't restored, so it still knows what's really in use and what each file links to.
// These functions do just what README.md's steps say. If they did more, they'd hide a gap in them.

// Returns the roots that have no partner among the others. After a restore, ids can't pair them.
fn unmatched(roots: [Root], others: [Root]) -> List<Root> {
  var partners = others.map(other => Root { ..other, id: "" }), left = List<Root>()
  for root in roots {
    if partners.find(Root { ..root, id: "" }) is some(at) {
      _ = partners.remove(at)
    } else {
      left.push(root)
    }
  }

  left
}

// Returns the id of a new hold, whatever the restored server believes about the name.
fn take_hold(edit studio: Studio, name: Str, asset: Str) -> ignorable Text {
  reply = studio.send(name, "HOLD {asset}")
  if reply == "ERR condemned" { expect studio.send("operator", "FORGET {asset}") == "OK" }
  if reply.starts_with("OK") { id_in(reply) } else { studio.create(name, "REGISTER {asset}") }
}

fn release(edit studio: Studio, name: Str, id: Str) {
  expect studio.send(name, "RELEASE {id}") == "OK"
}

// Has the workstation check the roots' assets against their files, all the way down.
fn Model.check_files(self, edit studio: Studio, name: Str, roots: [Root]) {
  var found = Set.of(roots.map(root => root.asset)), done = 0
  while done < found.size {
    source = copy found.key_at(done)
    hold = take_hold(edit studio, name, source)
    in_file = @edges.filter(edge => edge.source == source).map(edge => edge.target)
    linked = read_links(edit studio, source)
    for target in in_file.filter(asset => not linked.any(edge => edge.target == asset)) {
      target_hold = take_hold(edit studio, name, target)
      studio.create(name, "LINK {source} {target}")
      release(edit studio, name, target_hold)
    }

    for link in linked.filter(edge => not in_file.has(edge.target)) {
      expect studio.send(name, "UNLINK {source} {link.target} {link.id}") == "OK"
    }

    if @sizes.get(source) is some(bytes) {
      expect studio.send(name, "SIZE {source} {bytes}") == "OK"
    }

    release(edit studio, name, hold)
    found.extend(in_file)
    done += 1
  }
}

// A workstation's steps. It knows its own holds and the handoffs that it sent, but of those that
// it was sent, only the ones in `told`. It can't ask a sender that's `gone`.
fn Model.catch_up(self, edit studio: Studio, name: Str, told: [Root], gone: Str?) {
  // Step 1.
  listed = read_references(edit studio, name)

  // Step 2.
  holds = listed.filter(root => root.sender is none)
  needed = @roots.filter(root => root.holder == name and root.sender is none)
  for root in unmatched(holds, needed) { release(edit studio, name, root.id) }
  for root in unmatched(needed, holds) { take_hold(edit studio, name, root.asset) }

  // Step 3.
  handoffs = listed.filter(root => root.sender is not none)
  missing_sent = unmatched(@roots.filter(root => root.sender == name), handoffs)
  missing_received = unmatched(told.filter(root => root.holder == name), handoffs)
  finished = unmatched(handoffs, @roots).filter(root => root.holder == name and root.sender != gone)
  for root in finished { expect studio.send(name, "DECLINE {root.id}") == "OK" }
  unfinished = unmatched(handoffs, finished) + missing_sent + missing_received

  // Step 4.
  @check_files(edit studio, name, needed + unfinished)

  // Step 5.
  for root in missing_sent {
    hold = take_hold(edit studio, name, root.asset)
    studio.create(name, "PASS {root.asset} {root.holder}")
    release(edit studio, name, hold)
  }

  for root in missing_received { take_hold(edit studio, name, root.asset) }

  // Step 6.
  expect studio.send(name, "READY") == "OK"
}

fn Model.expect_nothing_in_use_is_offered(self, edit studio: Studio) {
  for asset in @assets.keys().filter(name => @depth(name) is not none) {
    for request in ["UNUSED", "CONDEMNED", "SWEEP /"] {
      expect not studio.send("operator", request).lines().has(asset)
    }

    expect not studio.send("operator", "WHY {asset}").contains("unused")
    expect studio.send("operator", "CONDEMN {asset}").starts_with("ERR")
  }
}

// Follows the operator's steps, and expects nothing that's in use to be offered at any point. The
// workstations catch up in this order, apart from one that's `gone` for good.
fn Model.follow_steps(
  self,
  edit studio: Studio,
  backup: State,
  order: [Str],
  told: [Root],
  gone: Str? = none,
) {
  // These are the listings that were saved at each retirement, less what has been finished since.
  var saved = List<Root>()
  for name in @retired { saved.append(read_references(edit studio, name)) }

  // Steps 1 to 3.
  studio.state = copy backup
  studio.restore()

  // Step 4.
  statuses = studio.list("WORKSTATIONS")
  retired_since =
    @retired.filter(name => statuses.any(line => line.starts_with("{name} recovering ")))
  var known = copy told
  for name in retired_since {
    expect studio.send("operator", "RETIRE {name}").starts_with("OK")
    for root in saved.filter(handoff => handoff.sender == name) { known.push_unique(root) }
  }

  // Steps 5 and 6.
  for name in order.filter(station => not @retired.has(station)) {
    @expect_nothing_in_use_is_offered(edit studio)
    if gone == name {
      expect studio.send("operator", "RETIRE {name}").starts_with("OK")
    } else {
      @catch_up(edit studio, name, known, gone)
    }
  }

  @expect_nothing_in_use_is_offered(edit studio)
  expect studio.send("operator", "UNUSED").starts_with("OK")
}

test "the steps bring back a link that only an unanswered handoff reaches" {
  var studio = Studio(), model = Model {}
  for line in ["REGISTER sc/scene", "REGISTER h/1", "PASS sc/scene bo"] {
    model.send(edit studio, "ann", line)
  }

  backup = copy studio.state
  model.send(edit studio, "ann", "LINK sc/scene h/1")
  for hold in copy model.roots[..2] { model.send(edit studio, "ann", "RELEASE {hold.id}") }

  model.follow_steps(edit studio, backup, stations, told: [])
  expect studio.list("SWEEP h/") == []
  expect studio.list("WHY h/1") == studio.list("REFERENCES bo") + studio.list("LINKS sc/scene")
  expect studio.list("WHY h/1").map(line => "{line.cut(' ').0}") == ["handoff", "link"]
}

test "whatever a restore has lost, nothing that's in use is ever offered for deletion" (seed: u64) {
  var rng = random.new(seed), order = copy stations
  quotas = draw_quotas(edit rng)
  var studio = Studio(quotas), model = Model { quotas }
  model.work(edit studio, edit rng)
  backup = copy studio.state
  model.work(edit studio, edit rng)

  rng.shuffle(edit order)
  told = model.roots.filter(root => root.sender is not none and rng.below(2) == 0)
  model.follow_steps(edit studio, backup, order, told)
}

// Ann's handoff may be in the backup, or be lost, or be lost while the backup has one just like it
// that Bo has declined. She may be there to catch up, or be retired at any point.
type Handoff = in_backup | lost | lost_behind_twin
type Retirement = never_retired | before_backup | after_backup | after_restore

test "the steps cover every unfinished handoff, whoever linked its asset and whoever is retired" {
  handoff = each(Handoff.all)
  retirement = each(Retirement.all)
  linker = each("ann", "bo", "cy")
  is_told = each(false, true)
  order = each(["ann", "bo", "cy"], ["cy", "bo", "ann"])
  if retirement is :before_backup and (handoff is not :in_backup or linker == "ann") { return }

  // Nobody who is left has any record of this handoff, so no steps could bring it back.
  if retirement is :after_restore and handoff is :lost and not is_told { return }

  var studio = Studio(), model = Model {}
  for asset in ["scene", "shot", "frame"] { model.send(edit studio, "ann", "REGISTER {asset}") }
  if handoff is not :lost { model.send(edit studio, "ann", "PASS scene bo") }
  if retirement is :before_backup { model.send(edit studio, "operator", "RETIRE ann") }
  backup = copy studio.state

  if handoff is :lost_behind_twin { model.send(edit studio, "bo", "DECLINE {model.roots[3].id}") }
  if handoff is not :in_backup { model.send(edit studio, "ann", "PASS scene bo") }
  for line in ["HOLD scene", "HOLD shot", "LINK scene shot", "LINK shot frame"] {
    model.send(edit studio, linker, line)
  }

  for hold in model.roots.filter(root => root.sender is none) {
    model.send(edit studio, hold.holder, "RELEASE {hold.id}")
  }

  if retirement is :after_backup { model.send(edit studio, "operator", "RETIRE ann") }
  told = model.roots.filter(_ => is_told)
  gone: Str? = if retirement is :after_restore { "ann" } else { none }
  model.follow_steps(edit studio, backup, order, told, gone)
  expect studio.list("UNUSED") == []
}
