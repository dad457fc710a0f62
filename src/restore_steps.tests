// Walks through README.md's steps of a restore. These functions do just what the steps say. If they
// did more, they'd hide a gap in them.
//
// `truth` is a model that isn't restored, so it knows what's in use and what each file links to.
import random
import ./comparison { draw_quotas, Pair }
import ./helpers { id_in, Studio }
import ./listings { read_links, read_references, Root }
import ./model { Model, stations }
import ./state { State }

// Returns the roots that have no partner among the others. After a restore, ids can't pair them.
fn unmatched(roots: [Root], others: [Root]) -> List<Root> {
  var partners = others.map(other => Root { ..other, id: "" }), left = List<Root>()
  for root in roots {
    if partners.find(Root { ..root, id: "" }) is some(at) {
      _ = partners.remove(at)
    } else {
      left.push(root)
    }
  }

  left
}

// Returns the id of a new hold, whatever the restored server believes about the name.
fn take_hold(edit studio: Studio, name: Str, asset: Str) -> ignorable Text {
  reply = studio.send(name, "HOLD {asset}")
  if reply == "ERR condemned" { expect studio.send("operator", "FORGET {asset}") == "OK" }
  if reply.starts_with("OK") { id_in(reply) } else { studio.create(name, "REGISTER {asset}") }
}

fn release(edit studio: Studio, name: Str, id: Str) {
  expect studio.send(name, "RELEASE {id}") == "OK"
}

// Has the workstation check the roots' assets against their files, all the way down.
fn check_files(edit studio: Studio, truth: Model, name: Str, roots: [Root]) {
  var found = Set.of(roots.map(root => root.asset)), done = 0
  while done < found.size {
    source = copy found.key_at(done)
    hold = take_hold(edit studio, name, source)
    in_file = truth.edges.filter(edge => edge.source == source).map(edge => edge.target)
    linked = read_links(edit studio, source)
    for target in in_file.filter(asset => not linked.any(edge => edge.target == asset)) {
      target_hold = take_hold(edit studio, name, target)
      studio.create(name, "LINK {source} {target}")
      release(edit studio, name, target_hold)
    }

    for link in linked.filter(edge => not in_file.has(edge.target)) {
      expect studio.send(name, "UNLINK {source} {link.target} {link.id}") == "OK"
    }

    if truth.sizes.get(source) is some(bytes) {
      expect studio.send(name, "SIZE {source} {bytes}") == "OK"
    }

    release(edit studio, name, hold)
    found.extend(in_file)
    done += 1
  }
}

// A workstation's steps. It knows its own holds and the handoffs that it sent, but of those that
// it was sent, only the ones in `told`. It can't ask a sender that's `gone`.
fn catch_up(edit studio: Studio, truth: Model, name: Str, told: [Root], gone: Str?) {
  // Step 1.
  listed = read_references(edit studio, name)

  // Step 2.
  holds = listed.filter(root => root.sender is none)
  needed = truth.roots.filter(root => root.holder == name and root.sender is none)
  for root in unmatched(holds, needed) { release(edit studio, name, root.id) }
  for root in unmatched(needed, holds) { take_hold(edit studio, name, root.asset) }

  // Step 3.
  handoffs = listed.filter(root => root.sender is not none)
  missing_sent = unmatched(truth.roots.filter(root => root.sender == name), handoffs)
  missing_received = unmatched(told.filter(root => root.holder == name), handoffs)
  finished =
    unmatched(handoffs, truth.roots).filter(root => root.holder == name and root.sender != gone)
  for root in finished { expect studio.send(name, "DECLINE {root.id}") == "OK" }
  unfinished = unmatched(handoffs, finished) + missing_sent + missing_received

  // Step 4.
  check_files(edit studio, truth, name, needed + unfinished)

  // Step 5.
  for root in missing_sent {
    hold = take_hold(edit studio, name, root.asset)
    studio.create(name, "PASS {root.asset} {root.holder}")
    release(edit studio, name, hold)
  }

  for root in missing_received { take_hold(edit studio, name, root.asset) }

  // Step 6.
  expect studio.send(name, "READY") == "OK"
}

fn expect_nothing_in_use_is_offered(edit studio: Studio, truth: Model) {
  for asset in truth.assets.keys().filter(name => truth.depth(name) is not none) {
    for request in ["UNUSED", "CONDEMNED", "SWEEP /"] {
      expect not studio.send("operator", request).lines().has(asset)
    }

    expect not studio.send("operator", "WHY {asset}").contains("unused")
    expect studio.send("operator", "CONDEMN {asset}").starts_with("ERR")
  }
}

// Follows the operator's steps, and expects nothing that's in use to be offered at any point. The
// workstations catch up in this order, apart from one that's `gone` for good.
fn follow_steps(
  edit studio: Studio,
  truth: Model,
  backup: State,
  order: [Str],
  told: [Root],
  gone: Str? = none,
) {
  // These are the listings that were saved at each retirement, less what has been finished since.
  var saved = List<Root>()
  for name in truth.retired { saved.append(read_references(edit studio, name)) }

  // Steps 1 to 3.
  studio.state = copy backup
  studio.restore()

  // Step 4.
  statuses = studio.list("WORKSTATIONS")
  retired_since =
    truth.retired.filter(name => statuses.any(line => line.starts_with("{name} recovering ")))
  var known = copy told
  for name in retired_since {
    expect studio.send("operator", "RETIRE {name}").starts_with("OK")
    for root in saved.filter(handoff => handoff.sender == name) { known.push_unique(root) }
  }

  // Steps 5 and 6.
  for name in order.filter(station => not truth.retired.has(station)) {
    expect_nothing_in_use_is_offered(edit studio, truth)
    if gone == name {
      expect studio.send("operator", "RETIRE {name}").starts_with("OK")
    } else {
      catch_up(edit studio, truth, name, known, gone)
    }
  }

  expect_nothing_in_use_is_offered(edit studio, truth)
  expect studio.send("operator", "UNUSED").starts_with("OK")
}

test "the steps bring back a link that only an unanswered handoff reaches" {
  var pair = Pair()
  for line in ["REGISTER sc/scene", "REGISTER h/1", "PASS sc/scene bo"] { pair.send("ann", line) }

  backup = copy pair.studio.state
  pair.send("ann", "LINK sc/scene h/1")
  for hold in copy pair.model.roots[..2] { pair.send("ann", "RELEASE {hold.id}") }

  follow_steps(edit pair.studio, pair.model, backup, stations, told: [])
  expect pair.studio.list("SWEEP h/") == []
  expect pair.studio.list("WHY h/1")
    == pair.studio.list("REFERENCES bo") + pair.studio.list("LINKS sc/scene")
  expect pair.studio.list("WHY h/1").map(line => "{line.cut(' ').0}") == ["handoff", "link"]
}

test "whatever a restore has lost, nothing that's in use is ever offered for deletion" (seed: u64) {
  var rng = random.new(seed), order = copy stations
  quotas = draw_quotas(edit rng)
  var pair = Pair(quotas)
  pair.work(edit rng)
  backup = copy pair.studio.state
  pair.work(edit rng)

  rng.shuffle(edit order)
  told = pair.model.roots.filter(root => root.sender is not none and rng.below(2) == 0)
  follow_steps(edit pair.studio, pair.model, backup, order, told)
}

// Ann's handoff may be in the backup, or be lost, or be lost while the backup has one just like it
// that Bo has declined. She may be there to catch up, or be retired at any point.
type Handoff = in_backup | lost | lost_behind_twin
type Retirement = never_retired | before_backup | after_backup | after_restore

test "the steps cover every unfinished handoff, whoever linked its asset and whoever is retired" {
  handoff = each(Handoff.all)
  retirement = each(Retirement.all)
  linker = each("ann", "bo", "cy")
  is_told = each(false, true)
  order = each(["ann", "bo", "cy"], ["cy", "bo", "ann"])
  if retirement is :before_backup and (handoff is not :in_backup or linker == "ann") { return }

  // Nobody who is left has any record of this handoff, so no steps could bring it back.
  if retirement is :after_restore and handoff is :lost and not is_told { return }

  var pair = Pair()
  for asset in ["scene", "shot", "frame"] { pair.send("ann", "REGISTER {asset}") }
  if handoff is not :lost { pair.send("ann", "PASS scene bo") }
  if retirement is :before_backup { pair.send("operator", "RETIRE ann") }
  backup = copy pair.studio.state

  if handoff is :lost_behind_twin { pair.send("bo", "DECLINE {pair.model.roots[3].id}") }
  if handoff is not :in_backup { pair.send("ann", "PASS scene bo") }
  for line in ["HOLD scene", "HOLD shot", "LINK scene shot", "LINK shot frame"] {
    pair.send(linker, line)
  }

  for hold in pair.model.roots.filter(root => root.sender is none) {
    pair.send(hold.holder, "RELEASE {hold.id}")
  }

  if retirement is :after_backup { pair.send("operator", "RETIRE ann") }
  told = pair.model.roots.filter(_ => is_told)
  gone: Str? = if retirement is :after_restore { "ann" } else { none }
  follow_steps(edit pair.studio, pair.model, backup, order, told, gone)
  expect pair.studio.list("UNUSED") == []
}
