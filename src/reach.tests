import random
import sim
import ./helpers { scene_links, Studio, studio_with_links }
import ./model { files }

test "an asset is unused once its last reference has been released" {
  var studio = Studio()
  anns = studio.create("ann", "REGISTER frame")
  bos = studio.create("bo", "HOLD frame")
  expect studio.send("ann", "RELEASE {anns}") == "OK"
  expect studio.list("UNUSED") == []
  expect studio.send("bo", "RELEASE {bos}") == "OK"
  expect studio.list("UNUSED") == ["frame"]
}

test "a group that refers only to itself is unused, along with what it uses" {
  var studio = studio_with_links(scene_links)
  id = studio.create("ann", "HOLD scene")
  expect studio.list("UNUSED") == []
  expect studio.send("ann", "RELEASE {id}") == "OK"
  expect studio.list("UNUSED") == ["frame", "scan", "scene"]
}

test "an unfinished handoff keeps all that it reaches" {
  var studio = studio_with_links(scene_links)
  id = studio.create("ann", "HOLD scene")
  handoff = studio.create("ann", "PASS scene bo")
  expect studio.send("ann", "RELEASE {id}") == "OK"
  expect studio.list("UNUSED") == []
  expect studio.send("bo", "DECLINE {handoff}") == "OK"
  expect studio.list("UNUSED") == ["frame", "scan", "scene"]
}

// UNUSED, SPACE and SWEEP / spend much of their time in this search. A clock's noise would hide a
// small loss of speed, so this counts allocated bytes, which are the same in every run.
test "searching the whole studio costs one plain lookup of links for each asset" (seed: u64) {
  var rng = random.new(seed)
  ends = List.filled_by(1 + rng.below(12), _ => {
    "{files[rng.below(files.size)]} {files[rng.below(files.size)]}"
  })

  studio = studio_with_links(ends.map(pair => pair[..]))
  roots = folders.names_in(studio.state.assets, folders.everything)
  plain = sim.bytes_allocated(() => {
    var reached = Set.of(roots)
    for root in roots { reached.extend(links.targets_of(studio.state, root)) }
  })

  search = sim.bytes_allocated(() => { _ = reached_from(studio.state, roots, folders.everything) })
  expect search <= plain
}
