import ./helpers { scene_links, Studio, studio_with_links }

test "an asset that's picked up after it was listed can't be condemned" {
  var studio = studio_with_links(scene_links)
  expect studio.list("UNUSED") == ["frame", "scan", "scene"]
  studio.create("bo", "HOLD scene")
  expect studio.send("operator", "CONDEMN frame") == "ERR in_use"
  expect studio.send("operator", "FORGET frame") == "ERR not_condemned"
  expect studio.list("CONDEMNED") == []
}

test "an asset is condemned along with those that use it, but not those that it uses" {
  var studio = studio_with_links(scene_links)
  expect studio.list("CONDEMN scene") == ["scene", "scan"]
  expect studio.list("CONDEMNED") == ["scan", "scene"]
  expect studio.list("UNUSED") == ["frame"]
  expect studio.list("CONDEMN frame") == ["frame"]
}

test "nobody can start to depend on a condemned asset" {
  var studio = studio_with_links(scene_links)
  studio.create("bo", "REGISTER trailer")
  expect studio.list("CONDEMN frame") == ["frame", "scan", "scene"]
  request = each("HOLD scene", "LINK trailer frame", "PASS scan cy", "REGISTER frame", "WHY frame")
  expect studio.send("bo", request) == "ERR condemned"
}

test "a forgotten name can be registered again, and has none of its old links" {
  var studio = studio_with_links(scene_links)
  _ = studio.list("CONDEMN scan")
  expect studio.send("operator", "FORGET scan") == "OK"
  expect studio.send("bo", "HOLD scan") == "ERR missing"
  studio.create("bo", "REGISTER scan")
  expect studio.list("LINKS scan") == []
  expect studio.send("operator", "FORGET scan") == "ERR not_condemned"
}

test "during a recovery, every CONDEMN that's well formed gets the same refusal" {
  var studio = studio_with_links(scene_links)
  held = studio.create("bo", "REGISTER trailer")
  expect studio.list("CONDEMN scene") == ["scene", "scan"]
  studio.restore()
  for asset in ["frame", "trailer", "scene", "unknown"] {
    expect studio.send("operator", "CONDEMN {asset}") == "ERR recovering"
  }

  expect studio.send("operator", "CONDEMN ../frame") == "ERR invalid"

  // WHY is only refused where it would have called the asset unused.
  expect studio.send("bo", "WHY frame") == "ERR recovering"
  expect studio.list("WHY trailer") == ["hold {studio.state.id_prefix}{held} bo trailer"]
  expect studio.send("bo", "WHY scene") == "ERR condemned"
  expect studio.send("bo", "WHY unknown") == "ERR missing"
}

// ## Sweeping a folder

test "a sweep takes a folder's cycles, but not what they use outside it" {
  var studio =
    studio_with_links(["ep1/b ep1/sh1/a", "ep1/sh1/a ep1/b", "ep1/b ep10/a", "ep1/a ep1"])
  expect studio.list("SWEEP ep1/") == ["ep1/a", "ep1/b", "ep1/sh1/a"]
  expect studio.list("SWEEP ep1/") == []
  expect studio.list("UNUSED") == ["ep1", "ep10/a"]
  expect studio.send("bo", "HOLD ep1/b") == "ERR condemned"
}

test "a sweep leaves an unused asset outside the folder whole, however far its links go" {
  var studio = studio_with_links(["ep1/take promo", "promo ep1/a", "ep1/a ep1/b", "ep1/b ep1/c"])
  expect studio.send("operator", "RETIRE ann") == "OK 0"  // The links that she made outlast her.
  expect studio.list("SWEEP ep1/") == ["ep1/take"]
  expect studio.list("SWEEP /") == ["ep1/a", "ep1/b", "ep1/c", "promo"]
}

test "a subfolder's sweep leaves what an unused asset above it links to, until that's condemned" {
  var studio = Studio()
  workstations.enroll(edit studio.state, ["di"])
  studio.create("di", "REGISTER ep9/cut")
  last = studio.create("di", "REGISTER ep9/sh1/1")
  studio.create("di", "LINK ep9/cut ep9/sh1/1")
  expect studio.send("di", "WRAP ep9/ {last}") == "OK 2"
  expect studio.list("SWEEP ep9/sh1/") == []
  expect studio.list("CONDEMN ep9/cut") == ["ep9/cut"]
  expect studio.list("SWEEP ep9/sh1/") == ["ep9/sh1/1"]
}

test "a sweep spares what a held asset reaches by leaving the folder and coming back" {
  var studio = studio_with_links(["ep1/old ep1/take", "ep1/take scan", "scan ep1/a", "ep1/a ep1/b"])
  studio.create("bo", "HOLD ep1/take")
  expect studio.list("SWEEP ep1/") == ["ep1/old"]
}

test "a sweep spares all that an unfinished handoff reaches" {
  var studio = studio_with_links(["ep1/take ep1/a", "ep1/a ep1/b"])
  own = studio.create("bo", "HOLD ep1/a")
  studio.create("bo", "PASS ep1/a cy")
  expect studio.send("bo", "RELEASE {own}") == "OK"
  expect studio.list("SWEEP {each("/", "ep1/")}") == ["ep1/take"]
}
