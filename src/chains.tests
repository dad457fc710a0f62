import ./helpers { Studio }

test "the chain starts at whatever keeps the asset, as that passes from hand to hand" {
  var studio = Studio()
  ids = ["scene", "shot", "frame"].map(name => studio.create("ann", "REGISTER {name}"))
  links =
    ["scene shot", "shot frame"].map(ends => "link {studio.create("ann", "LINK {ends}")} {ends}")
  expect studio.list("WHY frame") == ["hold {ids[2]} ann frame"]

  handoff = studio.create("ann", "PASS scene bo")
  for id in ids { expect studio.send("ann", "RELEASE {id}") == "OK" }
  expect studio.list("WHY frame") == ["handoff {handoff} ann bo scene", links[0], links[1]]

  expect studio.send("bo", "CONFIRM {handoff}") == "OK"
  expect studio.list("WHY frame") == ["hold {handoff} bo scene", links[0], links[1]]

  expect studio.send("bo", "RELEASE {handoff}") == "OK"
  expect studio.list("WHY shot") == ["unused shot", "unused scene"]
}

test "an asset doesn't keep itself alive" {
  var studio = Studio()
  id = studio.create("ann", "REGISTER loop")
  studio.create("ann", "LINK loop loop")
  expect studio.send("ann", "RELEASE {id}") == "OK"
  expect studio.list("WHY loop") == ["unused loop"]
}

test "an asset that was never registered isn't called unused" {
  var studio = Studio()
  expect studio.send("operator", "WHY frame") == "ERR missing"
}
