import ./helpers { Studio }

test "SPACE starts with its folder, and sorts the rest with their slashes" {
  var studio = Studio()
  for name in ["-/a", "ep1", "ep1/a", "ep1/sh1/take/a", "ep1.old/a", "ep10/a"] {
    studio.create("ann", "REGISTER {name}")
  }

  expect studio.list("SPACE /")
    == ["/ 0 0 0 6", "-/ 0 0 0 1", "ep1.old/ 0 0 0 1", "ep1/ 0 0 0 2", "ep10/ 0 0 0 1"]
  expect studio.list("SPACE ep1/") == ["ep1/ 0 0 0 2", "ep1/sh1/ 0 0 0 1"]
  expect studio.list("SPACE ep2/") == ["ep2/ 0 0 0 0"]
}

test "an asset counts once, however many references and links reach it" {
  var studio = Studio()
  for name in ["frame", "scene"] {
    studio.create("ann", "REGISTER {name}")
    studio.create("ann", "LINK {name} frame")
    studio.create("ann", "PASS {name} bo")
  }

  expect studio.send("ann", "SIZE frame 7") == "OK"
  expect studio.list("SPACE /") == ["/ 7 0 0 1"]
}

test "a total that's too large for 64 bits is exact" {
  var studio = Studio()
  for i in 0..20_000 {
    studio.state.assets.put("new-{i.zero_pad(5)}", Asset { bytes: 999_999_999_999_999 })
    studio.state.condemned.put("old-{i.zero_pad(5)}", Asset { bytes: 999_999_999_999_998 })
  }

  expect studio.list("SPACE /") == ["/ 0 19999999999999980000 19999999999999960000 0"]
}
