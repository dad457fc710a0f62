import ./helpers { Studio }

test "a folder has the names that begin with it, at any depth, and no others" {
  var studio = Studio()
  longest = "x".repeat(255)
  names = ["ep1", "ep1.old/a", "ep1/a", "ep1/sh1/a", "ep10/a", "sets/ep1/a", longest]
  for name in names { studio.create("ann", "REGISTER {name}") }
  expect studio.send("operator", "RETIRE ann") == "OK 7"
  query = each("UNUSED", "CONDEMNED")
  if query == "CONDEMNED" {
    for name in names { expect studio.list("CONDEMN {name}") == [name] }
  }

  expect studio.list("{query} /") == names
  expect studio.list("{query} ep1/") == ["ep1/a", "ep1/sh1/a"]
  expect studio.list("{query} {each("ep2", "ep1/a", longest)}/") == []
}

test "use from outside a folder counts" {
  var studio = Studio()
  frame = studio.create("ann", "REGISTER ep1/frame")
  studio.create("bo", "REGISTER trailer")
  studio.create("bo", "LINK trailer ep1/frame")
  expect studio.send("ann", "RELEASE {frame}") == "OK"
  expect studio.list("UNUSED ep1/") == []
}
