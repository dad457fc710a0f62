import sim
import tasks
import ./helpers { Studio }

test "a command is stopped if the store gives it an id that has been used" {
  sim.allow_panics(1)
  var studio = Studio()
  id = studio.create("ann", "REGISTER frame")
  expect studio.send("ann", "RELEASE {id}") == "OK"

  setback = each(0, 1, 2)
  studio.requests -= setback  // The ids come from this count.
  reply = tasks.isolated(() => {
    var draft = copy studio
    draft.send("ann", "HOLD frame")
  }) catch _ {
    "stopped"
  }

  expect reply == if setback == 0 { "OK 00000003" } else { "stopped" }
}

test "after a restore, neither part of an id works alone" {
  var studio = Studio()
  studio.restore()
  id = studio.create("ann", "REGISTER frame")
  expect studio.send("ann", "RELEASE {each(id[..8], id[8..])}") == "ERR stale"
  expect studio.send("ann", "RELEASE {id}") == "OK"
}
