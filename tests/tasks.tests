// Tasks that follow one another.

import flows { Chart, Flow, Id }
import ./helpers { finish, started, task_id }

fn pack_and_ship() -> Flow<Text> {
  var chart = Chart<Text>.new()
  chart.start("in")
  chart.task("pack")
  chart.task("ship")
  chart.end("out")
  chart.path(["in", "pack", "ship", "out"])
  chart.build()
}

test "each task begins when the one before it is done" {
  var process = started(pack_and_ship(), "begin pack")
  expect finish(edit process, "pack") == "begin ship"
  expect process.status() == :running
  expect finish(edit process, "ship") == ""
  expect process.status() == :complete and process.tasks().is_empty()
}

test "a process with nothing to do is complete at once" {
  var chart = Chart<Text>.new()
  chart.start("in")
  chart.end("out")
  chart.arrow("in", "out")
  expect started(chart.build(), "").status() == :complete
}

test "a repeated or made-up report is refused" {
  var process = started(pack_and_ship(), "begin pack")
  pack = task_id(process, "pack")
  _ = process.complete(pack, "")
  before = process.tasks()
  id = each(pack, Id(-1), Id(99))
  expect process.complete(id, "") fails :no_such_task(refused) and refused == id
  expect process.tasks() == before
}

test "a task that a loop comes back to has a new id" {
  var chart = Chart<Text>.new()
  chart.start("in")
  chart.task("poll")
  chart.path(["in", "poll", "poll"])
  var process = started(chart.build(), "begin poll")
  first = task_id(process, "poll")
  expect finish(edit process, "poll") == "begin poll"
  expect process.complete(first, "") fails :no_such_task(_)
}
