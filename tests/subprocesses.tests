// Charts inside charts.

import flows { Chart }
import ./helpers { describe, finish, in_parallel, says, started, with_tasks }

test "a subprocess ends only when no tokens remain in it, however deep they are" {
  var fulfil = in_parallel("fulfil", "bill")
  fulfil.subprocess("prepare", in_parallel("prepare", "pick label"))
  fulfil.path(["fulfil split", "prepare", "fulfil out"])
  var chart = with_tasks("thank")
  chart.subprocess("fulfil", fulfil)
  chart.path(["in", "fulfil", "thank", "out"])
  var process = started(chart.build(), "begin bill, begin pick, begin label")
  expect finish(edit process, "bill") == "" and finish(edit process, "pick") == ""
  expect finish(edit process, "label") == "begin thank"
}

test "a subprocess with nothing to do ends at once, and its conditions stay its own" {
  var inner = Chart<Text>.new()
  inner.start("inner in")
  inner.exclusive("needed")
  inner.task("review")
  inner.end("inner out")
  inner.path(["inner in", "needed"])
  inner.arrow_if("needed", "review", says(_, "review"))
  inner.otherwise("needed", "inner out")
  inner.arrow("review", "inner out")
  var chart = with_tasks("ship")
  chart.path(["in", "check", "ship", "out"])
  chart.subprocess("check", inner)
  _ = started(chart.build(), "begin ship")
  _ = started(chart.build(), "begin review", "review")
}

test "two runs of one subprocess don't share their merges" {
  var chart = with_tasks("after")
  chart.parallel("twice")
  chart.subprocess("parcel", in_parallel("parcel", "pack label"))
  chart.path(["in", "twice", "parcel", "after", "out"])
  chart.arrow("twice", "parcel")
  var process = started(chart.build(), "begin pack, begin label, begin pack, begin label")
  tasks = process.tasks()
  expect tasks[0].within == tasks[1].within and tasks[1].within != tasks[2].within
  expect process.complete(tasks[0].id, "").is_empty()
  expect process.complete(tasks[3].id, "").is_empty()
  expect describe(process.complete(tasks[1].id, "")) == "begin after"
  expect describe(process.complete(tasks[2].id, "")) == "begin after"
}

test "a merge waits for a subprocess, which can't be completed as if it were a task" {
  var chart = in_parallel("all", "bill")
  chart.subprocess("prepare", in_parallel("prepare", "pick"))
  chart.path(["all split", "prepare", "all join"])
  var process = started(chart.build(), "begin bill, begin pick")
  _ = finish(edit process, "bill")
  run = process.tasks()[0].within else panic("pick is in a subprocess")
  expect process.complete(run, "") fails :no_such_task(_)
  _ = finish(edit process, "pick")
  expect process.status() == :complete
}
