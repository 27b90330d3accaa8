// Reminders, which send out a new token and leave the work running.

import flows { Chart, Item, Tally }
import ./helpers {
  describe, finish, fire, in_parallel, just, listed, progress, says, started, task_id, with_tasks,
}

// Adds the reminder "nudge", which leads to the task "chase" and then to `end`.
fn add_nudge(edit chart: Chart<Text>, on: Str, end: Str = "out") {
  chart.reminder("nudge", on, 48h)
  chart.task("chase")
  chart.path(["nudge", "chase", end])
}

fn reviewing() -> Chart<Text> {
  var chart = with_tasks("review pay")
  chart.path(["in", "review", "pay", "out"])
  add_nudge(edit chart, "review")
  chart
}

test "a reminder goes off once, and the work carries on" {
  var process = started(reviewing().build(), "begin review, set nudge 172800s")
  review = task_id(process, "review")
  nudge = process.timers()[0]
  expect fire(edit process, "nudge") == "begin chase"
  expect task_id(process, "review") == review and process.timers().is_empty()
  expect process.fire(nudge.id, "") fails :no_such_timer(_)
  expect finish(edit process, "chase") == ""
  expect finish(edit process, "review") == "begin pay"
}

test "work that's done in time clears its reminder" {
  var process = started(reviewing().build(), "begin review, set nudge 172800s")
  nudge = process.timers()[0]
  expect finish(edit process, "review") == "clear nudge, begin pay"
  expect process.fire(nudge.id, "") fails :no_such_timer(_)
}

test "a reminder's token outlives the work that it was about" {
  var process = started(reviewing().build(), "begin review, set nudge 172800s")
  _ = fire(edit process, "nudge")
  expect finish(edit process, "review") == "begin pay" and finish(edit process, "pay") == ""
  expect process.status() == :running and process.tasks().map(task => task.name) == ["chase"]
  expect finish(edit process, "chase") == "" and process.status() == :complete
}

test "other timers stay set, and stopping the work only clears those" {
  var chart = reviewing()
  for name in ["escalate", "reassign"] { chart.task(name) }
  chart.reminder("warn", "review", 96h)
  chart.deadline("late", "review", 120h)
  chart.interruption("withdrawn", "review")
  chart.path(["warn", "escalate", "out"])
  chart.path(["late", "reassign", "out"])
  chart.arrow("withdrawn", "out")
  var process =
    started(chart.build(), "begin review, set nudge 172800s, set warn 345600s, set late 432000s")
  timers = process.timers()
  expect fire(edit process, "nudge") == "begin chase" and process.timers() == timers[1..]

  var withdrawn = copy process, canceled = copy process
  expect fire(edit process, "late") == "cancel review, clear warn, begin reassign"
  expect process.tasks().map(task => task.name) == ["chase", "reassign"]
  expect describe(withdrawn.interrupt("withdrawn", "")) == "cancel review, clear warn, clear late"
  expect describe(canceled.cancel()) == "cancel review, clear warn, clear late, cancel chase"
}

test "a token that comes back gets a new reminder" {
  var chart = with_tasks("review pay")
  chart.exclusive("verdict")
  chart.path(["in", "review", "verdict"])
  chart.arrow_if("verdict", "review", says(_, "rework"))
  chart.otherwise("verdict", "pay")
  chart.arrow("pay", "out")
  add_nudge(edit chart, "review")
  var process = started(chart.build(), "begin review, set nudge 172800s")
  first = process.timers()[0]
  _ = fire(edit process, "nudge")
  expect finish(edit process, "review", "rework") == "begin review, set nudge 172800s"
  expect process.fire(first.id, "") fails :no_such_timer(_)
  expect fire(edit process, "nudge") == "begin chase"
  expect process.tasks().map(task => task.name) == ["chase", "review", "chase"]
}

test "each token at a step has its own reminder" {
  var chart = with_tasks("review")
  chart.reminder("nudge", "review", 48h)
  chart.path(["in", "review", "out"])
  chart.arrow("nudge", "review")
  var process = started(chart.build(), "begin review, set nudge 172800s")
  expect fire(edit process, "nudge") == "begin review, set nudge 172800s"
  expect finish(edit process, "review") == ""
  expect finish(edit process, "review") == "clear nudge"
}

test "a reminder on a timer leaves that timer set" {
  var chart = with_tasks("pay")
  chart.timer("cool off", 96h)
  chart.path(["in", "cool off", "pay", "out"])
  add_nudge(edit chart, "cool off")
  var process = started(chart.build(), "set cool off 345600s, set nudge 172800s")
  var early = copy process
  expect fire(edit early, "cool off") == "clear nudge, begin pay"
  expect fire(edit process, "nudge") == "begin chase"
  expect fire(edit process, "cool off") == "begin pay"
}

test "a reminder on a subprocess sends its token outside it" {
  var chart = with_tasks("pay")
  chart.subprocess("work", in_parallel("work", "a b"))
  chart.path(["in", "work", "pay", "out"])
  add_nudge(edit chart, "work")
  var process = started(chart.build(), "set nudge 172800s, begin a, begin b")
  expect fire(edit process, "nudge") == "begin chase"
  expect finish(edit process, "a") == "" and finish(edit process, "b") == "begin pay"
}

test "an item runs until its reminder's token has ended too" {
  var inner = just("pick")
  add_nudge(edit inner, "pick", "pick out")
  var chart = with_tasks("")
  chart.for_each("lines", inner, listed, limit: 1)
  chart.path(["in", "lines", "out"])
  var process = started(chart.build(), "begin pick a#0, set nudge a#0 172800s", "a b c")
  expect fire(edit process, "nudge a#0") == "begin chase a#0"
  expect finish(edit process, "pick a#0") == ""
  expect progress(process) == ["lines: ended; running a#0; to start b#1 c#2"]
  expect finish(edit process, "chase a#0") == "begin pick b#1, set nudge b#1 172800s"
}

test "a reminder on a for-each step is set once for the whole list" {
  var chart = with_tasks("")
  chart.for_each("lines", just("pick"), listed, limit: 2)
  chart.path(["in", "lines", "out"])
  add_nudge(edit chart, "lines")
  var process = started(chart.build(), "set nudge 172800s, begin pick a#0, begin pick b#1", "a b c")
  expect fire(edit process, "nudge") == "begin chase"
  expect finish(edit process, "pick a#0") == "begin pick c#2"
}

fn is_always_enough(_data: Text, _tally: Tally, _around: [Item]) -> Bool { true }

test "a reminder ends no item, and a list that has had enough only clears those still set" {
  var inner = just("pick")
  inner.reminder("nudge", "pick", 48h)
  inner.arrow("nudge", "pick out")
  var chart = with_tasks("")
  chart.for_each("lines", inner, listed, enough: is_always_enough)
  chart.path(["in", "lines", "out"])
  var (process, _) = chart.build().start("a b c")
  expect fire(edit process, "nudge a#0") == "" and fire(edit process, "nudge b#1") == ""
  expect finish(edit process, "pick a#0") == "cancel pick b#1, cancel pick c#2, clear nudge c#2"
}

test "a reminder whose token has no arrow to take is refused, and stays set" {
  var chart = with_tasks("review chase")
  chart.reminder("nudge", "review", 48h)
  chart.exclusive("who")
  chart.path(["in", "review", "out"])
  chart.arrow("nudge", "who")
  chart.arrow_if("who", "chase", says(_, "known"))
  chart.arrow("chase", "out")
  var process = started(chart.build(), "begin review, set nudge 172800s")
  expect fire(edit process, "nudge") fails :no_arrow_applies("who", [])
  expect process.interrupt("nudge", "known") fails :no_such_interruption("nudge")
  expect fire(edit process, "nudge", "known") == "begin chase"
}
