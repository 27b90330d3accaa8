// Timers that tokens wait at, and deadlines on other steps.

import flows { Chart, TimerId }
import ./helpers { describe, finish, fire, in_parallel, started, task_id, with_tasks }

fn cooling_off() -> Chart<Text> {
  var chart = with_tasks("ship")
  chart.timer("cool off", 30s)
  chart.interruption("waived", "cool off")
  chart.path(["in", "cool off", "ship", "out"])
  chart.arrow("waived", "ship")
  chart
}

test "a token waits at a timer until it fires, which it can only do once" {
  var process = started(cooling_off().build(), "set cool off 30s")
  expect process.status() == :running
  timer = process.timers()[0]
  expect process.complete(timer.id.token, "") fails :no_such_task(_)
  expect fire(edit process, "cool off") == "begin ship"
  expect process.fire(timer.id, "") fails :no_such_timer(_)
}

test "interrupting a wait clears its timer" {
  var process = started(cooling_off().build(), "set cool off 30s")
  expect describe(process.interrupt("waived", "")) == "clear cool off, begin ship"
}

fn approval() -> Chart<Text> {
  var chart = with_tasks("approve escalate")
  chart.deadline("late", "approve", 10s)
  chart.deadline("expired", "approve", 50s)
  chart.path(["in", "approve", "out"])
  chart.path(["late", "escalate", "out"])
  chart.arrow("expired", "out")
  chart
}

test "a task that's done in time clears its deadlines" {
  var process = started(approval().build(), "begin approve, set late 10s, set expired 50s")
  late = process.timers()[0]
  expect finish(edit process, "approve") == "clear late, clear expired"
  expect process.fire(late.id, "") fails :no_such_timer(_)
  expect process.status() == :complete
}

test "a deadline cancels its task, and clears the task's other deadline" {
  var process = started(approval().build(), "begin approve, set late 10s, set expired 50s")
  approve = task_id(process, "approve")
  expect process.fire(TimerId { token: approve, name: "approve" }, "") fails :no_such_timer(_)
  expect fire(edit process, "late") == "cancel approve, clear expired, begin escalate"
  expect process.complete(approve, "") fails :no_such_task(_)
}

fn slow_subprocess() -> Chart<Text> {
  var inner = in_parallel("work", "a b")
  inner.deadline("a late", "a", 5s)
  inner.arrow("a late", "work join")
  var chart = with_tasks("apologize")
  chart.subprocess("work", inner)
  chart.deadline("too slow", "work", 20s)
  chart.path(["in", "work", "out"])
  chart.path(["too slow", "apologize", "out"])
  chart
}

test "a subprocess's deadline stops everything inside it, or is cleared when it ends" {
  var process =
    started(slow_subprocess().build(), "set too slow 20s, begin a, set a late 5s, begin b")
  var slow = copy process
  expect fire(edit slow, "too slow") == "cancel a, clear a late, cancel b, begin apologize"
  expect fire(edit process, "a late") == "cancel a"
  expect finish(edit process, "b") == "clear too slow"
}

test "the deadline of a subprocess that ends at once is never set" {
  var inner = Chart<Text>.new()
  inner.start("inner in")
  inner.end("inner out")
  inner.arrow("inner in", "inner out")
  var chart = with_tasks("")
  chart.subprocess("empty", inner)
  chart.deadline("too slow", "empty", 20s)
  chart.path(["in", "empty", "out"])
  chart.arrow("too slow", "out")
  expect started(chart.build(), "").status() == :complete
}
