// Interrupting tasks and subprocesses, and canceling a whole process.

import flows { Chart }
import ./helpers { describe, finish, in_parallel, says, started, task_id, with_tasks }

// "notify" runs beside the subprocess "fulfil", which has "bill" and a subprocess of two more
// tasks.
fn order() -> Chart<Text> {
  var fulfil = in_parallel("fulfil", "bill")
  fulfil.subprocess("prepare", in_parallel("prepare", "pick label"))
  fulfil.path(["fulfil split", "prepare", "fulfil join"])
  fulfil.interruption("no stock", "prepare")
  fulfil.arrow("no stock", "fulfil out")

  var chart = with_tasks("notify refund close")
  chart.parallel("split")
  chart.inclusive("join")
  chart.subprocess("fulfil", fulfil)
  chart.interruption("withdrawn", "fulfil")
  chart.path(["in", "split", "notify", "join", "close", "out"])
  chart.path(["split", "fulfil", "join"])
  chart.path(["withdrawn", "refund", "join"])
  chart
}

const first_actions = "begin notify, begin bill, begin pick, begin label"

test "interrupting a subprocess cancels each open task inside it once, and no other" {
  var process = started(order().build(), first_actions)
  _ = finish(edit process, "pick")
  label = task_id(process, "label")
  expect describe(process.interrupt("withdrawn", "")) == "cancel bill, cancel label, begin refund"
  expect process.interrupt("withdrawn", "") fails :nothing_to_interrupt("withdrawn")
  expect process.interrupt("no stock", "") fails :nothing_to_interrupt("no stock")
  expect process.complete(label, "") fails :no_such_task(_)
  expect finish(edit process, "notify") == "" and finish(edit process, "refund") == "begin close"
}

test "an interruption frees a merge that was waiting for the interrupted work" {
  var process = started(order().build(), first_actions)
  expect finish(edit process, "notify") == "" and finish(edit process, "bill") == ""
  expect describe(process.interrupt("no stock", "")) == "cancel pick, cancel label, begin close"
}

test "a merge waits for a task that could only reach it by being interrupted" {
  var chart = with_tasks("a b after")
  chart.parallel("split")
  chart.inclusive("join")
  chart.interruption("b failed", "b")
  chart.path(["in", "split", "a", "join", "after", "out"])
  chart.path(["split", "b", "out"])
  chart.arrow("b failed", "join")
  var process = started(chart.build(), "begin a, begin b")
  expect finish(edit process, "a") == ""
  expect describe(process.interrupt("b failed", "")) == "cancel b, begin after"
}

test "one run of a step can be interrupted, or all of them" {
  var chart = order()
  chart.arrow("split", "fulfil")
  var (process, _) = chart.build().start("")
  picks = process.tasks().filter(task => task.name == "pick")
  var all = copy process
  expect all.interrupt("withdrawn", "").count(action => action is :cancel(_)) == 6

  notify = task_id(process, "notify")
  expect process.interrupt_at(notify, "withdrawn", "") fails :nothing_to_interrupt(_)
  actions = process.interrupt_at(picks[1].id, "withdrawn", "")
  expect describe(actions) == "cancel bill, cancel pick, cancel label, begin refund"
  expect process.tasks().has(picks[0]) and actions.has(:cancel(picks[1]))
}

test "an interruption that leads back to its subprocess starts a new run" {
  var chart = with_tasks("")
  chart.subprocess("try", in_parallel("try", "call"))
  chart.interruption("retry", "try")
  chart.path(["in", "try", "out"])
  chart.arrow("retry", "try")
  var process = started(chart.build(), "begin call")
  first = task_id(process, "call")
  expect describe(process.interrupt("retry", "")) == "cancel call, begin call"
  expect process.interrupt_at(first, "retry", "") fails :nothing_to_interrupt(_)
}

test "a process that's stuck inside a subprocess can be freed by interrupting it" {
  var inner = Chart<Text>.new()
  inner.start("inner in")
  inner.exclusive("either")
  inner.parallel("both")
  inner.end("inner out")
  inner.arrow_if("either", "both", says(_, "never"))
  inner.path(["inner in", "either", "both", "inner out"])
  var chart = in_parallel("all", "bill")
  chart.subprocess("jammed", inner)
  chart.interruption("give up", "jammed")
  chart.path(["all split", "jammed", "all join"])
  chart.arrow("give up", "all join")
  var process = started(chart.build(), "begin bill")
  expect finish(edit process, "bill") == "" and process.status() == :stuck
  expect process.interrupt("give up", "").is_empty() and process.status() == :complete
}

test "only an interruption's name can be reported" {
  var process = started(order().build(), first_actions)
  expect process.interrupt(each("fulfil", "withdrwan"), "") fails :no_such_interruption(_)
}

test "a canceled process cancels its tasks once, and is never complete" {
  var process = started(order().build(), first_actions)
  expect describe(process.cancel()) == first_actions.replace("begin", "cancel")
  expect process.cancel().is_empty() and process.status() == :canceled
}

test "a complete process can't be canceled" {
  var process = started(in_parallel("all", "a").build(), "begin a")
  _ = finish(edit process, "a")
  expect process.cancel().is_empty() and process.status() == :complete
}

test "an interruption stops every run, even if there are more of them than max_passes" {
  var chart = with_tasks("order")
  chart.parallel("split")
  chart.subprocess("parcel", in_parallel("parcel", "pack"))
  chart.interruption("recalled", "parcel")
  chart.path(["in", "order", "split", "order"])
  chart.arrow("parcel", "out")
  chart.arrow("recalled", "out")
  for _ in 0..143 { chart.arrow("split", "parcel") }
  var process = started(chart.build(), "begin order")
  for _ in 0..7 { _ = finish(edit process, "order") }
  expect process.interrupt("recalled", "").count(action => action is :cancel(_)) == 1_001
}
