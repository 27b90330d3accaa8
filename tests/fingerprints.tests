// Which charts a snapshot resumes with.

import flows { Chart, Snapshot }
import json
import ./helpers { describe, finish, fire, listed, says }

// Each of these leaves a chart that builds, and that differs from the first in just one way.
type Change =
  | nothing
  | name
  | order_of_steps
  | start_and_end
  | task_to_timer
  | subprocess_to_for_each
  | gateway_to_parallel
  | gateway_to_inclusive
  | interruption_moved
  | deadline_moved
  | deadline_to_interruption
  | deadline_to_reminder
  | deadline_to_reminder_elsewhere
  | arrow_source
  | arrow_target
  | order_of_arrows
  | extra_arrow

// Has every kind of step that the first version had.
fn claims_desk(change: Change = :nothing) -> Chart<Text> {
  var inner = Chart<Text>.new()
  if change is :start_and_end { inner.end("assessed") }
  inner.start("assigned")
  if change is not :start_and_end { inner.end("assessed") }
  if change is :task_to_timer { inner.timer("inspect", 1h) } else { inner.task("inspect") }
  inner.path(["assigned", "inspect", "assessed"])

  var chart = Chart<Text>.new()
  filed = if change is :name { "Filed" } else { "filed" }
  chart.start(filed)
  chart.parallel("split")
  if change is :subprocess_to_for_each {
    chart.for_each("assess", inner, listed)
  } else {
    chart.subprocess("assess", inner)
  }

  chart.timer("cool off", 24h)
  for task in if change is :order_of_steps { ["notify", "pay"] } else { ["pay", "notify"] } {
    chart.task(task)
  }

  chart.inclusive("join")
  match change {
    :gateway_to_parallel => chart.parallel("decided")
    :gateway_to_inclusive => chart.inclusive("decided")
    else => chart.exclusive("decided")
  }

  chart.interruption("withdrawn", if change is :interruption_moved { "pay" } else { "assess" })
  match change {
    :deadline_moved => chart.deadline("late", "pay", 48h)
    :deadline_to_interruption => chart.interruption("late", "assess")
    :deadline_to_reminder => chart.reminder("late", "assess", 48h)
    :deadline_to_reminder_elsewhere => chart.reminder("late", "pay", 48h)
    else => chart.deadline("late", "assess", 48h)
  }

  chart.end("closed")
  chart.path([filed, "split", "assess", "join", "decided", "pay", "notify", "closed"])
  chart.path(["split", "cool off", "join"])
  if change is :order_of_arrows { chart.arrow("late", "notify") }
  chart.arrow(if change is :arrow_source { "late" } else { "withdrawn" }, "closed")
  if change is not :order_of_arrows {
    chart.arrow(
      if change is :arrow_source { "withdrawn" } else { "late" },
      if change is :arrow_target { "pay" } else { "notify" },
    )
  }

  if change is :extra_arrow { chart.arrow("split", "join") }
  chart
}

// The first version of the package saved this. If it stops resuming, so do our users' snapshots.
const saved = `{"chart":"5acfa0ec6806b8d5","tokens":[{"id":1,"step":2},{"id":2,"step":6},`
  + `{"id":3,"step":5,"within":1}],"next_id":4,"is_canceled":false}`

test "a snapshot that was already saved still resumes, whatever kinds of step its chart has" {
  flow = claims_desk().build()
  expect json.encode(flow.start("").0.snapshot()) == saved

  var process = flow.resume(json.decode<Snapshot>(saved))
  expect describe(process.interrupt("withdrawn", "")) == "clear late, cancel inspect"
  expect fire(edit process, "cool off") == "begin pay"
}

test "a snapshot resumes with its own chart, and with none that differs in a step or an arrow" {
  for saved_with in Change.all {
    snapshot = claims_desk(saved_with).build().start("").0.snapshot()
    for resumed_with in Change.all {
      flow = claims_desk(resumed_with).build()
      if resumed_with == saved_with {
        expect flow.resume(snapshot) succeeds
      } else {
        expect flow.resume(snapshot) fails :different_chart
      }
    }
  }
}

test "a chart's conditions may change" {
  var strict = Chart<Text>.new()
  strict.start("in")
  strict.task("assess")
  strict.exclusive("approved")
  strict.end("out")
  strict.path(["in", "assess", "approved"])
  var lenient = copy strict
  strict.arrow_if("approved", "out", says(_, "yes"))
  lenient.arrow("approved", "out")
  (process, _) = strict.build().start("")
  var resumed = lenient.build().resume(process.snapshot())
  expect finish(edit resumed, "assess") == "" and resumed.status() == :complete
}
