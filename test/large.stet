// Runs charts that are far larger than a person would draw, and prints how long each takes,
// and its slowest report.

import flows { Chart }
import ./support/charts { framed }
import ./support/checks { Wrong }

fn sequence(count: Int) -> Chart<Int> {
  var chart = framed("all"), previous = "all in"
  for n in 0..count {
    chart.task("task {n}")
    chart.arrow(previous, "task {n}")
    previous = "task {n}"
  }

  chart.arrow(previous, "all out")
  chart
}

// One inclusive merge joins all the tasks.
fn fan(count: Int) -> Chart<Int> {
  var chart = framed("all")
  chart.inclusive("split")
  chart.inclusive("join")
  chart.arrow("all in", "split")
  chart.arrow("join", "all out")
  for n in 0..count {
    chart.task("task {n}")
    chart.path(["split", "task {n}", "join"])
  }

  chart
}

// Each task has an inclusive merge, which waits for the next task's merge.
fn ladder(count: Int) -> Chart<Int> {
  var chart = framed("all"), previous = "all out"
  chart.parallel("split")
  chart.arrow("all in", "split")
  for n in 0..count {
    chart.task("task {n}")
    chart.inclusive("join {n}")
    chart.path(["split", "task {n}", "join {n}", previous])
    previous = "join {n}"
  }

  chart
}

// Each subprocess has a task, and the next subprocess beside it.
fn nest(count: Int) -> Chart<Int> {
  var inner: Chart<Int>? = none
  for n in 0..count {
    var chart = framed("{n}")
    chart.parallel("split {n}")
    chart.task("task {n}")
    chart.path(["{n} in", "split {n}", "task {n}", "{n} out"])
    if inner is some(contents) {
      chart.subprocess("level {n}", contents)
      chart.interruption("stop {n}", "level {n}")
      chart.path(["split {n}", "level {n}", "{n} out"])
      chart.arrow("stop {n}", "{n} out")
    }

    inner = chart
  }

  inner else panic("there's at least one level")
}

// Completes the tasks in the order that they begin. Halfway, it also explains, saves and resumes.
fn run_through(name: Str, chart: Chart<Int>, count: Int) {
  started = Clock.monotonic()
  flow = chart.build()
  var (process, actions) = flow.start(0)
  var done = 0, slowest = 0s
  while actions.get(done) is some(:begin(task)) {
    reported = Clock.monotonic()
    actions.append(process.complete(task.id, 0))
    slowest = max(slowest, Clock.monotonic() - reported)
    done += 1
    if done == count / 2 {
      if process.waiting().any(merge => merge.needs.is_empty()) {
        fail Wrong { what: "{name} waits for nothing" }
      }

      process = flow.resume(process.snapshot())
    }
  }

  if done != count or process.status() != :complete {
    fail Wrong { what: "{name} stopped after {done} tasks" }
  }

  total = Clock.monotonic() - started
  Console.print("{name}, {count} tasks: {total.ms()} ms, slowest report {slowest.micros()} us")
}

fn interrupt_nest(count: Int) {
  var (process, _) = nest(count).build().start(0)
  started = Clock.monotonic()
  canceled = process.interrupt("stop {count - 1}", 0).size
  if canceled != count - 1 { fail Wrong { what: "{canceled} tasks were canceled" } }
  Console.print("interrupting {canceled} levels: {(Clock.monotonic() - started).ms()} ms")
}

fn main() {
  run_through("sequence", sequence(100_000), 100_000)
  run_through("fan", fan(5_000), 5_000)
  run_through("ladder", ladder(500), 500)
  run_through("nest", nest(1_000), 1_000)
  interrupt_nest(1_000)
}
