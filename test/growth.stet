// Times each call on charts of two sizes, and fails if it grows faster than README.md says.

import flows { Chart, Flow }
import ./support/charts { forked }
import ./support/checks { Stopwatch, best_time, factor, grows_as }

const small = 64

type Shape = fan | reminded | runs | nest | ladder | gauntlet
type Call = complete | fire | remind | interrupt_at | interrupt | resume | waiting

// A call's time may grow as this power of the chart's size.
table power(shape: Shape, call: Call) -> Int {
  :ladder or :gauntlet | _          => 2  // Many merges each search the whole chart.
  :runs or :nest       | :interrupt => 2  // Every run ends.
  :fan or :reminded    | :waiting   => 2  // There's a search for each empty input.
  _                    | _          => 1
}

// Adds the task that the reports are about. However it ends, its token goes on to `to`.
fn add_key(edit chart: Chart<Int>, from: Str, to: Str) {
  chart.task("key")
  chart.deadline("late", "key", 1h)
  chart.reminder("nudge", "key", 1h)
  chart.interruption("stop", "key")
  chart.exclusive("key done")
  chart.path([from, "key", "key done", to])
  for way_out in ["late", "nudge", "stop"] { chart.arrow(way_out, "key done") }
}

// One merge waits for many tasks.
fn fan(count: Int) -> Chart<Int> {
  var chart = forked("fan")
  chart.inclusive("join")
  chart.path(["fan split", "join", "fan out"])
  add_key(edit chart, "fan split", "join")
  for n in 0..count {
    chart.task("task {n}")
    chart.path(["fan split", "task {n}", "join"])
  }

  chart
}

// The same, but each task has a reminder, which goes off before the call.
fn reminded(count: Int) -> Chart<Int> {
  var chart = fan(count)
  for n in 0..count {
    chart.reminder("early {n}", "task {n}", 1s)
    chart.arrow("early {n}", "fan out")
  }

  chart
}

// Many runs of one small subprocess each have a merge that waits.
fn runs(count: Int) -> Chart<Int> {
  var chart = forked("all")
  chart.subprocess("run", fan(0))
  chart.arrow("run", "all out")
  for _ in 0..count { chart.arrow("all split", "run") }
  chart
}

// Many tasks are open at the bottom of many subprocesses.
fn nest(count: Int) -> Chart<Int> {
  var chart = forked("bottom")
  add_key(edit chart, "bottom split", "bottom out")
  for _ in 0..count { chart.arrow("bottom split", "key") }
  for n in 0..count {
    var outer = forked("{n}")
    outer.subprocess("level {n}", chart)
    outer.path(["{n} split", "level {n}", "{n} out"])
    chart = outer
  }

  chart
}

// Each merge waits for the next, and the last for the key.
fn ladder(count: Int) -> Chart<Int> {
  var chart = forked("all"), previous = "all out"
  for n in 0..count {
    chart.inclusive("join {n}")
    chart.path(["all split", "join {n}", previous])
    previous = "join {n}"
  }

  add_key(edit chart, "all split", previous)
  chart
}

// Many merges wait for the key's token, which has to pass through many others first.
fn gauntlet(count: Int) -> Chart<Int> {
  var chart = forked("all"), next = "through"
  chart.parallel(next)
  for n in 0..count {
    chart.inclusive("join {n}")
    chart.path(["all split", "join {n}", "all out"])
    chart.arrow(next, "join {n}")
  }

  for n in 0..count {
    chart.parallel("part {n}")
    chart.inclusive("meet {n}")
    chart.path(["part {n}", "meet {n}", next])
    chart.arrow("part {n}", "meet {n}")
    next = "part {n}"
  }

  add_key(edit chart, "all split", next)
  chart
}

fn Shape.chart(self, count: Int) -> Chart<Int> {
  match self {
    :fan => fan(count)
    :reminded => reminded(count)
    :runs => runs(count)
    :nest => nest(count)
    :ladder => ladder(count)
    :gauntlet => gauntlet(count)
  }
}

// The nanoseconds that a call takes on a new process.
fn time_of(call: Call, flow: Flow<Int>) -> Int {
  var (fresh, _) = flow.start(0)
  for timer in fresh.timers().filter(timer => timer.after == 1s) { _ = fresh.fire(timer.id, 0) }
  key = fresh.timers()[0].id
  nudge = fresh.timers()[1].id
  best_time(() => {
    var process = copy fresh
    watch = Stopwatch.start()
    match call {
      :complete => _ = process.complete(key.token, 0)
      :fire => _ = process.fire(key, 0)
      :remind => _ = process.fire(nudge, 0)
      :interrupt_at => _ = process.interrupt_at(key.token, "stop", 0)
      :interrupt => _ = process.interrupt("stop", 0)
      :resume => _ = flow.resume(process.snapshot())
      :waiting => _ = process.waiting()
    }

    watch.nanoseconds()
  })
}

fn main() -> u8 {
  var status: u8 = 0
  for shape in Shape.all {
    small_flow = shape.chart(small).build(max_passes: 10_000)
    large_flow = shape.chart(small * factor).build(max_passes: 10_000)
    for call in Call.all {
      small_time = time_of(call, small_flow)
      large_time = time_of(call, large_flow)
      if not grows_as(power(shape, call), "{shape}, {call}", small_time, large_time) { status = 1 }
    }
  }

  status
}
