// Runs long lists through the built package, and fails if a report takes over ten seconds.

import flows { Chart }
import ./support/charts { for_each_line, framed, numbers }
import ./support/checks { Stopwatch, Wrong }

const count = 10_000

// What each item does.
type Work = nothing | a_task | a_merge | a_merge_and_a_task | a_short_list | an_endless_loop

fn is_zero(data: Int) -> Bool { data == 0 }

fn Work.chart(self) -> Chart<Int> {
  var chart = framed("line")
  first = "first"
  last = "line out"
  chart.arrow("line in", first)
  match self {
    :nothing => {
      chart.exclusive(first)
      chart.arrow(first, last)
    }
    :a_task => {
      chart.task(first)
      chart.arrow(first, last)
    }
    :a_merge | :a_merge_and_a_task => {
      chart.inclusive(first)
      chart.inclusive("join")
      for _ in 0..2 { chart.arrow(first, "join") }
      if self is :a_merge { chart.exclusive("then") } else { chart.task("then") }
      chart.path(["join", "then", last])
    }
    :a_short_list => {
      var parcel = framed("parcel")
      parcel.arrow("parcel in", "parcel out")
      chart.for_each(first, parcel, numbers(_, _, 3), limit: 1)
      chart.arrow(first, last)
    }
    :an_endless_loop => {
      chart.exclusive(first)
      chart.arrow_if(first, first, is_zero)
      chart.otherwise(first, last)
    }
  }

  chart
}

// Starts a process, and returns how many tasks it begins, or none if it's refused.
fn tasks_begun(work: Work, limit: Size?) -> Int? {
  var chart = framed("all")
  chart.for_each("lines", work.chart(), numbers(_, _, count), limit)
  chart.task("ship")
  chart.path(["all in", "lines", "ship", "all out"])
  flow = chart.build()
  (process, actions) = flow.start(0) catch :too_many_passes(_, _) { return none }
  if flow.resume(process.snapshot()).progress() != process.progress() {
    fail Wrong { what: "{work} didn't resume" }
  }

  actions.size
}

// Fires every item's reminder, whose token then waits at a merge for that item's task.
fn remind_all(size: Size) {
  var line = framed("line")
  line.task("pick")
  line.reminder("nudge", "pick", 1h)
  line.inclusive("join")
  line.path(["line in", "pick", "join", "line out"])
  line.arrow("nudge", "join")
  flow = for_each_line(line, size).build()

  var (process, _) = flow.start(0)
  var slowest = 0s
  for timer in process.timers() {
    reported = Clock.monotonic()
    if not process.fire(timer.id, 0).is_empty() { fail Wrong { what: "a reminder gave an action" } }
    slowest = max(slowest, Clock.monotonic() - reported)
  }

  process = flow.resume(process.snapshot())
  what = "{size} reminders: slowest report {slowest.micros()} us"
  if process.waiting().size != size or process.cancel().size != size or slowest > 10s {
    fail Wrong { what }
  }

  Console.print(what)
}

// One list begins a task for each item, while another skips its items one at a time.
fn skip_beside_tasks(size: Size) {
  var check = framed("check"), chart = framed("all")
  check.exclusive("needed")
  check.task("inspect")
  check.arrow("check in", "needed")
  check.arrow_if("needed", "check out", is_zero)
  check.otherwise("needed", "inspect")
  check.arrow("inspect", "check out")
  chart.parallel("split")
  chart.for_each("lines", Work.a_task.chart(), numbers(_, _, size))
  chart.for_each("checks", check, numbers(_, _, size), limit: 1)
  chart.path(["all in", "split", "lines", "all out"])
  chart.path(["split", "checks", "all out"])
  flow = chart.build()

  watch = Stopwatch.start()
  (process, actions) = flow.start(0)
  ms = watch.ms()
  what = "{size} skipped beside {size} tasks: {ms} ms"
  begun = actions.map(action => if action is :begin(task) {
    "{task.name} {task.items[0].text}"
  } else {
    ""
  })

  if begun != List.filled_by(size, n => "first {n}")
      or process.progress().map(list => list.token.step) != ["lines"]
      or ms > 2_000 {
    fail Wrong { what }
  }

  Console.print(what)
}

fn main() {
  skip_beside_tasks(50_000)
  remind_all(2_000)
  limits: List<Size?> = [none, 1]
  for work in Work.all {
    for limit in limits {
      started = Clock.monotonic()
      begun = tasks_begun(work, limit)
      time = Clock.monotonic() - started
      what = "{work}, {limit else count} at once: {time.ms()} ms"
      expected: Int? = match work {
        :nothing | :a_merge | :a_short_list => 1
        :a_task | :a_merge_and_a_task => limit else count
        :an_endless_loop => none
      }

      if begun != expected or time > 10s { fail Wrong { what } }
      Console.print(what)
    }
  }
}
