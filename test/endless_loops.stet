// Sends long lists into endless loops, and fails if a refusal takes over ten seconds.

import flows { Chart, Flow }
import ./support/charts { for_each_line, framed, numbers }
import ./support/checks { Stopwatch, Wrong }

const count = 10_000
const limit_ms = 10_000

// The data in a report, which says whether the loops go round.
const go_round = 0
const go_on = 1

fn goes_round(data: Int) -> Bool { data == go_round }
fn is_never(_data: Int) -> Bool { false }

// Adds the choice "again", which leads back to `back` if the data is `go_round`.
fn add_loop(edit chart: Chart<Int>, back: Str, onward: Str) {
  chart.exclusive("again")
  chart.arrow_if("again", back, goes_round)
  chart.otherwise("again", onward)
}

// Each item waits at "pick", and the interruption "redo" sends it to "retry", which isn't added.
fn retrying() -> Chart<Int> {
  var line = framed("line")
  line.task("pick")
  line.interruption("redo", "pick")
  line.path(["line in", "pick", "line out"])
  line.arrow("redo", "retry")
  add_loop(edit line, "retry", "line out")
  line
}

// A slow try is made again, since the machine may be busy.
fn expect_refusal(name: Str, report: fn() fails flows.Refusal) {
  var ms = ms_to_refuse(name, report)
  if ms > limit_ms { ms = ms_to_refuse(name, report) }

  what = "{name}: refused after {ms} ms"
  if ms > limit_ms { fail Wrong { what } }
  Console.print(what)
}

fn ms_to_refuse(name: Str, report: fn() fails flows.Refusal) -> Int {
  watch = Stopwatch.start()
  report() catch :too_many_passes(_, _) { return watch.ms() }

  fail Wrong { what: "{name}: not refused" }
}

fn leave_a_task_each_time() {
  var line = retrying()
  line.exclusive("retry")
  line.parallel("split")
  line.task("notify")
  line.path(["retry", "split", "notify", "line out"])
  line.arrow("split", "again")
  var (process, _) = for_each_line(line, count).build().start(go_round)
  picks = process.tasks()
  expect_refusal("a task each time", () => { _ = process.interrupt("redo", go_round) })
  if picks.size != count or process.tasks() != picks { fail Wrong { what: "the picks changed" } }

  actions = process.interrupt("redo", go_on)
  notices = process.tasks()
  if actions != picks.map(task => flows.Action.cancel(task)) + notices.map(task => :begin(task))
      or notices.map(task => task.items) != picks.map(task => task.items)
      or notices.any(task => task.name != "notify") {
    fail Wrong { what: "the picks weren't each replaced by a notice" }
  }
}

fn pass_a_merge_each_time() {
  var line = retrying()
  line.inclusive("retry")
  line.arrow("retry", "again")
  var (process, _) = for_each_line(line, count).build().start(go_round)
  picks = process.tasks()
  expect_refusal("a merge each time", () => { _ = process.interrupt("redo", go_round) })
  if process.tasks() != picks { fail Wrong { what: "the picks changed" } }
}

// The loop is around a list. Each item is a subprocess, which skips its task and passes a merge.
fn around_merges(size: Size) -> Flow<Int> {
  var check = framed("check"), line = framed("line"), chart = framed("all")
  check.inclusive("needed")
  check.task("inspect")
  check.inclusive("checked")
  check.arrow("check in", "needed")
  check.arrow_if("needed", "inspect", is_never)
  check.otherwise("needed", "checked")
  check.path(["inspect", "checked", "check out"])
  line.subprocess("check", check)
  line.path(["line in", "check", "line out"])
  chart.for_each("lines", line, numbers(_, _, size))
  chart.path(["all in", "lines", "again"])
  add_loop(edit chart, "lines", "all out")
  chart.build()
}

fn run_a_list_each_time() {
  flow = around_merges(1_000)
  expect_refusal("a list of merges each time", () => { _ = flow.start(go_round) })

  (process, actions) = around_merges(count).start(go_on)
  if not actions.is_empty() or process.status() != :complete {
    fail Wrong { what: "with no loop, the list didn't end" }
  }
}

// Where the merge in a loop is, and where the loop is in each item.
type Nesting = in_the_item | in_a_subprocess | in_a_list | around_a_subprocess | around_a_list

fn Nesting.add(self, edit chart: Chart<Int>, name: Str, inner: Chart<Int>) {
  if self is :in_a_list | :around_a_list {
    chart.for_each(name, inner, numbers(_, _, 2))
  } else {
    chart.subprocess(name, inner)
  }
}

fn Nesting.line(self) -> Chart<Int> {
  var looping = framed("loop"), joining = framed("join"), line = framed("line")
  looping.parallel("split")
  looping.task("notify")
  looping.path(["loop in", "retry", "split", "notify", "loop out"])
  looping.arrow("split", "again")
  add_loop(edit looping, "retry", "loop out")
  if self is :around_a_subprocess | :around_a_list {
    joining.parallel("part")
    joining.parallel("meet")
    joining.path(["join in", "part", "meet", "join out"])
    joining.arrow("part", "meet")
    @add(edit looping, "retry", joining)
    return looping
  }

  looping.inclusive("retry")
  if self is :in_the_item { return looping }
  @add(edit line, "work", looping)
  line.path(["line in", "work", "line out"])
  line
}

fn pass_a_merge_and_leave_a_task(nesting: Nesting) {
  flow = for_each_line(nesting.line(), 1_000).build()
  expect_refusal("a merge and a task each time, {nesting}", () => { _ = flow.start(go_round) })
}

fn main() {
  leave_a_task_each_time()
  pass_a_merge_each_time()
  run_a_list_each_time()
  for nesting in Nesting.all { pass_a_merge_and_leave_a_task(nesting) }
}
