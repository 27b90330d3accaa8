// Starts lists of two lengths, and fails if the time grows faster than the list does.

import flows { Chart, Item, Tally }
import ./support/charts { forked, numbers }
import ./support/checks { Stopwatch, best_time, factor, grows_as }

const small = 250

type Gateway = parallel | inclusive

// What's between an item and the work inside it.
type Layer = nothing | a_subprocess | two_subprocesses | a_list | a_limited_list

fn is_early(_data: Int, around: [Item], count: Size) -> Bool { around[0].index < count }

fn is_all(_data: Int, tally: Tally, _around: [Item]) -> Bool { tally.ended == tally.total }

// A chart whose split leads to the for-each step `name`.
fn forked_for_each(name: Str, inner: Chart<Int>, size: Size, limit: Size? = none) -> Chart<Int> {
  var chart = forked(name)
  chart.for_each(name, inner, numbers(_, _, size), limit)
  chart.path(["{name} split", name, "{name} out"])
  chart
}

// A merge that can proceed at once.
fn merging(gateway: Gateway) -> Chart<Int> {
  var chart = forked("join")
  if gateway is :parallel { chart.parallel("join") } else { chart.inclusive("join") }
  for _ in 0..2 { chart.arrow("join split", "join") }
  chart.arrow("join", "join out")
  chart
}

fn Layer.around(self, name: Str, inner: Chart<Int>) -> Chart<Int> {
  match self {
    :nothing => inner
    :a_subprocess | :two_subprocesses => {
      var chart = forked(name)
      chart.subprocess(name, inner)
      chart.path(["{name} split", name, "{name} out"])
      if self is :two_subprocesses { chart.arrow("{name} split", name) }
      chart
    }
    :a_list => forked_for_each(name, inner, 2)
    :a_limited_list => forked_for_each(name, inner, 2, limit: 1)
  }
}

// The nanoseconds that starting takes.
fn time_to_start(chart: Chart<Int>) -> Int {
  flow = chart.build()
  best_time(() => {
    watch = Stopwatch.start()
    _ = flow.start(0)
    watch.nanoseconds()
  })
}

fn grows_evenly(name: Str, chart_of: fn(Size) -> Chart<Int>) -> Bool {
  grows_as(1, name, time_to_start(chart_of(small)), time_to_start(chart_of(small * factor)))
}

// However deep a merge is in each item, the items don't wait for each other's turns.
fn merges_grow_evenly() -> Bool {
  var are_even = true
  for gateway in Gateway.all {
    for outer in Layer.all {
      for inner in Layer.all {
        line = outer.around("outer", inner.around("inner", merging(gateway)))
        name = "{gateway} in {inner} in {outer}"
        if not grows_evenly(name, size => forked_for_each("lines", line, size)) { are_even = false }
      }
    }
  }

  are_even
}

// A task, and a merge that waits for it.
fn waiting() -> Chart<Int> {
  var chart = merging(:inclusive)
  chart.task("pick")
  chart.path(["join split", "pick", "join"])
  chart
}

// Items before `first_skipped` wait at a task, and the others go straight to the end.
fn checking(first_skipped: Size) -> Chart<Int> {
  var chart = forked("check")
  chart.exclusive("needed")
  chart.task("inspect")
  chart.arrow("check split", "needed")
  chart.arrow_if_items("needed", "inspect", is_early(_, _, first_skipped))
  chart.otherwise("needed", "check out")
  chart.arrow("inspect", "check out")
  chart
}

// How a list of checks is limited. With `behind_tasks`, its own open tasks leave room for one item.
type Limit = one | a_few | one_with_enough | behind_tasks

fn Limit.add_checks(self, edit chart: Chart<Int>, size: Size) {
  match self {
    :one => chart.for_each("checks", checking(0), numbers(_, _, size), 1)
    :a_few => chart.for_each("checks", checking(0), numbers(_, _, size), 3)
    :one_with_enough => chart.for_each("checks", checking(0), numbers(_, _, size), 1, is_all)
    :behind_tasks => chart.for_each("checks", checking(size), numbers(_, _, 2 * size), size + 1)
  }
}

// Skipping an item takes no longer for any other work that's open.
fn skipping_grows_evenly() -> Bool {
  var are_even = true
  for limit in Limit.all {
    for layer in Layer.all {
      is_even = grows_evenly("skipping {limit} beside {layer}", size => {
        var chart = forked_for_each("lines", layer.around("layer", waiting()), size)
        limit.add_checks(edit chart, size)
        chart.path(["lines split", "checks", "lines out"])
        chart
      })

      if not is_even { are_even = false }
    }
  }

  are_even
}

fn main() -> u8 {
  if merges_grow_evenly() and skipping_grows_evenly() { 0 } else { 1 }
}
