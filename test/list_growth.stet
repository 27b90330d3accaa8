// Starts lists of two lengths, and fails if the time grows faster than the list does.

import flows { Chart, Item }
import unix

const small = 250
const factor = 16

type Gateway = parallel | inclusive

// What's between an item and the work inside it.
type Layer = nothing | a_subprocess | two_subprocesses | a_list | a_limited_list

fn numbers(_data: Int, _around: [Item], size: Size) -> List<Text> {
  List.filled_by(size, n => "{n}")
}

// A chart that begins with a parallel split.
fn framed(name: Str) -> Chart<Int> {
  var chart = Chart<Int>.new()
  chart.start("{name} in")
  chart.parallel("{name} split")
  chart.end("{name} out")
  chart.arrow("{name} in", "{name} split")
  chart
}

fn listed(name: Str, inner: Chart<Int>, size: Size, limit: Size? = none) -> Chart<Int> {
  var chart = framed(name)
  chart.for_each(name, inner, numbers(_, _, size), limit)
  chart.path(["{name} split", name, "{name} out"])
  chart
}

// A merge that can proceed at once.
fn merging(gateway: Gateway) -> Chart<Int> {
  var chart = framed("join")
  if gateway is :parallel { chart.parallel("join") } else { chart.inclusive("join") }
  for _ in 0..2 { chart.arrow("join split", "join") }
  chart.arrow("join", "join out")
  chart
}

fn Layer.around(self, name: Str, inner: Chart<Int>) -> Chart<Int> {
  match self {
    :nothing => inner
    :a_subprocess | :two_subprocesses => {
      var chart = framed(name)
      chart.subprocess(name, inner)
      chart.path(["{name} split", name, "{name} out"])
      if self is :two_subprocesses { chart.arrow("{name} split", name) }
      chart
    }
    :a_list => listed(name, inner, 2)
    :a_limited_list => listed(name, inner, 2, limit: 1)
  }
}

// The nanoseconds that starting takes. It's the best of a few tries, and counts only this thread's
// work, since the machine may be busy.
fn time_to_start(chart: Chart<Int>) -> Int {
  flow = chart.build()
  times = List.filled_by(3, _ => {
    started = unix.Process.read_clock(:thread)
    _ = flow.start(0)
    unix.Process.read_clock(:thread) - started
  })

  times.min() else panic("there was a try")
}

fn grows_evenly(name: Str, chart_of: fn(Size) -> Chart<Int>) -> Bool {
  small_time = time_to_start(chart_of(small))
  large_time = time_to_start(chart_of(small * factor))

  // The limit is halfway to the square, which leaves room for noise and for caches.
  is_even = large_time <= small_time * factor * factor.isqrt()
  verdict = if is_even { "" } else { ", which is too slow" }
  Console.print("{name}: {small_time / 1_000} us, then {large_time / 1_000} us{verdict}")
  is_even
}

// However deep a merge is in each item, the items don't wait for each other's turns.
fn merges_grow_evenly() -> Bool {
  var are_even = true
  for gateway in Gateway.all {
    for outer in Layer.all {
      for inner in Layer.all {
        line = outer.around("outer", inner.around("inner", merging(gateway)))
        name = "{gateway} in {inner} in {outer}"
        if not grows_evenly(name, size => listed("lines", line, size)) { are_even = false }
      }
    }
  }

  are_even
}

fn main() -> u8 {
  if merges_grow_evenly() { 0 } else { 1 }
}
