// Paths that overlap, which would send two tokens where their author drew one arrow.

import flows { Chart, Snapshot }
import json
import random
import ./helpers { finish, framed, listed, started, with_tasks }

type Gateway = parallel | inclusive | exclusive

// "pack" and "insure" meet at "ready", and only the path through "pack" has been drawn.
fn order(ready: Gateway = :parallel) -> Chart<Text> {
  var chart = with_tasks("pack insure ship")
  chart.parallel("split")
  match ready {
    :parallel => chart.parallel("ready")
    :inclusive => chart.inclusive("ready")
    :exclusive => chart.exclusive("ready")
  }

  chart.arrow("in", "split")
  chart.arrow("ship", "out")
  chart.path(["split", "pack", "ready", "ship"])
  chart
}

fn overlapping(ready: Gateway) -> Chart<Text> {
  var chart = order(ready)
  chart.path(["split", "insure", "ready", "ship"])
  chart
}

fn mistake_in(chart: Chart<Text>) -> Text? {
  _ = chart.build() catch e { return "{e}" }
  none
}

test "paths that give the same arrow twice are refused, in an inner chart too" {
  inner = overlapping(each(:parallel, :inclusive))
  var outer = framed("all")
  outer.path(["all in", "order", "all out"])
  if each(true, false) {
    outer.subprocess("order", inner)
  } else {
    outer.for_each("order", inner, listed)
  }

  for chart in [inner, outer] {
    expect chart.build() fails :repeated_arrow("ready", "ship")
    expect mistake_in(chart) == `paths give the arrow from "ready" to "ship" more than once`
  }
}

test "an exclusive step's second arrow is still one that would never be taken" {
  expect overlapping(:exclusive).build() fails :never_taken("ready", "ship")
}

test "paths may meet, and an arrow on its own may repeat one of theirs" {
  var chart = order()
  chart.path(["split", "insure", "ready"])
  var once = started(chart.build(), "begin pack, begin insure")
  expect finish(edit once, "pack") == "" and finish(edit once, "insure") == "begin ship"

  chart.arrow("ready", "ship")
  var twice = started(chart.build(), "begin pack, begin insure")
  expect finish(edit twice, "pack") == ""
  expect finish(edit twice, "insure") == "begin ship, begin ship"
}

// This was saved from the overlapping paths, while they still built. "pack" has been completed.
const saved_overlap = `{"chart":"d1e48a4fa3d8ec50","tokens":[{"id":2,"step":3},`
  + `{"id":3,"step":6,"input":3}],"next_id":4,"is_canceled":false}`

test "a process that was saved from overlapping paths resumes once the repeat is on its own" {
  var chart = order()
  chart.path(["split", "insure", "ready"])
  chart.arrow("ready", "ship")
  var process = chart.build().resume(json.decode<Snapshot>(saved_overlap))
  expect finish(edit process, "insure") == "begin ship, begin ship"
}

test "paths build as their arrows would on their own, unless they repeat one" (seed: u64) {
  var rng = random.new(seed), drawn = with_tasks("")
  names: List<Text> = ["a", "b", "c"]
  for name in names {
    if rng.chance(0.9) { drawn.parallel(name) } else { drawn.exclusive(name) }
    if rng.chance(0.95) { drawn.arrow(name, "out") }
  }

  drawn.arrow("in", "a")
  var by_arrows = copy drawn, on_paths = Set<Text>(), repeats = List<Text>()
  for _ in 0..rng.between(2, 4) {
    route = List.filled_by(rng.between(2, 4), _ => names[rng.below(names.size)])
    is_path = rng.chance(0.6)
    if is_path { drawn.path(route) }
    for at in 1..route.size {
      by_arrows.arrow(route[at - 1], route[at])
      if not is_path { drawn.arrow(route[at - 1], route[at]) }
      arrow = "the arrow from \"{route[at - 1]}\" to \"{route[at]}\""
      if is_path and not on_paths.add(arrow) { repeats.push("paths give {arrow} more than once") }
    }
  }

  expect mistake_in(drawn) == (mistake_in(by_arrows) else repeats.first())
}
