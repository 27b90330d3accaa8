// The limit on passes. However long a list is, it isn't mistaken for an endless loop.

import flows { Chart }
import ./helpers {
  describe, framed, in_parallel, just, listed, says, shipping, started, with_tasks,
}

// An item passes a choice and ends. If the data says "spin", it never gets past the choice.
fn instant() -> Chart<Text> {
  var chart = framed("line")
  chart.exclusive("choice")
  chart.arrow("line in", "choice")
  chart.arrow_if("choice", "choice", ends_in(_, "spin"))
  chart.otherwise("choice", "line out")
  chart
}

fn ends_in(data: Text, word: Str) -> Bool { data.ends_with(word) }

test "ten thousand items that wait for nothing all end in one report" {
  _ = started(shipping(instant(), each(none, some(1))).build(), "begin ship", "x ".repeat(10_000))
}

test "each item has all of max_passes, and no more" {
  var inner = framed("line")
  inner.parallel("split")
  inner.exclusive("funnel")
  inner.path(["line in", "split"])
  for _ in 0..3 { inner.arrow("split", "funnel") }
  inner.arrow("funnel", "line out")
  chart = shipping(inner, each(none, some(1), some(7)))
  _ = started(chart.build(max_passes: 3), "begin ship", "x ".repeat(50))
  expect chart.build(max_passes: 2).start("x ".repeat(50)) fails :too_many_passes("funnel", 2)
}

test "that holds for nested lists, and for items that pass merges and subprocesses" {
  var parcel = in_parallel("parcel", "")
  parcel.subprocess("check", instant())
  parcel.path(["parcel split", "check", "parcel join"])
  parcel.arrow("parcel split", "parcel join")
  var inner = framed("box")
  inner.for_each("parcels", parcel, listed, each(none, some(1)))
  inner.path(["box in", "parcels", "box out"])
  flow = shipping(inner, each(none, some(1))).build(max_passes: 1)
  _ = started(flow, "begin ship", "x ".repeat(12))
}

test "an interruption can send every item on, and start as many again" {
  var inner = just("pick")
  inner.interruption("sold out", "pick")
  inner.arrow("sold out", "pick out")
  var (process, _) = shipping(inner, 30).build(max_passes: 1).start("x ".repeat(60))
  expect process.interrupt("sold out", "").size == 60
  expect describe(process.interrupt("sold out", "")).ends_with("cancel pick x#59, begin ship")
}

test "an endless loop inside the step is refused" {
  flow = shipping(instant(), each(none, some(1))).build()
  expect flow.start("a b; spin") fails :too_many_passes("choice", 1_000)
}

test "an endless loop around the step is refused" {
  var chart = with_tasks("ship")
  chart.for_each("lines", instant(), listed, each(none, some(1)))
  chart.exclusive("again")
  chart.path(["in", "lines", "again"])
  chart.arrow_if("again", "lines", says(_, "again"))
  chart.otherwise("again", "ship")
  chart.arrow("ship", "out")
  expect chart.build().start("a b; again") fails :too_many_passes("line in", 1_000)
  expect chart.build().start("; again") fails :too_many_passes("lines", 1_000)
}
