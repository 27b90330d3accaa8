// Running a chart once for each item of a list.

import flows { Chart }
import ./helpers { describe, finish, fire, in_parallel, just, marks, shipping, started, task_id }

test "each item has its own run, and the list is read only once" {
  var process = started(
    shipping().build(),
    "begin pick bolt#0, begin pick nut#1, begin pick bolt#2",
    "bolt nut bolt",
  )
  expect finish(edit process, "pick nut#1", "gear") == ""
  expect finish(edit process, "pick bolt#0", "gear") == ""
  expect finish(edit process, "pick bolt#2", "gear") == "begin ship"
  expect finish(edit process, "ship", "gear") == "" and process.status() == :complete
}

test "a token with an empty list leaves at once, and sets no deadline" {
  var chart = shipping()
  chart.deadline("late", "lines", 1h)
  chart.arrow("late", "out")
  _ = started(chart.build(), "begin ship")
}

test "each token that arrives has its own list" {
  var chart = shipping()
  chart.parallel("again")
  chart.task("order")
  chart.interruption("more", "ship")
  chart.path(["more", "again", "order", "lines"])
  chart.arrow("again", "lines")
  var process = started(chart.build(), "begin ship")
  expect describe(process.interrupt("more", "a")) == "cancel ship, begin order, begin pick a#0"
  expect finish(edit process, "order", "x y") == "begin pick x#0, begin pick y#1"
  expect finish(edit process, "pick x#0") == ""
  expect finish(edit process, "pick a#0") == "begin ship"
  expect finish(edit process, "pick y#1") == "begin ship"
}

test "a merge sees only the tokens of its own item" {
  var process = started(
    shipping(in_parallel("parcel", "pack label")).build(),
    "begin pack a#0, begin label a#0, begin pack b#1, begin label b#1",
    "a b",
  )
  expect finish(edit process, "pack a#0") == "" and finish(edit process, "label b#1") == ""
  expect process.waiting().map(merge => "{merge}{marks(merge.items)}") == [
    `"parcel join" has "pack" and waits for "label" (token at "label") a#0`,
    `"parcel join" has "label" and waits for "pack" (token at "pack") b#1`,
  ]
  expect process.positions().map(token => token.step + marks(token.items))
    == ["lines", "label a#0", "pack b#1", "parcel join a#0", "parcel join b#1"]
  expect finish(edit process, "pack b#1") == "" and process.waiting().size == 1
  expect finish(edit process, "label a#0") == "begin ship"
}

test "the items' merges proceed in list order, and in each item's own order" {
  var inner = in_parallel("parcel", "")
  inner.inclusive("early")
  inner.task("pack")
  inner.path(["parcel split", "early", "pack", "parcel out"])
  inner.arrow("parcel split", "early")
  inner.parallel("full")
  inner.task("label")
  inner.path(["parcel split", "full", "label", "parcel join"])
  inner.arrow("parcel split", "full")
  _ = started(
    shipping(inner).build(),
    "begin label a#0, begin label b#1, begin pack a#0, begin pack b#1",
    "a b",
  )
}

test "a deadline covers all the items, and one token leaves by it" {
  var chart = shipping()
  chart.deadline("late", "lines", 1h)
  chart.path(["late", "ship"])
  var process = started(chart.build(), "set late 3600s, begin pick a#0, begin pick b#1", "a b")
  expect fire(edit process, "late") == "cancel pick a#0, cancel pick b#1, begin ship"
}

test "an interruption inside stops one item's work, or that of all of them" {
  var inner = just("pick")
  inner.interruption("sold out", "pick")
  inner.arrow("sold out", "pick out")
  var process =
    started(shipping(inner).build(), "begin pick a#0, begin pick b#1, begin pick c#2", "a b c")
  b = task_id(process, "pick b#1")
  expect describe(process.interrupt_at(b, "sold out", "")) == "cancel pick b#1"
  expect describe(process.interrupt("sold out", ""))
    == "cancel pick a#0, cancel pick c#2, begin ship"
}

test "the inner chart has to have a start" {
  expect shipping(Chart<Text>.new()).build() fails :no_start("lines")
}
