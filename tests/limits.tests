// Running only a few of a list's items at once.

import flows { Item, Tally }
import ./helpers {
  describe, finish, fire, framed, just, listed, progress, says, shipping, started, task_id,
  with_tasks,
}

test "the next item starts when one ends" {
  var process = started(shipping(limit: 2).build(), "begin pick a#0, begin pick b#1", "a b c d e")
  expect finish(edit process, "pick b#1") == "begin pick c#2"
  expect progress(process) == ["lines: ended b#1; running a#0 c#2; to start d#3 e#4"]
  expect finish(edit process, "pick a#0") == "begin pick d#3"
  expect finish(edit process, "pick d#3") == "begin pick e#4"
  expect finish(edit process, "pick e#4") == ""
  expect finish(edit process, "pick c#2") == "begin ship" and progress(process).is_empty()
}

test "a limit of 0 is a mistake in the chart" {
  expect shipping(limit: 0).build() fails :zero_limit("lines")
}

test "each token's items have the whole limit" {
  var chart = with_tasks("")
  chart.parallel("twice")
  chart.for_each("lines", just("pick"), listed, limit: 1)
  chart.path(["in", "twice", "lines", "out"])
  chart.arrow("twice", "lines")
  _ = started(chart.build(), "begin pick a#0, begin pick a#0", "a b")
}

test "a merge sees one token, and an interruption stops the items that haven't started too" {
  var chart = with_tasks("bill ship")
  chart.parallel("split")
  chart.for_each("lines", just("pick"), listed, limit: 2)
  chart.inclusive("join")
  chart.interruption("withdrawn", "lines")
  chart.path(["in", "split", "lines", "join", "ship", "out"])
  chart.path(["split", "bill", "join"])
  chart.arrow("withdrawn", "out")
  var process = started(chart.build(), "begin bill, begin pick a#0, begin pick b#1", "a b c")
  expect finish(edit process, "bill") == ""
  expect process.waiting().map(merge => "{merge}")
    == [`"join" has "bill" and waits for "lines" (token at "lines")`]
  expect describe(process.interrupt("withdrawn", "a b c"))
    == "cancel pick a#0, cancel pick b#1, begin ship"
  expect finish(edit process, "ship") == "" and process.status() == :complete
}

test "a report is refused whole if the next item has no arrow to take" {
  var inner = framed("line")
  inner.exclusive("in stock")
  inner.task("pick")
  inner.arrow("line in", "in stock")
  inner.arrow_if("in stock", "pick", says(_, "stock"))
  inner.arrow("pick", "line out")
  var process = started(shipping(inner, limit: 1).build(), "begin pick a#0", "a b; stock")
  a = task_id(process, "pick a#0")
  expect process.complete(a, "") fails :no_arrow_applies("in stock", [Item { text: "b", index: 1 }])
  expect task_id(process, "pick a#0") == a
  expect progress(process) == ["lines: ended; running a#0; to start b#1"]
  expect describe(process.complete(a, "stock")) == "begin pick b#1"
}

test "the step has one deadline, and each item has its own" {
  var inner = just("pick")
  inner.deadline("slow", "pick", 5s)
  inner.arrow("slow", "pick out")
  var chart = shipping(inner, limit: 2)
  chart.task("chase")
  chart.deadline("late", "lines", 9s)
  chart.path(["late", "chase", "out"])
  var process = started(
    chart.build(),
    "set late 9s, begin pick a#0, set slow a#0 5s, begin pick b#1, set slow b#1 5s",
    "a b c",
  )
  expect fire(edit process, "slow a#0") == "cancel pick a#0, begin pick c#2, set slow c#2 5s"
  expect fire(edit process, "late")
    == "cancel pick b#1, clear slow b#1, cancel pick c#2, clear slow c#2, begin chase"
}

fn is_item(_data: Text, around: [Item], text: Str) -> Bool { around[0].text == text }

fn is_stop(data: Text, tally: Tally, _around: [Item]) -> Bool { says(data, "stop{tally.ended}") }

test "skipped items make way for those that have work, until the list ends or has had enough" {
  var inner = framed("line"), chart = with_tasks("ship")
  inner.exclusive("needed")
  inner.task("pick")
  inner.arrow("line in", "needed")
  inner.arrow_if_items("needed", "pick", is_item(_, _, "x"))
  inner.arrow_if_items("needed", "line out", is_item(_, _, "-"))
  inner.arrow("pick", "line out")
  chart.for_each("lines", inner, listed, 2, is_stop)
  chart.path(["in", "lines", "ship", "out"])
  flow = chart.build()

  var process = started(flow, "begin pick x#3, begin pick x#7", "- - - x - - - x - - - -")
  expect finish(edit process, "pick x#3") == ""
  expect finish(edit process, "pick x#7") == "begin ship"
  _ = started(flow, "begin ship", "- - - - x bad; stop3")
  _ = started(flow, "begin ship", "x - - - bad; stop3")
  expect flow.start("x - - - bad; stop4") fails :no_arrow_applies("needed", [
    Item { text: "bad", index: 4 },
  ])
}
