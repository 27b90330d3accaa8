// Stopping a for-each step early.

import flows { Chart, Item, Tally }
import ./helpers {
  describe, finish, fire, framed, in_parallel, just, listed, marks, progress, says, started,
  task_id, with_tasks,
}

// It's enough if the data has a part such as " 2/5", after the marks of any items around.
fn is_named(data: Text, tally: Tally, around: [Item]) -> Bool {
  data.split(';').has("{marks(around)} {tally.ended}/{tally.total}")
}

fn approvals(limit: Size? = none, inner: Chart<Text> = just("pick")) -> Chart<Text> {
  var chart = with_tasks("ship")
  chart.for_each("lines", inner, listed, limit, is_named)
  chart.path(["in", "lines", "ship", "out"])
  chart
}

fn interruptible() -> Chart<Text> {
  var chart = just("pick")
  chart.interruption("sold out", "pick")
  chart.arrow("sold out", "pick out")
  chart
}

test "enough stops the running items, and the others never start" {
  var process = started(
    approvals(limit: 3).build(),
    "begin pick legal#0, begin pick finance#1, begin pick sales#2",
    "legal finance sales audit tax",
  )
  sales = task_id(process, "pick sales#2")
  expect finish(edit process, "pick finance#1", " 2/5") == "begin pick audit#3"
  expect finish(edit process, "pick legal#0", " 2/5")
    == "cancel pick sales#2, cancel pick audit#3, begin ship"
  expect process.complete(sales, "") fails :no_such_task(_)
  expect finish(edit process, "ship") == "" and process.status() == :complete
}

test "it's only asked when an item ends" {
  var process = started(
    approvals(inner: in_parallel("parcel", "pack label")).build(),
    "begin pack a#0, begin label a#0, begin pack b#1, begin label b#1",
    "a b; 0/2",
  )
  expect finish(edit process, "pack a#0", " 0/2; 1/2") == ""
  expect finish(edit process, "label a#0") == ""
  expect finish(edit process, "pack b#1", " 1/2") == ""
  expect finish(edit process, "label b#1", " 2/2") == "begin ship"
}

test "it's asked for each of the items that end together" {
  var process = started(
    approvals(limit: 3, inner: interruptible()).build(),
    "begin pick a#0, begin pick b#1, begin pick c#2",
    "a b c d",
  )
  expect describe(process.interrupt("sold out", " {each(1, 2, 3)}/4"))
    == "cancel pick a#0, cancel pick b#1, cancel pick c#2, begin ship"
}

test "a timer or an interruption that ends an item can stop the others" {
  var inner = interruptible()
  inner.deadline("slow", "pick", 5s)
  inner.arrow("slow", "pick out")
  var process = approvals(limit: 2, inner: inner).build().start("a b c").0
  var interrupted = copy process
  expect fire(edit process, "slow b#1", " 1/3")
    == "cancel pick a#0, clear slow a#0, cancel pick b#1, begin ship"
  expect describe(interrupted.interrupt_at(task_id(interrupted, "pick b#1"), "sold out", " 1/3"))
    == "cancel pick a#0, clear slow a#0, cancel pick b#1, clear slow b#1, begin ship"
}

fn is_needed(data: Text, around: [Item]) -> Bool { not says(data, "no-{around[0].text}") }

test "work that would begin and stop within one report isn't mentioned" {
  var inner = framed("line")
  inner.exclusive("needed")
  inner.task("pick")
  inner.arrow("line in", "needed")
  inner.arrow_if_items("needed", "pick", is_needed)
  inner.otherwise("needed", "line out")
  inner.arrow("pick", "line out")
  _ = started(approvals(inner: inner).build(), "begin ship", "a b c; 1/3; no-b")
}

test "it's asked before the next item starts" {
  var inner = framed("line")
  inner.exclusive("in stock")
  inner.task("pick")
  inner.arrow("line in", "in stock")
  inner.arrow_if("in stock", "pick", says(_, "stock"))
  inner.arrow("pick", "line out")
  var process = started(approvals(1, inner).build(), "begin pick a#0", "a b; stock")
  expect finish(edit process, "pick a#0", " 1/2") == "begin ship"
}

test "a nested step sees the items around it, and stops only its own" {
  var inner = framed("line")
  inner.for_each("parcels", just("pack"), listed, enough: is_named)
  inner.path(["line in", "parcels", "line out"])
  var process = approvals(inner: inner).build().start("a b").0
  expect finish(edit process, "pack a#0 a#0", " b#1 1/2") == ""
  var both = copy process
  expect finish(edit process, "pack b#1 b#1", " b#1 1/2") == "cancel pack b#1 a#0"
  expect progress(process)
    == ["lines: ended b#1; running a#0; to start", "parcels a#0: ended a#0; running b#1; to start"]

  // That ends an outer item too, which can be enough to stop the other.
  expect finish(edit both, "pack b#1 b#1", " b#1 1/2; 1/2")
    == "cancel pack a#0 b#1, cancel pack b#1 a#0, begin ship"
}
