// What a process says about its tokens and its waiting merges.

import flows { Chart, Process }
import ./helpers { finish, framed, in_parallel, listed, marks, says, started, task_id, with_tasks }

fn explained(process: Process<Text>) -> Text {
  process.waiting().map(merge => "{merge}").join("; ")
}

// Takes some of three branches to "join", which the test adds. One branch has two tasks.
fn three_branches() -> Chart<Text> {
  var chart = with_tasks("pack quote insure wrap")
  chart.inclusive("split")
  chart.arrow("in", "split")
  for name in ["pack", "quote", "wrap"] { chart.arrow_if("split", name, says(_, name)) }
  chart.path(["pack", "join", "out"])
  chart.path(["quote", "insure", "join"])
  chart.arrow("wrap", "join")
  chart
}

test "an inclusive merge names only the inputs that could still be filled" {
  var chart = three_branches()
  chart.inclusive("join")
  var process = started(chart.build(), "begin pack, begin quote", "pack quote")
  expect explained(process) == ""
  _ = finish(edit process, "pack")
  expect explained(process) == `"join" has "pack" and waits for "insure" (token at "quote")`
  expect process.waiting()[0].needs[0].tokens[0].id == task_id(process, "quote")
}

test "a parallel merge names every empty input, even one that nothing can reach" {
  var chart = three_branches()
  chart.parallel("join")
  var process = started(chart.build(), "begin pack, begin quote", "pack quote")
  _ = finish(edit process, "pack")
  never_filled = `"wrap" (which no token can reach)`
  expect explained(process)
    == `"join" has "pack" and waits for "insure" (token at "quote") and ` + never_filled
  _ = finish(edit process, "quote")
  _ = finish(edit process, "insure")
  expect explained(process) == `"join" has "pack", "insure" and waits for ` + never_filled
  expect process.status() == :stuck
}

test "a token inside a subprocess is explained by the run that it's in" {
  var chart = in_parallel("all", "bill")
  chart.subprocess("prepare", in_parallel("prepare", "pick label"))
  chart.path(["all split", "prepare", "all join"])
  var process = started(chart.build(), "begin bill, begin pick, begin label")
  _ = finish(edit process, "bill")
  _ = finish(edit process, "pick")
  expect process.waiting().map(merge => "{merge}") == [
    `"prepare join" has "pick" and waits for "label" (token at "label")`,
    `"all join" has "bill" and waits for "prepare" (token at "prepare")`,
  ]

  positions = process.positions()
  expect positions.map(token => token.step) == ["prepare", "label", "all join", "prepare join"]
  expect positions[1].within == positions[0].id and positions[2].came_from == "bill"
}

test "two arrows from one step are separate inputs" {
  var chart = with_tasks("")
  chart.exclusive("either")
  chart.parallel("join")
  chart.path(["in", "either"])
  chart.arrow_if("either", "join", says(_, "yes"))
  chart.path(["either", "join", "out"])
  expect explained(started(chart.build(), "", each("yes", "no")))
    == `"join" has "either" and waits for "either" (which no token can reach)`
}

test "a merge's inputs are named in the order of their arrows, and not of arrival" {
  var chart = with_tasks("pack insure label")
  chart.parallel("split")
  chart.parallel("ready")
  chart.arrow("in", "split")
  for task in ["pack", "insure", "label"] { chart.path(["split", task, "ready"]) }
  chart.arrow("ready", "out")
  var process = started(chart.build(), "begin pack, begin insure, begin label")
  for task in ["label", "pack"] { _ = finish(edit process, task) }
  expect explained(process)
    == `"ready" has "pack", "label" and waits for "insure" (token at "insure")`
}

// Does `task` beside the step `other`, which the test adds, and joins them at a parallel merge.
fn beside(task: Str, other: Str, merge: Str) -> Chart<Text> {
  var chart = framed(merge)
  chart.parallel("{merge} split")
  chart.task(task)
  chart.parallel(merge)
  chart.path(["{merge} in", "{merge} split", task, merge, "{merge} out"])
  chart.path(["{merge} split", other, merge])
  chart
}

test "merges are listed newest run first, and a list's items in order" {
  var picking = beside("pick", "check", "picked")
  picking.task("check")
  var line = beside("wrap", "picking", "boxed")
  line.subprocess("picking", picking)
  var chart = beside("bill", "lines", "done")
  chart.for_each("lines", line, listed)
  var (process, _) = chart.build().start("a b")
  for task in ["bill", "wrap b#1", "wrap a#0", "pick a#0", "pick b#1"] {
    _ = finish(edit process, task)
  }

  expect process.waiting().map(merge => merge.name + marks(merge.items))
    == ["picked b#1", "picked a#0", "boxed a#0", "boxed b#1", "done"]
}
