// Parallel branches, and merges that wait for every input.

import ./helpers { finish, says, started, with_tasks }

test "a merge waits for every branch, in any order" {
  var chart = with_tasks("pack bill ship")
  chart.parallel("split")
  chart.parallel("join")
  chart.path(["in", "split", "pack", "join", "ship", "out"])
  chart.path(["split", "bill", "join"])
  var process = started(chart.build(), "begin pack, begin bill")
  (first, second) = each(("pack", "bill"), ("bill", "pack"))
  expect finish(edit process, first) == ""
  expect finish(edit process, second) == "begin ship"
}

test "one branch's end doesn't complete the process" {
  var chart = with_tasks("pack")
  chart.parallel("split")
  chart.path(["in", "split", "out"])
  chart.path(["split", "pack", "out"])
  var process = started(chart.build(), "begin pack")
  expect process.status() == :running
  _ = finish(edit process, "pack")
  expect process.status() == :complete
}

test "a second token on one input doesn't stand in for another input, and is left over" {
  var chart = with_tasks("pack bill ship")
  chart.parallel("split")
  chart.parallel("join")
  chart.path(["in", "split", "pack", "join", "ship", "out"])
  chart.arrow("split", "pack")
  chart.path(["split", "bill", "join"])
  var process = started(chart.build(), "begin pack, begin pack, begin bill")
  expect finish(edit process, "pack") == "" and finish(edit process, "pack") == ""
  expect finish(edit process, "bill") == "begin ship"
  expect finish(edit process, "ship") == "" and process.status() == :stuck
}

test "a refusal on one branch undoes the merge and the other branches" {
  var chart = with_tasks("pack ship bill")
  chart.parallel("split")
  chart.parallel("join")
  chart.exclusive("paid")
  chart.path(["in", "split", "pack", "join", "ship", "out"])
  chart.path(["split", "join", "paid"])
  chart.arrow_if("paid", "bill", says(_, "unpaid"))
  chart.arrow("bill", "out")
  var process = started(chart.build(), "begin pack")
  expect finish(edit process, "pack") fails :no_arrow_applies("paid", [])
  expect finish(edit process, "pack", "unpaid") == "begin ship, begin bill"
}

test "a loop that multiplies its tokens is refused" {
  var chart = with_tasks("spam")
  chart.exclusive("again")
  chart.parallel("split")
  chart.path(["in", "again", "split", "again"])
  chart.arrow("split", "again")
  chart.path(["split", "spam", "out"])
  expect chart.build().start("") fails :too_many_passes("again", _)
}

test "a merge joins the oldest token on an input, and the others keep their order" {
  var chart = with_tasks("pack bill ship")
  chart.parallel("split")
  chart.parallel("join")
  chart.path(["in", "split", "bill", "join", "ship", "out"])
  chart.arrow("pack", "join")
  for _ in 0..3 { chart.arrow("split", "pack") }
  var process = started(chart.build(), "begin bill, begin pack, begin pack, begin pack")
  for _ in 0..3 { _ = finish(edit process, "pack") }
  packed = process.positions().filter(token => token.step == "join")
  expect packed.size == 3 and finish(edit process, "bill") == "begin ship"
  expect process.positions().filter(token => token.step == "join") == packed[1..]
}
