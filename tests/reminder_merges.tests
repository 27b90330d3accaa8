// What a merge waits for when a reminder leads to it.

import flows { Chart }
import ./helpers { finish, fire, says, started, with_tasks }

// "join" has a token from "bill", and only the reminder on "review" leads to its other input. It's
// up to the test to add the arrow out of "review".
fn beside_a_review(is_parallel: Bool = false) -> Chart<Text> {
  var chart = with_tasks("review bill chase after")
  chart.parallel("split")
  if is_parallel { chart.parallel("join") } else { chart.inclusive("join") }
  chart.reminder("nudge", "review", 5s)
  chart.exclusive("urgent")
  chart.path(["in", "split", "bill", "join", "after", "out"])
  chart.arrow("split", "review")
  chart.arrow("nudge", "urgent")
  chart.arrow_if("urgent", "chase", says(_, "urgent"))
  chart.otherwise("urgent", "out")
  chart.arrow("chase", "join")
  chart
}

test "a merge waits for a reminder that's set, and no longer" {
  var chart = beside_a_review()
  chart.arrow("review", "out")
  var process = started(chart.build(), "begin bill, begin review, set nudge 5s")
  expect finish(edit process, "bill") == ""
  expect "{process.waiting()[0]}" == `"join" has "bill" and waits for "chase" (token at "review")`

  var cleared = copy process, turned_away = copy process
  expect finish(edit cleared, "review") == "clear nudge, begin after"
  expect fire(edit turned_away, "nudge") == "begin after"
  expect fire(edit process, "nudge", "urgent") == "begin chase"
  expect "{process.waiting()[0]}" == `"join" has "bill" and waits for "chase" (token at "chase")`
  expect finish(edit process, "chase") == "begin after"
}

test "a merge still waits for a token that could come back and get a new reminder" {
  var chart = beside_a_review()
  if each(true, false) {
    chart.arrow("review", "review")
  } else {
    chart.arrow("review", "out")
    chart.interruption("redo", "review")
    chart.arrow("redo", "review")
  }

  var process = started(chart.build(), "begin bill, begin review, set nudge 5s")
  expect finish(edit process, "bill") == "" and fire(edit process, "nudge") == ""
  expect "{process.waiting()[0]}" == `"join" has "bill" and waits for "chase" (token at "review")`
}

test "a parallel merge says when the reminder that it needs has gone another way" {
  var chart = beside_a_review(is_parallel: true)
  chart.arrow("review", "out")
  var process = started(chart.build(), "begin bill, begin review, set nudge 5s")
  expect finish(edit process, "bill") == "" and fire(edit process, "nudge") == ""
  expect "{process.waiting()[0]}"
    == `"join" has "bill" and waits for "chase" (which no token can reach)`
}

// If the spent reminder still counted as a route to the filled input, "pay" would be done twice.
test "a reminder's token waits at a merge for the work that it was about" {
  var chart = with_tasks("review chase pay")
  chart.inclusive("join")
  chart.reminder("nudge", "review", 5s)
  chart.path(["in", "review", "join", "pay", "out"])
  chart.path(["nudge", "chase", "join"])
  flow = chart.build()
  var process = started(flow, "begin review, set nudge 5s")
  expect fire(edit process, "nudge") == "begin chase" and finish(edit process, "chase") == ""

  process = flow.resume(process.snapshot())
  expect "{process.waiting()[0]}" == `"join" has "chase" and waits for "review" (token at "review")`
  expect finish(edit process, "review") == "begin pay"
}

test "of two tokens at one step, a merge waits for the one whose reminder is still set" {
  var chart = beside_a_review()
  chart.arrow("split", "review")
  chart.arrow("review", "out")
  var (process, _) = chart.build().start("")
  expect finish(edit process, "bill") == "" and fire(edit process, "nudge") == ""
  expect process.waiting()[0].needs[0].tokens.map(token => token.id)
    == process.timers().map(timer => timer.id.token)
  expect fire(edit process, "nudge") == "begin after"
}
