// Exclusive choices, and the loops that they make.

import flows { Chart }
import ./helpers { finish, says, started }

fn triage() -> Chart<Text> {
  var chart = Chart<Text>.new()
  chart.start("in")
  chart.task("assess")
  chart.exclusive("how bad")
  chart.end("out")
  chart.path(["in", "assess", "how bad"])
  for name in ["page", "email"] {
    chart.task(name)
    chart.arrow_if("how bad", name, says(_, name))
    chart.arrow(name, "out")
  }

  chart
}

test "a choice takes the first arrow that applies to the latest data" {
  var process = started(triage().build(), "begin assess", "email")
  expect finish(edit process, "assess", "email page") == "begin page"
}

test "the otherwise arrow is taken only if no other applies" {
  var chart = triage()
  chart.otherwise("how bad", "assess")
  var process = started(chart.build(), "begin assess")
  expect finish(edit process, "assess") == "begin assess"
  expect finish(edit process, "assess", "email") == "begin email"
}

test "a report that leaves a choice with no arrow is refused, and can be made again" {
  var process = started(triage().build(), "begin assess")
  before = process.tasks()
  expect finish(edit process, "assess") fails :no_arrow_applies("how bad", [])
  expect process.tasks() == before
  expect finish(edit process, "assess", "page") == "begin page"
}

test "a loop with nothing to wait for is refused, but only when it's taken" {
  var chart = triage()
  chart.otherwise("how bad", "how bad")
  var process = started(chart.build(), "begin assess")
  expect finish(edit process, "assess") fails :too_many_passes("how bad", 1_000)
  expect finish(edit process, "assess", "page") == "begin page"
}

test "max_passes starts again with each report" {
  var chart = triage()
  chart.otherwise("how bad", "assess")
  var process = started(chart.build(max_passes: 1), "begin assess")
  for _ in 0..3 { expect finish(edit process, "assess") == "begin assess" }
}

test "the refusal of an endless loop names its step, and the option that sets the limit" {
  var chart = triage()
  chart.otherwise("how bad", "how bad")
  var process = started(chart.build(max_passes: 5), "begin assess")
  message = finish(edit process, "assess") catch e { "{e}" }
  expect message.starts_with(`one report passed "how bad" over 5 times (max_passes)`)
}
