// The mistakes that `build` finds in a chart.

import flows { Chart }

fn one_task() -> Chart {
  var chart = Chart.new()
  chart.start("in")
  chart.task("pack")
  chart.end("out")
  chart.path(["in", "pack", "out"])
  chart
}

test "arrows can be added before their steps" {
  var chart = Chart.new()
  chart.arrow("in", "out")
  chart.end("out")
  chart.start("in")
  expect chart.build() succeeds
}

test "a name means exactly one step" {
  var twice = one_task(), misspelled = one_task()
  twice.end("pack")
  expect twice.build() fails :duplicate_name("pack")
  misspelled.arrow("pack", "uot")
  expect misspelled.build() fails :unknown_step("uot")
}

test "a chart has exactly one start" {
  expect Chart.new().build() fails :no_start

  var chart = one_task()
  chart.start("also in")
  chart.arrow("also in", "pack")
  expect chart.build() fails :second_start("also in")
}

test "no arrow enters a start or leaves an end" {
  var into_start = one_task(), out_of_end = one_task()
  into_start.arrow("pack", "in")
  expect into_start.build() fails :takes_no_arrows("in")
  out_of_end.arrow("out", "pack")
  expect out_of_end.build() fails :arrow_from_end("out")
}

test "exactly one arrow leaves a task" {
  var forgotten = one_task(), forked = one_task()
  forgotten.task("ship")
  expect forgotten.build() fails :dead_end("ship")
  forked.arrow("pack", "pack")
  expect forked.build() fails :several_outputs("pack")
}

test "every step can be reached" {
  var chart = one_task()
  chart.task("ship")
  chart.arrow("ship", "out")
  expect chart.build() fails :unreachable("ship")
}
