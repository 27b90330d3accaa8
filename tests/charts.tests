// The mistakes that `build` finds in a chart.

import flows { Chart, ChartError }
import ./helpers { just, says, with_tasks }

fn one_task() -> Chart<Text> {
  var chart = Chart<Text>.new()
  chart.start("in")
  chart.task("pack")
  chart.end("out")
  chart.path(["in", "pack", "out"])
  chart
}

test "arrows can be added before their steps" {
  var chart = Chart<Text>.new()
  chart.arrow("in", "out")
  chart.end("out")
  chart.start("in")
  expect chart.build() succeeds
}

test "a name means exactly one step" {
  var twice = one_task(), misspelled = one_task()
  twice.end("pack")
  expect twice.build() fails :duplicate_name("pack")
  misspelled.arrow("pack", "uot")
  expect misspelled.build() fails :unknown_step("uot")
}

test "a chart has exactly one start" {
  expect Chart<Text>.new().build() fails :no_start(none)

  var chart = one_task()
  chart.start("also in")
  chart.arrow("also in", "pack")
  expect chart.build() fails :second_start("also in")
}

test "no arrow enters a start or leaves an end" {
  var into_start = one_task(), out_of_end = one_task()
  into_start.arrow("pack", "in")
  expect into_start.build() fails :takes_no_arrows("in")
  out_of_end.arrow("out", "pack")
  expect out_of_end.build() fails :arrow_from_end("out")
}

test "exactly one arrow leaves a task" {
  var forgotten = one_task(), forked = one_task()
  forgotten.task("ship")
  expect forgotten.build() fails :dead_end("ship")
  forked.arrow("pack", "pack")
  expect forked.build() fails :several_outputs("pack")
}

test "every step can be reached" {
  var chart = one_task()
  chart.task("ship")
  chart.arrow("ship", "out")
  expect chart.build() fails :unreachable("ship")
}

test "a loop that nothing leads into is found, in a subprocess too" {
  var chart = one_task()
  chart.task("ship")
  chart.arrow("ship", "ship")
  expect chart.build() fails :unreachable("ship")

  var outer = Chart<Text>.new()
  outer.start("outer in")
  outer.subprocess("inner", chart)
  outer.end("outer out")
  outer.path(["outer in", "inner", "outer out"])
  expect outer.build() fails :unreachable("ship")
}

test "only a choice's arrows have conditions" {
  var chart = Chart<Text>.new()
  chart.start("in")
  chart.end("out")
  chart.arrow_if("in", "out", says(_, "yes"))
  expect chart.build() fails :not_a_choice("in")
}

test "a parallel gateway takes every arrow, so none of them has a condition or is `otherwise`" {
  var chart = with_tasks("")
  chart.parallel("split")
  chart.path(["in", "split", "out"])
  if each(true, false) {
    chart.arrow_if("split", "out", says(_, "yes"))
  } else {
    chart.otherwise("split", "out")
  }

  expect chart.build() fails :not_a_choice("split")
}

test "an inclusive split has no `otherwise` beside an arrow that always applies, or a second one" {
  var chart = with_tasks("")
  chart.inclusive("split")
  chart.end("never")
  chart.arrow("in", "split")
  if each(true, false) { chart.arrow("split", "out") } else { chart.otherwise("split", "out") }
  chart.otherwise("split", "never")
  expect chart.build() fails :never_taken("split", "never")
}

type Guard = always | conditional | otherwise

// Builds a choice between "a" and "b".
fn choice(first: Guard, second: Guard) -> Text {
  var chart = Chart<Text>.new()
  chart.start("in")
  chart.exclusive("which")
  chart.arrow("in", "which")
  for (name, guard) in [("a", first), ("b", second)] {
    chart.end(name)
    match guard {
      :always => chart.arrow("which", name)
      :conditional => chart.arrow_if("which", name, says(_, name))
      :otherwise => chart.otherwise("which", name)
    }
  }

  _ = chart.build() catch e { return "{e}" }
  "ok"
}

test choice {
  :always, :always         => `the arrow from "which" to "b" would never be taken`
  :always, :conditional    => `the arrow from "which" to "b" would never be taken`
  :otherwise, :always      => `the arrow from "which" to "a" would never be taken`
  :otherwise, :otherwise   => `the arrow from "which" to "b" would never be taken`
  :conditional, :always    => "ok"
  :otherwise, :conditional => "ok"
}

test "a subprocess has its own start, and no arrow crosses its edge" {
  var chart = with_tasks("")
  chart.path(["in", "inner", "out"])
  var without_start = copy chart
  without_start.subprocess("inner", Chart<Text>.new())
  expect without_start.build() fails :no_start("inner")

  var inner = Chart<Text>.new()
  inner.start("inner in")
  inner.arrow("inner in", "out")
  chart.subprocess("inner", inner)
  expect chart.build() fails :leaves_subprocess("inner in", "out")
}

test "an interruption is on a step that does work, and no arrow enters it" {
  var on_end = one_task(), entered = one_task()
  on_end.interruption("stop", "out")
  expect on_end.build() fails :not_interruptible("out")
  entered.interruption("stop", "pack")
  entered.path(["stop", "stop"])
  expect entered.build() fails :takes_no_arrows("stop")
}

type Mistake = on_a_choice | on_nothing | in_another_chart | no_way_out | two_ways_out | entered

test "a reminder is refused for the same mistakes as a deadline" {
  cases: List<(Mistake, ChartError)> = [
    (:on_a_choice, :not_interruptible("which")),
    (:on_nothing, :unknown_step("reveiw")),
    (:in_another_chart, :leaves_subprocess("review", "nudge")),
    (:no_way_out, :dead_end("nudge")),
    (:two_ways_out, :several_outputs("nudge")),
    (:entered, :takes_no_arrows("nudge")),
  ]
  (mistake, expected) = each(cases)

  var chart = with_tasks("")
  chart.exclusive("which")
  chart.subprocess("work", just("review"))
  chart.path(["in", "which"])
  chart.otherwise("which", "work")
  chart.arrow("work", "out")
  on = match mistake {
    :on_a_choice => "which"
    :on_nothing => "reveiw"
    :in_another_chart => "review"
    else => "work"
  }

  if each(true, false) {
    chart.reminder("nudge", on, 48h)
  } else {
    chart.deadline("nudge", on, 48h)
  }

  if mistake is not :no_way_out { chart.arrow("nudge", "out") }
  if mistake is :two_ways_out { chart.arrow("nudge", "work") }
  if mistake is :entered { chart.arrow_if("which", "nudge", says(_, "nudge")) }
  expect chart.build() fails expected
}
