// However many tokens a process has gathered, moving them all isn't mistaken for an endless loop.

import flows { Chart }
import ./helpers { finish, in_parallel, with_tasks }

type Count = Int where 1 <= it <= 12

// Where the tokens gather before one report sends them all on.
type Crowd = at_a_task | at_a_timer | in_a_subprocess | at_a_merge

// Steps that a token passes without waiting for the caller, and that one token comes out of.
type Passage = choice | parallel_branches | inclusive_branches | empty_subprocess

// Each "order" adds a token to the crowd, and the interruption "go" sends them all to "onward".
fn gathering(crowd: Crowd) -> Chart<Text> {
  var chart = with_tasks("order")
  chart.parallel("open")
  chart.parallel("split")
  chart.exclusive("onward")
  chart.path(["in", "open", "order", "split", "order"])
  chart.arrow("split", "crowd")
  match crowd {
    :at_a_task => chart.task("crowd")
    :at_a_timer => chart.timer("crowd", 1h)
    :in_a_subprocess => chart.subprocess("crowd", in_parallel("crowd", "pick label"))
    :at_a_merge => chart.inclusive("crowd")
  }

  if crowd is :at_a_merge {
    // The merge waits for "late" until that's interrupted.
    chart.task("late")
    chart.interruption("go", "late")
    chart.path(["open", "late", "crowd", "onward"])
    chart.arrow("go", "out")
  } else {
    chart.interruption("go", "crowd")
    chart.arrow("go", "onward")
    chart.arrow("crowd", "out")
  }

  chart
}

// Adds a passage after the step `from`. Its last step is `name`.
fn add_passage(edit chart: Chart<Text>, passage: Passage, from: Str, name: Str) {
  match passage {
    :choice => chart.exclusive(name)
    :parallel_branches => chart.parallel(name)
    :inclusive_branches => chart.inclusive(name)
    :empty_subprocess => {
      var inner = in_parallel(name, "")
      inner.arrow("{name} split", "{name} join")
      chart.subprocess(name, inner)
    }
  }

  if passage is :parallel_branches | :inclusive_branches {
    chart.parallel("{name} split")
    chart.path([from, "{name} split", name])
    chart.arrow("{name} split", name)
  } else {
    chart.arrow(from, name)
  }
}

test "a crowd goes wherever one token can" (crowd: Crowd, count: Count, route: List<Passage>) {
  var chart = gathering(crowd), last = "onward"
  for at, passage in route.first_items(4) {
    add_passage(edit chart, passage, last, "passage {at}")
    last = "passage {at}"
  }

  chart.task("after")
  chart.path([last, "after", "out"])
  var (process, _) = chart.build(max_passes: 1).start("")
  for _ in 0..count { _ = finish(edit process, "order") }
  _ = process.interrupt("go", "")
  expect process.tasks().count(task => task.name == "after") == count
}

test "a crowd that's sent into an endless loop is still refused" (crowd: Crowd, count: Count) {
  var chart = gathering(crowd)
  chart.arrow("onward", "onward")
  var (process, _) = chart.build(max_passes: 20).start("")
  for _ in 0..count { _ = finish(edit process, "order") }
  expect process.interrupt("go", "") fails :too_many_passes("onward", 20)
}
