// The limit on passes. However many tokens a process has gathered, moving them all isn't mistaken
// for an endless loop.

import flows { Chart, Item }
import ./helpers { finish, framed, in_parallel, just, with_tasks }

type Count = Int where 1 <= it <= 12
type Few = Int where 1 <= it <= 3

// Where the tokens gather before one report sends them all on.
type Crowd = at_a_task | at_a_timer | in_a_subprocess | at_a_merge

// Steps that a token passes without waiting for the caller, and that one token comes out of.
type Passage = choice | parallel_branches | inclusive_branches | empty_subprocess | short_list

fn some_items(_data: Text, _around: [Item], size: Size) -> List<Text> { List.filled(size, "x") }

// Puts a chart in a for-each step that has this many items.
fn repeated(name: Str, inner: Chart<Text>, size: Size, limit: Size? = none) -> Chart<Text> {
  var chart = framed(name)
  chart.for_each(name, inner, some_items(_, _, size), limit)
  chart.path(["{name} in", name, "{name} out"])
  chart
}

// Each "order" adds a token to the crowd, and the interruption "go" sends them all to "onward".
fn gathering(crowd: Crowd) -> Chart<Text> {
  var chart = with_tasks("order")
  chart.parallel("open")
  chart.parallel("split")
  chart.exclusive("onward")
  chart.path(["in", "open", "order", "split", "order"])
  chart.arrow("split", "crowd")
  match crowd {
    :at_a_task => chart.task("crowd")
    :at_a_timer => chart.timer("crowd", 1h)
    :in_a_subprocess => chart.subprocess("crowd", in_parallel("crowd", "pick label"))
    :at_a_merge => chart.inclusive("crowd")
  }

  if crowd is :at_a_merge {
    // The merge waits for "late" until that's interrupted.
    chart.task("late")
    chart.interruption("go", "late")
    chart.path(["open", "late", "crowd", "onward"])
    chart.arrow("go", "out")
  } else {
    chart.interruption("go", "crowd")
    chart.arrow("go", "onward")
    chart.arrow("crowd", "out")
  }

  chart
}

// Adds a passage after the step `from`. Its last step is `name`.
fn add_passage(edit chart: Chart<Text>, passage: Passage, from: Str, name: Str) {
  match passage {
    :choice => chart.exclusive(name)
    :parallel_branches => chart.parallel(name)
    :inclusive_branches => chart.inclusive(name)
    :empty_subprocess | :short_list => {
      var inner = in_parallel(name, "")
      inner.arrow("{name} split", "{name} join")
      if passage is :short_list {
        chart.for_each(name, inner, some_items(_, _, 2), limit: 1)
      } else {
        chart.subprocess(name, inner)
      }
    }
  }

  if passage is :parallel_branches | :inclusive_branches {
    chart.parallel("{name} split")
    chart.path([from, "{name} split", name])
    chart.arrow("{name} split", name)
  } else {
    chart.arrow(from, name)
  }
}

test "a crowd goes wherever one token can" (crowd: Crowd, count: Count, route: List<Passage>) {
  var chart = gathering(crowd), last = "onward"
  for at, passage in route.first_items(4) {
    add_passage(edit chart, passage, last, "passage {at}")
    last = "passage {at}"
  }

  chart.task("after")
  chart.path([last, "after", "out"])
  is_in_item = each(false, true)
  if is_in_item { chart = repeated("once", chart, 1) }
  var (process, _) = chart.build(max_passes: 1).start("")
  for _ in 0..count {
    _ = finish(edit process, if is_in_item { "order x#0" } else { "order" })
  }

  _ = process.interrupt("go", "")
  expect process.tasks().count(task => task.name == "after") == count
}

test "a crowd that's sent into an endless loop is still refused" (crowd: Crowd, count: Count) {
  var chart = gathering(crowd)
  chart.arrow("onward", "onward")
  var (process, _) = chart.build(max_passes: 20).start("")
  for _ in 0..count { _ = finish(edit process, "order") }
  expect process.interrupt("go", "") fails :too_many_passes("onward", 20)
}

test "the next items of many tokens' lists can all start at once" (count: Count) {
  var line = just("pick"), chart = with_tasks("")
  line.interruption("go", "pick")
  line.arrow("go", "pick out")
  chart.parallel("split")
  chart.for_each("lines", line, some_items(_, _, 2), limit: 1)
  chart.path(["in", "split"])
  chart.arrow("lines", "out")
  for _ in 0..count { chart.arrow("split", "lines") }
  var (process, _) = chart.build(max_passes: count).start("")
  process = chart.build(max_passes: 1).resume(process.snapshot())
  expect process.interrupt("go", "").size == 2 * count
}

// How large the lists around a crowd are, and how many tasks are open outside them.
data Surroundings { outer: Few, inner: Few, tasks: Few }

// The least `max_passes` with which each item's crowd can go through "funnel" 50 times a token.
fn passes_needed(crowd: Crowd, around: Surroundings) -> Size? {
  var line = gathering(crowd), chart = framed("all")
  line.parallel("fan")
  line.exclusive("funnel")
  line.path(["onward", "fan"])
  line.arrow("funnel", "out")
  for _ in 0..50 { line.arrow("fan", "funnel") }
  chart.parallel("all split")
  chart.task("other")
  chart.subprocess("lists", repeated("outer", repeated("inner", line, around.inner), around.outer))
  chart.path(["all in", "all split", "lists", "all out"])
  chart.arrow("other", "all out")
  for _ in 0..around.tasks { chart.arrow("all split", "other") }

  var (process, _) = chart.build().start("")
  for task in process.tasks().filter(task => task.name == "order") {
    _ = process.complete(task.id, "")
  }

  for max_passes in 40..=50 {
    var tried = chart.build(max_passes).resume(process.snapshot())
    _ = tried.interrupt("go", "") catch :too_many_passes(_, _) { continue }
    return max_passes
  }

  none
}

// Otherwise an endless loop would go round longer in each item, the more items there were.
test "other items, and tasks outside the list, add nothing to an item's limit" (
  crowd: Crowd,
  around: Surroundings,
) {
  alone = passes_needed(crowd, Surroundings { outer: 1, inner: 1, tasks: 1 })
  expect alone is some(needed) and needed > 40 and passes_needed(crowd, around) == needed
}
