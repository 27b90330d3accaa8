// Taking some of several branches, and merges that wait only for what could still arrive.

import flows { Chart }
import ./helpers { finish, in_parallel, says, started, with_tasks }

// Takes those of a, b and c that the data names, and joins them before "after". It's up to the test
// to add the arrows out of c and "after".
fn some_of_three() -> Chart<Text> {
  var chart = with_tasks("a b c after")
  chart.inclusive("split")
  chart.inclusive("join")
  chart.arrow("in", "split")
  for name in ["a", "b", "c"] { chart.arrow_if("split", name, says(_, name)) }
  chart.path(["a", "join", "after"])
  chart.arrow("b", "join")
  chart
}

test "the merge waits for exactly the branches that were taken" {
  var chart = some_of_three()
  chart.arrow("c", "join")
  chart.arrow("after", "out")
  taken = each("a", "b", "c", "a b", "a c", "b c", "a b c")
  names = taken.words().list()
  var process = started(chart.build(), names.map(name => "begin {name}").join(", "), taken)
  for name in names[1..] { expect finish(edit process, name) == "" }
  expect finish(edit process, names[0]) == "begin after"
  expect finish(edit process, "after") == "" and process.status() == :complete
}

test "a split needs some arrow to take" {
  var chart = some_of_three()
  chart.arrow("c", "join")
  chart.arrow("after", "out")
  expect chart.build().start("") fails :no_arrow_applies("split", [])
  chart.otherwise("split", "join")
  _ = started(chart.build(), "begin after")
  _ = started(chart.build(), "begin b", "b")
}

test "the merge proceeds once the last branch turns away from it" {
  var chart = some_of_three()
  chart.exclusive("useful")
  chart.path(["c", "useful"])
  chart.arrow_if("useful", "join", says(_, "useful"))
  chart.otherwise("useful", "out")
  chart.arrow("after", "out")
  var process = started(chart.build(), "begin a, begin c", "a c")
  expect finish(edit process, "a") == ""
  expect finish(edit process, "c", each("useful", "")) == "begin after"
}

test "a token that could reach a filled input too is left for the next turn" {
  var chart = some_of_three()
  chart.exclusive("either")
  chart.path(["c", "either"])
  chart.arrow_if("either", "a", says(_, "a"))
  chart.otherwise("either", "b")
  chart.arrow("after", "out")
  var process = started(chart.build(), "begin a, begin c", "a c")
  expect finish(edit process, "a") == "begin after"
  expect finish(edit process, "c") == "begin b"
  expect finish(edit process, "b") == "begin after"
}

test "a merge in a loop waits on every lap, since no route passes through the merge itself" {
  var chart = some_of_three()
  chart.arrow("c", "join")
  chart.exclusive("again")
  chart.path(["after", "again"])
  chart.arrow_if("again", "out", says(_, "done"))
  chart.otherwise("again", "split")
  var process = started(chart.build(), "begin a, begin b", "a b")
  expect finish(edit process, "a") == "" and finish(edit process, "b") == "begin after"
  expect finish(edit process, "after", "a c") == "begin a, begin c"
  expect finish(edit process, "c") == "" and finish(edit process, "a") == "begin after"
}

test "a merge waits for a token that is held at an earlier merge" {
  var chart = with_tasks("a b after")
  chart.inclusive("outer")
  chart.inclusive("inner")
  chart.parallel("split")
  chart.path(["in", "split", "outer", "after", "out"])
  chart.path(["split", "a", "inner", "outer"])
  chart.path(["split", "b", "inner"])
  var process = started(chart.build(), "begin a, begin b")
  expect finish(edit process, "a") == "" and finish(edit process, "b") == "begin after"
}

// This is the "vicious circle". By the rule, each merge has to wait for the token at the other.
test "two merges that feed each other are stuck" {
  var chart = with_tasks("a b")
  chart.parallel("split")
  chart.inclusive("left")
  chart.inclusive("right")
  chart.path(["in", "split", "left", "a", "right", "b", "left"])
  chart.path(["split", "right"])
  chart.arrow("left", "out")
  expect started(chart.build(), "").status() == :stuck
}

// "early" and "late" may both proceed at the start, since the token at "early" could reach either
// input of "late". In fact it goes to the empty one.
test "of two merges that may proceed, the one that was added first does" {
  (first, second, expected) =
    each(("early", "late", "begin after"), ("late", "early", "begin after, begin after"))

  var chart = with_tasks("after")
  chart.inclusive(first)
  chart.inclusive(second)
  chart.inclusive("split")
  chart.exclusive("filled")
  chart.path(["in", "split", "filled", "late", "after", "out"])
  chart.path(["split", "early", "late"])
  chart.arrow_if("split", "early", says(_, "never"))
  chart.arrow_if("early", "filled", says(_, "never"))
  _ = started(chart.build(), expected)
}

test "a subprocess's merges proceed before those around it, so that its token can be joined" {
  var chart = with_tasks("after")
  chart.inclusive("join")
  chart.parallel("split")
  chart.exclusive("filled")
  chart.exclusive("turn")
  var inner = in_parallel("inner", "")
  for _ in 0..2 { inner.arrow("inner split", "inner join") }
  chart.subprocess("inner", inner)
  chart.path(["in", "split", "filled", "join", "after", "out"])
  chart.arrow_if("turn", "filled", says(_, "never"))
  chart.path(["split", "inner", "turn", "join"])
  _ = started(chart.build(), "begin after")
}

// "join" may proceed at the start too, since the token at "both" could reach either of its inputs.
// If it did, that token would arrive too late, and "after" would be done twice.
test "a parallel merge proceeds before an inclusive one, whichever was added first" {
  var chart = with_tasks("after")
  is_added_first = each(true, false)
  if is_added_first { chart.parallel("both") }
  chart.inclusive("join")
  if not is_added_first { chart.parallel("both") }
  chart.parallel("split")
  chart.exclusive("filled")
  chart.exclusive("turn")
  chart.path(["in", "split", "filled", "join", "after", "out"])
  for _ in 0..2 { chart.arrow("split", "both") }
  chart.arrow_if("turn", "filled", says(_, "never"))
  chart.path(["both", "turn", "join"])
  _ = started(chart.build(), "begin after")
}

test "of two runs whose merges may proceed, the newer goes first" {
  var chart = with_tasks("")
  chart.parallel("split")
  chart.arrow("in", "split")
  for name in ["older", "newer"] {
    var inner = Chart<Text>.new()
    inner.start("{name} in")
    inner.parallel("{name} split")
    inner.inclusive("{name} join")
    inner.task("{name} task")
    inner.end("{name} out")
    inner.path(["{name} in", "{name} split", "{name} join", "{name} task", "{name} out"])
    inner.arrow("{name} split", "{name} join")
    chart.subprocess(name, inner)
    chart.path(["split", name, "out"])
  }

  _ = started(chart.build(), "begin newer task, begin older task")
}
