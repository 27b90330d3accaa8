// For-each steps inside each other and inside subprocesses, and what their functions can see.

import flows { Chart, Item }
import ./helpers {
  describe, finish, framed, just, listed, marks, progress, shipping, started, task_id,
}

fn parcels_of(_data: Text, around: [Item]) -> List<Text> {
  if around[0].text == "north" { ["p1", "p2"] } else { [] }
}

fn are_marked(_data: Text, around: [Item], expected: Str) -> Bool { marks(around) == expected }

// Each line has its parcels, and only the second parcel of the first line is insured.
fn line() -> Chart<Text> {
  var parcel = framed("parcel")
  parcel.exclusive("valuable")
  parcel.task("insure")
  parcel.task("pack")
  parcel.arrow("parcel in", "valuable")
  parcel.arrow_if_items("valuable", "insure", are_marked(_, _, " north#0 p2#1"))
  parcel.otherwise("valuable", "pack")
  for task in ["insure", "pack"] { parcel.arrow(task, "parcel out") }

  var chart = framed("line")
  chart.for_each("parcels", parcel, parcels_of)
  chart.path(["line in", "parcels", "line out"])
  chart
}

fn wrapped(name: Str, inner: Chart<Text>) -> Chart<Text> {
  var chart = framed(name)
  chart.subprocess(name, inner)
  chart.path(["{name} in", name, "{name} out"])
  chart
}

test "a nested list and a condition see the items around them, through any subprocess" {
  inner = if each(false, true) { wrapped("depot", line()) } else { line() }
  chart = if each(false, true) { wrapped("order", shipping(inner)) } else { shipping(inner) }
  var process =
    started(chart.build(), "begin pack north#0 p1#0, begin insure north#0 p2#1", "north south")
  expect progress(process) == [
    "lines: ended south#1; running north#0; to start",
    "parcels north#0: ended; running p1#0 p2#1; to start",
  ]
  expect finish(edit process, "pack north#0 p1#0") == ""
  expect finish(edit process, "insure north#0 p2#1") == "begin ship"
}

test "a nested list is read when its own item starts, and is interrupted by itself" {
  var inner = framed("line")
  inner.for_each("parcels", just("pack"), listed)
  inner.interruption("lost", "parcels")
  inner.path(["line in", "parcels", "line out"])
  inner.arrow("lost", "line out")
  var process = started(
    shipping(inner, limit: 2).build(),
    "begin pack a#0 a#0, begin pack a#0 b#1, begin pack a#0 c#2, "
      + "begin pack b#1 a#0, begin pack b#1 b#1, begin pack b#1 c#2",
    "a b c",
  )
  expect describe(process.interrupt_at(task_id(process, "pack b#1 a#0"), "lost", "x"))
    == "cancel pack b#1 a#0, cancel pack b#1 b#1, cancel pack b#1 c#2, begin pack c#2 x#0"
}
