// A choice that has no arrow for one item says which item that is.

import flows { Chart, Item }
import ./helpers { finish, framed, listed, shipping, started, with_tasks }

fn is_book(_data: Text, around: [Item]) -> Bool { around.last()?.text == "book" }

// Only a book has an arrow to take.
fn line() -> Chart<Text> {
  var chart = framed("line")
  chart.exclusive("kind?")
  chart.task("pick")
  chart.arrow("line in", "kind?")
  chart.arrow_if_items("kind?", "pick", is_book)
  chart.arrow("pick", "line out")
  chart
}

fn stock(_data: Text, around: [Item]) -> List<Text> {
  if around[0].text == "north" { ["book"] } else { ["book", "book", "bok"] }
}

fn warehouses() -> Chart<Text> {
  var warehouse = framed("warehouse"), chart = with_tasks("")
  warehouse.for_each("lines", line(), stock)
  warehouse.path(["warehouse in", "lines", "warehouse out"])
  chart.for_each("warehouses", warehouse, listed)
  chart.path(["in", "warehouses", "out"])
  chart
}

fn refusal_to_start(chart: Chart<Text>, data: Text) -> Text? {
  flow = chart.build()
  _ = flow.start(data) catch e { return "{e}" }
  none
}

const no_arrow = "no arrow from \"kind?\" applies, and it has no `otherwise`"

test "a refusal names the bad item, and not the good one that was reported" {
  var process = started(shipping(line(), limit: 1).build(), "begin pick book#0", "book bok book")
  before = process.tasks()
  bad: List<Item> = [Item { text: "bok", index: 1 }]
  expect finish(edit process, "pick book#0") fails :no_arrow_applies("kind?", bad)
  expect shipping(line()).build().start("book bok book") fails :no_arrow_applies("kind?", bad)

  words = finish(edit process, "pick book#0") catch e { "{e}" }
  expect words == no_arrow + ` (in item "bok" at place 1, counting from 0)`
  expect process.tasks() == before
  expect refusal_to_start(shipping(line()), "book bok book") == words
}

test "it names every item around the token, outermost first" {
  around: List<Item> = [Item { text: "south", index: 1 }, Item { text: "bok", index: 2 }]
  expect warehouses().build().start("north south") fails :no_arrow_applies("kind?", around)
  expect refusal_to_start(warehouses(), "north south")
    == no_arrow + ` (in item "south" at place 1, then "bok" at place 2, counting from 0)`
}

test "outside any list, it only names the choice" {
  expect line().build().start("") fails :no_arrow_applies("kind?", [])
  expect refusal_to_start(line(), "") == no_arrow
}
