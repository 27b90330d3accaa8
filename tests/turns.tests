// The order in which merges in different items go. No claim gives it, so these tests do.

import flows { Chart, Item }
import ./helpers { framed, listed, shipping, started }

// Each of these tasks comes straight after a merge, so they begin in the order of the turns.
fn merge_then(task: Str) -> Chart<Text> {
  var chart = framed(task)
  chart.parallel("{task} split")
  chart.inclusive("{task} join")
  chart.task(task)
  chart.path(["{task} in", "{task} split", "{task} join", task, "{task} out"])
  chart.arrow("{task} split", "{task} join")
  chart
}

test "merges in different items share a turn, and the others keep their order" {
  var line = merge_then("label"), chart = merge_then("bill")
  for task in ["pick", "check"] {
    line.subprocess("do {task}", merge_then(task))
    line.path(["label split", "do {task}", "label out"])
  }

  chart.for_each("lines", line, listed)
  chart.path(["bill split", "lines", "bill out"])
  _ = started(
    chart.build(),
    "begin check b#1, begin check a#0, begin pick b#1, begin pick a#0, "
      + "begin label a#0, begin label b#1, begin bill",
    "a b",
  )
}

// Each token that "split" sends to both "left" and "right" has the merge go once, and begin "pick".
// It's up to the test to add those arrows.
fn merging_pairs() -> Chart<Text> {
  var line = framed("line")
  line.inclusive("split")
  line.parallel("join")
  line.task("pick")
  line.path(["line in", "split"])
  line.path(["join", "pick", "line out"])
  for side in ["left", "right"] {
    line.exclusive(side)
    line.arrow(side, "join")
  }

  line
}

// The first letter of each pick's innermost item, in the order that they begin.
fn picks(chart: Chart<Text>, data: Text) -> Text {
  (process, _) = chart.build().start(data)
  process.tasks().map(task => task.items[task.items.size - 1].text.first_bytes(1)).join("")
}

test "an item whose merge keeps coming round runs ahead, and the others then catch up" {
  var line = merging_pairs()
  for side in ["left", "right"] {
    for _ in 0..4 { line.arrow("split", side) }
  }

  expect picks(shipping(line), "a b c") == "abcabcaabcbc"
}

fn is_not_a(_data: Text, around: [Item]) -> Bool { around[0].text != "a" }

test "another item takes the lead once it has gone twice as often as the first had" {
  var line = merging_pairs()
  for side in ["left", "right"] {
    for _ in 0..3 { line.arrow("split", side) }
    for _ in 0..3 { line.arrow_if_items("split", side, is_not_a) }
  }

  expect picks(shipping(line), "a b c") == "abcabcabcbcbbcc"
}

fn is_longer(_data: Text, around: [Item], size: Size) -> Bool {
  around[around.size - 1].text.size > size
}

// An item's merge goes once for each of its letters, up to ten.
fn merging_by_letter() -> Chart<Text> {
  var line = merging_pairs()
  for side in ["left", "right"] {
    for size in 0..10 { line.arrow_if_items("split", side, is_longer(_, _, size)) }
  }

  line
}

test "the lead is taken after two turns, then after four, and then after eight" {
  expect picks(shipping(merging_by_letter()), "aaa bbbbb cccccccccc dddddddddd")
    == ["abcd", "abcd", "a", "bcd", "bcd", "b", "cd", "cd", "cd", "cd", "cc", "dd"].join("")
}

test "an item that keeps the lead until its turns have doubled takes it again" {
  expect picks(shipping(merging_by_letter()), "aaaaa bbbbbb cccccc")
    == ["abc", "abc", "aaa", "bc", "bc", "bc", "bc"].join("")
}

test "a merge that shares its turn with no other doesn't take the lead" {
  // Parallel merges go first, so "later" has its four turns once "join" has had all of its own.
  var line = merging_by_letter()
  line.inclusive("later")
  line.arrow("later", "pick")
  for side in ["up", "down"] {
    line.exclusive(side)
    line.arrow(side, "later")
    for _ in 0..4 { line.arrow("split", side) }
  }

  expect picks(shipping(line), "a bbb") == ["ab", "bb", "ab", "ab", "aa", "bb"].join("")
}

fn parts_of(_data: Text, around: [Item]) -> List<Text> {
  around[0].text.split('+').map(part => "{part}")
}

// Each item of the data has a list of its own, which is its parts between plus signs.
fn merging_in_parts() -> Chart<Text> {
  var chart = framed("parts")
  chart.for_each("parts", merging_by_letter(), parts_of)
  chart.path(["parts in", "parts", "parts out"])
  shipping(chart)
}

test "when a nested item has run ahead, the rest of the item around it goes before the others" {
  expect picks(merging_in_parts(), "aaaa+bbbb ccccc+dddd+eeee")
    == ["cdeab", "cdeab", "ccc", "de", "de", "ab", "ab"].join("")
}
