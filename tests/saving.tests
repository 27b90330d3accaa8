// Saving a process and resuming it.

import bytes { Bytes }
import codec
import flows { Action, Chart, Snapshot, TimerId }
import json { Json }
import ./helpers { describe, finish, fire, in_parallel, progress, shipping, with_tasks }

fn order(time_allowed: Duration = 20s) -> Chart<Text> {
  var chart = with_tasks("ship")
  chart.subprocess("prepare", in_parallel("prepare", "pick label"))
  chart.deadline("late", "prepare", time_allowed)
  chart.path(["in", "prepare", "ship", "out"])
  chart.arrow("late", "out")
  chart
}

// An order whose "pick" is done. Later versions have to go on reading this.
const saved =
  `{"chart":"7c83a3d0731ec124","tokens":[{"id":1,"step":3},{"id":3,"step":9,"within":1},`
    + `{"id":4,"step":6,"within":1,"input":3}],"next_id":5,"is_canceled":false}`

test "a process is saved as JSON or bytes" {
  var (process, _) = order().build().start("")
  _ = finish(edit process, "pick")
  expect json.encode(process.snapshot()) == saved
  expect bytes.try_decode<Snapshot>(bytes.encode(process.snapshot())) == process.snapshot()

  timer = process.timers()[0].id
  expect json.decode<TimerId>(json.encode(timer)) == timer
}

data Outbox is Bytes { snapshot: Snapshot, actions: List<Action> }

test "a snapshot and its actions are saved together as bytes" {
  (process, actions) = order().build().start("")
  outbox = Outbox { snapshot: process.snapshot(), actions }
  expect bytes.try_decode<Outbox>(bytes.encode(outbox)) == outbox
}

// The package wrote this before tasks and timers had items.
const saved_outbox = "822ea1d1f384e206b8380b3c2a8c5037633833613364303733316563313234a304d85da3964b"
  + "dde4ea01e003e002e0080103e00901040063c142a882d85da76682df304b7e446c617465011b002d3101c14ae283"
  + "df30d85de4ea447069636b0201c14ae283df30d85de4ea456c6162656c0301"

test "a snapshot and actions that were already saved as bytes are still read" {
  (process, actions) = order().build().start("")
  expect bytes.try_decode<Outbox>(codec.from_hex(saved_outbox) else panic("it's hex"))
    == Outbox { snapshot: process.snapshot(), actions }
}

test "a resumed process remembers its tasks, timers and merges" {
  var process = order().build().resume(json.decode<Snapshot>(saved))
  var late = copy process
  expect finish(edit process, "label") == "clear late, begin ship"
  expect fire(edit late, "late") == "cancel label"
}

test "a canceled process stays canceled" {
  flow = order().build()
  var process = flow.resume(json.decode<Snapshot>(saved))
  expect describe(process.cancel()) == "clear late, cancel label"
  expect flow.resume(process.snapshot()).status() == :canceled
}

test "a chart's durations may change, but not its shape" {
  snapshot = json.decode<Snapshot>(saved)
  expect order(time_allowed: 50s).build().resume(snapshot).timers()[0].after == 50s

  var changed = order()
  changed.interruption("withdrawn", "prepare")
  changed.arrow("withdrawn", "out")
  expect changed.build().resume(snapshot) fails :different_chart
}

test "a resumed process has the max_passes of the flow that resumed it" {
  var process = order().build().resume(json.decode<Snapshot>(saved))
  _ = finish(edit process, "label")
  var strict = order().build(max_passes: 0).resume(process.snapshot())
  expect finish(edit strict, "ship") fails :too_many_passes("ship", 0)
}

test "a damaged snapshot is refused" {
  (good, bad) = each(
    (`"step":9`, `"step":99`),  // There's no such step.
    (`"step":9`, `"step":5`),   // No token rests at a split.
    (`"step":9`, `"step":2`),   // This task isn't in the subprocess.
    (`"step":9,"within":1`, `"step":9,"within":3`),
    (`"step":9,"within":1`, `"step":6,"within":1,"input":5`),  // The merge would have proceeded.
    (`{"id":3,`, `{"id":2,"step":3},{"id":3,`),                // This run would have ended.
    (`"input":3`, `"input":0`),
    (`,"input":3`, ""),
    (`"id":4`, `"id":3`),
    (`"next_id":5`, `"next_id":4`),
    (`"next_id":5`, `"next_id":9223372036854775807`),
    (`false`, `true`),
  )

  expect order().build().resume(json.decode<Snapshot>(saved.replace(good, bad))) fails :damaged
}

type Small = Int where 0 <= it <= 10

data ForgedToken is Json { id: Small, step: Small, within: Small?, input: Small? }

test "a forged snapshot is either refused or safe to run" (tokens: List<ForgedToken>) {
  forged = `{"chart":"7c83a3d0731ec124","next_id":11,"is_canceled":false,"tokens":`
    + json.encode(tokens.first_items(3))
    + "}"
  var process = order().build().resume(json.decode<Snapshot>(forged)) catch e {
    expect e is :damaged
    return
  }

  expect process.waiting().all(merge => not merge.needs.is_empty())
  while process.tasks().first() is some(task) { _ = process.complete(task.id, "") }
  expect process.status() == :complete
}

// Five items with a limit of 2, of which the second has ended. Later versions have to read this
// too.
const saved_list = `{"chart":"26f77323d11ffdac","tokens":[{"id":1,"step":3,"list":`
  + `{"items":["a","b","c","d","e"],"limit":2,"started":3,"running":[0,2]}},`
  + `{"id":2,"step":6,"within":1,"item":0},{"id":4,"step":6,"within":1,"item":2}],`
  + `"next_id":5,"is_canceled":false}`

test "a snapshot keeps the items and their progress" {
  var (process, _) = shipping(limit: 2).build().start("a b c d e")
  _ = finish(edit process, "pick b#1")
  expect json.encode(process.snapshot()) == saved_list
  expect bytes.try_decode<Snapshot>(bytes.encode(process.snapshot())) == process.snapshot()
}

test "a resumed token keeps the list and the limit that it arrived with" {
  limit: Size? = each(some(4), some(1), none)
  var process = shipping(limit: limit).build().resume(json.decode<Snapshot>(saved_list))
  expect progress(process) == ["lines: ended b#1; running a#0 c#2; to start d#3 e#4"]
  expect finish(edit process, "pick a#0", "x y z") == "begin pick d#3"
}

test "a snapshot with a damaged list is refused" {
  (good, bad) = each(
    (`"limit":2`, `"limit":1`),
    (`"limit":2`, `"limit":0`),
    (`"limit":2`, `"limit":3`),  // Another item would have started.
    (`"started":3`, `"started":2`),
    (`"started":3`, `"started":6`),
    (`[0,2]`, `[2,0]`),
    (`[0,2]`, `[0,1]`),
    (`"limit":2,"started":3,"running":[0,2]`, `"limit":3,"started":3,"running":[0,2,2]`),
    (`"item":2`, `"item":0`),  // The third item would have ended.
    (`,"item":2`, ""),
    (`"step":3,`, `"step":3,"item":0,`),
    (`"list"`, `"unknown"`),
    (`"item":2`, `"item":2,"list":{"items":[],"started":0,"running":[]}`),
  )

  snapshot = json.decode<Snapshot>(saved_list.replace(good, bad))
  expect shipping(limit: 2).build().resume(snapshot) fails :damaged
}

fn reminded_order() -> Chart<Text> {
  var chart = order()
  chart.reminder("nudge", "prepare", 5s)
  chart.reminder("warn", "prepare", 10s)
  for name in ["nudge", "warn"] { chart.arrow(name, "out") }
  chart
}

// An order whose "nudge" has gone off. Later versions have to read this too.
const saved_reminder = `{"chart":"ae8f2032a2e01fbc","tokens":[{"id":1,"step":3},`
  + `{"id":2,"step":8,"within":1},{"id":3,"step":9,"within":1}],`
  + `"next_id":4,"is_canceled":false,"spent":[{"token":1,"step":11}]}`

test "a snapshot keeps which reminders have gone off" {
  flow = reminded_order().build()
  var (process, _) = flow.start("")
  nudge = process.timers()[1].id
  _ = process.fire(nudge, "")
  expect json.encode(process.snapshot()) == saved_reminder
  expect bytes.try_decode<Snapshot>(bytes.encode(process.snapshot())) == process.snapshot()

  var resumed = flow.resume(json.decode<Snapshot>(saved_reminder))
  expect resumed.timers().map(timer => timer.id.name) == ["late", "warn"]
  expect resumed.fire(nudge, "") fails :no_such_timer(_)
  expect fire(edit resumed, "late") == "clear warn, cancel pick, cancel label"
  expect not json.encode(resumed.snapshot()).contains("spent")
}

test "a snapshot is refused if what has gone off isn't a reminder on that token's step" {
  bad = each(
    `"token":9,"step":11`,  // There's no such token.
    `"token":2,"step":11`,  // This token is at "pick".
    `"token":1,"step":10`,  // This is the deadline.
    `"token":1,"step":99`,
  )

  snapshot = json.decode<Snapshot>(saved_reminder.replace(`"token":1,"step":11`, bad))
  expect reminded_order().build().resume(snapshot) fails :damaged
}
