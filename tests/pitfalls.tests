// Charts that follow every rule and still surprise their authors, each beside one that doesn't.

import flows { Chart, Item, Tally }
import ./helpers {
  describe, finish, fire, just, listed, says, shipping, started, task_id, with_tasks,
}

// README.md's first chart, with an interruption on "insure" that leads to `back`.
fn changeable_order(back: Str) -> Chart<Text> {
  var chart = with_tasks("pack insure ship")
  chart.inclusive("extras")
  chart.inclusive("ready")
  chart.path(["in", "extras", "pack", "ready", "ship", "out"])
  chart.arrow_if("extras", "insure", costs_over(_, 500))
  chart.arrow("insure", "ready")
  chart.interruption("changed", "insure")
  chart.arrow("changed", back)
  chart
}

fn costs_over(order: Text, dollars: Int) -> Bool { order.to_int() is some(cost) and cost > dollars }

test "a way back to an inclusive split begins the next step twice, though it's never taken" {
  var process = started(changeable_order("extras").build(), "begin pack, begin insure", "900")
  expect finish(edit process, "pack", "900") == "begin ship"
  expect finish(edit process, "insure", "900") == "begin ship"
}

test "a way back that stays in its branch doesn't" {
  var process = started(changeable_order("insure").build(), "begin pack, begin insure", "900")
  expect finish(edit process, "pack", "900") == ""
  expect finish(edit process, "insure", "900") == "begin ship"
}

// How a review could lead to another "chase" once its first reminder has gone off.
type Repeat = rework_loop | second_reminder

// A review's reminder leads to "chase". It's up to the test to add the arrow out of that.
fn chased_review(repeat: Repeat) -> Chart<Text> {
  var chart = with_tasks("review chase pay")
  chart.exclusive("ok?")
  chart.inclusive("join")
  chart.reminder("nudge", "review", 5s)
  chart.path(["in", "review", "ok?"])
  chart.otherwise("ok?", "join")
  chart.path(["join", "pay", "out"])
  chart.arrow("nudge", "chase")
  match repeat {
    :rework_loop => chart.arrow_if("ok?", "review", says(_, "rework"))
    :second_reminder => {
      chart.reminder("nudge again", "review", 9s)
      chart.arrow("nudge again", "chase")
    }
  }

  chart
}

test "a chase that rejoins its review begins the next step twice, if there could be another" {
  var chart = chased_review(each(Repeat.all))
  chart.arrow("chase", "join")
  var (process, _) = chart.build().start("")
  expect fire(edit process, "nudge") == "begin chase"
  expect finish(edit process, "chase") == "begin pay"
  expect finish(edit process, "review").ends_with("begin pay")
}

test "a chase with its own end doesn't" {
  var chart = chased_review(each(Repeat.all))
  chart.end("chased")
  chart.arrow("chase", "chased")
  var (process, _) = chart.build().start("")
  expect fire(edit process, "nudge") == "begin chase"
  expect finish(edit process, "chase") == ""
  expect finish(edit process, "review").ends_with("begin pay")
  expect process.tasks().map(task => task.name) == ["pay"]
}

// The start, and the choice that asks for rework, both lead to `entrance`.
fn reworked_order(entrance: Str) -> Chart<Text> {
  var chart = with_tasks("pack insure inspect")
  chart.parallel("split")
  chart.parallel("ready")
  chart.exclusive("ok?")
  chart.arrow("in", entrance)
  chart.path(["split", "pack", "ready", "inspect", "ok?"])
  chart.path(["split", "insure", "ready"])
  chart.arrow_if("ok?", entrance, says(_, "rework"))
  chart.otherwise("ok?", "out")
  chart
}

test "a rework arrow into a parallel split makes it a merge that never proceeds" {
  process = started(reworked_order("split").build(), "")
  expect process.status() == :stuck
  expect process.waiting().map(merge => "{merge}")
    == [`"split" has "in" and waits for "ok?" (which no token can reach)`]
}

test "an exclusive step before the split lets the work begin, and begin again" {
  var chart = reworked_order("again")
  chart.exclusive("again")
  chart.arrow("again", "split")
  var process = started(chart.build(), "begin pack, begin insure")
  expect finish(edit process, "pack") == "" and finish(edit process, "insure") == "begin inspect"
  expect finish(edit process, "inspect", "rework") == "begin pack, begin insure"
}

fn have_two_ended(_data: Text, tally: Tally, _around: [Item]) -> Bool { tally.ended >= 2 }

// An approver who misses the deadline is passed over.
fn timed_approval() -> Chart<Text> {
  var chart = just("approve")
  chart.deadline("late", "approve", 5s)
  chart.arrow("late", "approve out")
  chart
}

// Asks two approvers at a time, and signs once two of their items have ended.
fn signing(approval: Chart<Text>) -> Chart<Text> {
  var chart = with_tasks("sign")
  chart.for_each("approvals", approval, listed, 2, have_two_ended)
  chart.path(["in", "approvals", "sign", "out"])
  chart
}

const approvers = "legal finance sales audit"

test "a tally counts items that ended, so two deadlines or no approvers lead on with no approval" {
  flow = signing(timed_approval()).build()
  var (process, _) = flow.start(approvers)
  expect fire(edit process, "late legal#0")
    == "cancel approve legal#0, begin approve sales#2, set late sales#2 5s"
  expect fire(edit process, "late finance#1")
    == "cancel approve finance#1, cancel approve sales#2, clear late sales#2, begin sign"
  _ = started(flow, "begin sign", "")
}

fn has_two_approvals(data: Text) -> Bool { data.count("yes") >= 2 }
fn is_approved(data: Text, _tally: Tally, _around: [Item]) -> Bool { has_two_approvals(data) }

test "approvals that are counted in the data, and checked after the step, have to be given" {
  var chart = with_tasks("sign")
  chart.for_each("approvals", timed_approval(), listed, 2, is_approved)
  chart.exclusive("approved?")
  chart.path(["in", "approvals", "approved?"])
  chart.arrow_if("approved?", "sign", has_two_approvals)
  chart.otherwise("approved?", "out")
  chart.arrow("sign", "out")
  flow = chart.build()
  expect started(flow, "", "").status() == :complete

  var (process, _) = flow.start(approvers)
  for name in ["late legal#0", "late finance#1"] { _ = fire(edit process, name) }
  expect finish(edit process, "approve sales#2", "yes") == "clear late sales#2"
  var too_late = copy process
  expect fire(edit too_late, "late audit#3", "yes") == "cancel approve audit#3"
  expect too_late.status() == :complete
  expect finish(edit process, "approve audit#3", "yes yes") == "clear late audit#3, begin sign"
}

test "an approval isn't in the tally while its chase is open" {
  var approval = just("approve")
  approval.reminder("nudge", "approve", 5s)
  approval.task("chase")
  approval.path(["nudge", "chase", "approve out"])
  var (process, _) = signing(approval).build().start(approvers)
  expect fire(edit process, "nudge legal#0") == "begin chase legal#0"
  expect finish(edit process, "approve legal#0") == ""
  expect finish(edit process, "approve finance#1")
    == "clear nudge finance#1, begin approve sales#2, set nudge sales#2 5s"
  expect finish(edit process, "chase legal#0")
    == "cancel approve sales#2, clear nudge sales#2, begin sign"
}

test "an interruption on a for-each step stops every item, even when it's aimed at one's task" {
  var chart = shipping()
  chart.interruption("drop", "lines")
  chart.task("refund")
  chart.path(["drop", "refund", "out"])
  var process = started(chart.build(), "begin pick a#0, begin pick b#1, begin pick c#2", "a b c")
  expect describe(process.interrupt_at(task_id(process, "pick b#1"), "drop", ""))
    == "cancel pick a#0, cancel pick b#1, cancel pick c#2, begin refund"
}
