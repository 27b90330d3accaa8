# flows

This Stet package keeps track of business processes, such as orders and approvals, that take some
of several branches and then need to meet up again. You describe the process as a flowchart, with
conditions over your own data. The package moves *tokens*, which mark where the work stands, along
its arrows, and a merge can wait for just the branches that could still arrive.

It does none of the work itself, and uses no clock, files or network. You *report* each completed
task, timer and interruption, and it returns *actions*, which are the tasks to begin or cancel and
the timers to set or clear.

Some natural charts don't do what their authors expect, so read
[Mistakes that are easy to make](#mistakes-that-are-easy-to-make) before you rely on one.

## A first process
This program packs an order, and insures it too if it costs over 500 dollars. It ships the order
once the work that it needed is done. To run it, make a project that has the package:

```sh
stet new shop tool empty
cd shop
stet add PATH/TO/flows local/flows
```

Then put this in src/main.stet, and run `stet run src/main.stet`:

```stet
import local/flows { Chart }

data Order { dollars: Int }

fn costs_over(order: Order, dollars: Int) -> Bool { order.dollars > dollars }

fn main() {
  var chart = Chart<Order>.new()
  chart.start("ordered")
  chart.inclusive("extras")
  for name in ["pack", "insure", "ship"] { chart.task(name) }
  chart.inclusive("ready")
  chart.end("closed")
  chart.path(["ordered", "extras", "pack", "ready", "ship", "closed"])
  chart.arrow_if("extras", "insure", costs_over(_, 500))
  chart.arrow("insure", "ready")

  order = Order { dollars: 900 }
  (started, first_actions) = chart.build().start(order)
  var process = started, to_do = first_actions
  while not to_do.is_empty() {
    match to_do.remove(0) {
      :begin(task) => {
        Console.print("doing {task.name}")
        to_do.append(process.complete(task.id, order))
        for merge in process.waiting() { Console.print("  {merge}") }
      }
      :cancel(_) | :set_timer(_) | :clear_timer(_) => panic("this chart only has tasks")
    }
  }

  Console.print("{process.status()}")
}
```

It prints:

```
doing pack
  "ready" has "pack" and waits for "insure" (token at "insure")
doing insure
doing ship
complete
```

A cheaper order would go straight from "pack" to "ship". [demo/main.stet](demo/main.stet) adds a
subprocess, a deadline and an interruption.

## Describing a chart
A chart is made of steps and arrows, and each step has a name that's unique in the whole chart.
`build()` returns a `Flow`, or fails with the first mistake, such as a misspelled name, a dead end
or an arrow that could never be taken.

| Step | What a token does there |
|-|-|
| `start(name)`, `end(name)` | It appears, or is removed. Other tokens carry on past an end. |
| `task(name)` | It waits until you complete the task. |
| `timer(name, after)` | It waits until you fire the timer. |
| `exclusive(name)` | It takes the first arrow that applies. |
| `parallel(name)` | It waits for a token on every input, and then takes every arrow. |
| `inclusive(name)` | It waits while any token could reach an empty input and no filled one, and then takes every arrow that applies. |
| `subprocess(name, chart)` | It starts a run of the inner chart, and waits until no tokens remain in that run. |
| `for_each(name, chart, items)` | It starts a run of the inner chart for each item of a list, and waits until they have all ended. |
| `interruption(name, on)` | When you report it, the work at `on` is canceled, and its token leaves from here. |
| `deadline(name, on, after)` | The same happens when a timer fires that was set as the token reached `on`. |
| `reminder(name, on, after)` | When such a timer fires, the work at `on` carries on, and one new token leaves from here. |

A parallel or inclusive step is a *merge* if several arrows lead to it, and those are its *inputs*.
With one input, it only splits, and never waits.

Join steps with `arrow(from, to)` or `path([a, b, c])`. An exclusive or inclusive step can also have
`arrow_if(from, to, condition)` and `otherwise(from, to)`. A condition is a named function of your
data, and sees the data that came with the latest report.

Paths may meet, but `build` refuses a chart in which they give the same arrow more than once, with
`:repeated_arrow(from, to)`. Each copy would carry a token, and the next step would be done twice.
If you want that, add the repeat with `arrow`. Doing so in the same order also rebuilds such a chart
for the processes that were saved from it.

## Running a process
`flow.start(data)` returns a `Process` and its first actions. Each report returns more, which tell
you to `:begin` or `:cancel` a task, or to `:set_timer` or `:clear_timer`.

| Call | What it does |
|-|-|
| `complete(task.id, data)` | It reports that a task is done. |
| `fire(timer.id, data)` | It reports that a timer has run out. |
| `interrupt(name, data)` | It reports an interruption, for every token at the step that it's on. If there's none, it's refused, and isn't kept for later. |
| `interrupt_at(task.id, name, data)` | It does the same for just one of those tokens: the task's own, or the one around it. A repeat can't hit a later run. |
| `cancel()` | It gives up on the whole process. |
| `status()` | It returns `running`, `complete` or `canceled`, or `stuck` if tokens remain but no task or timer does. Only interrupting a subprocess or a for-each step can free a stuck process. |
| `waiting()` | It explains each waiting merge, with the inputs that it needs and the tokens that could fill them. |
| `tasks()`, `timers()`, `positions()` | They list what's open, and where every token is. |
| `progress()` | For each token at a for-each step, it lists the items that have ended, are running and are still to start. |

A report that can't be applied fails with a `Refusal`, and changes nothing. There are three causes:

- **Its work isn't open.** Expect this, since a task can finish just as it's being canceled.
- **A choice has no arrow to take.** `:no_arrow_applies(step, items)` gives the choice and the items
  that the blocked token is inside, outermost first, and so do its words. That may not be the item
  that you reported on, since the next one starts in the same report.
- **It passes one step over 1,000 times,** as a loop with nothing to wait for would. A long list
  doesn't cause this. [The limit on passes](#the-limit-on-passes) has the exact rule.

## Deadlines and reminders
Each goes on a task, a timer, a subprocess or a for-each step, and has one arrow out. Its timer is
set when a token arrives at that step, and is cleared if the work ends or is stopped first. A step
can have several of each, and one on a for-each step is set once for the whole list. A deadline
stops the work, and a reminder leaves it running:

```stet
chart.reminder("nudge", on: "review", after: 48h)
chart.path(["nudge", "chase", "chased"])
chart.deadline("late", on: "review", after: 120h)
chart.arrow("late", "reassign")
```

- **Firing a reminder** cancels no task and clears no timer. The work keeps its ids, and its other
  timers stay set.
- **The new token** is in the same run and the same items as the one at the step. It carries on even
  if that work ends, so its subprocess, item or process isn't over until it has ended too.
- **It goes off once at most** for each arrival. After that it isn't in `timers()`, and firing it is
  refused. A token that comes back to the step gets a new one.
- **An inclusive merge** counts a reminder that's set as a route for the token at its step. Once it
  has gone off, it only counts if that token could come back and get a new one. So firing a reminder
  can let a merge proceed.

## Running a chart for each item
A for-each step is for work whose amount is only known when a token gets there, such as an order's
lines. This one, from [demo/approvals.stet](demo/approvals.stet), asks a contract's approvers two at
a time, and signs it once two have agreed:

```stet
import local/flows { Chart, Item, Tally }

data Contract { approvers: List<Text>, needed: Int, approvals: Int = 0 }

fn approvers(contract: Contract, _around: [Item]) -> List<Text> { contract.approvers }

fn is_approved(contract: Contract) -> Bool { contract.approvals >= contract.needed }

// The tally counts every item that has ended, approved or not, so this goes by the contract.
fn is_enough(contract: Contract, _tally: Tally, _around: [Item]) -> Bool { is_approved(contract) }

fn main() {
  var approval = Chart<Contract>.new()
  approval.start("asked")
  approval.task("approve")
  approval.end("answered")
  approval.path(["asked", "approve", "answered"])

  var chart = Chart<Contract>.new()
  chart.start("drafted")
  chart.for_each("approvals", approval, approvers, limit: 2, enough: is_enough)
  chart.exclusive("approved?")
  chart.task("sign")
  chart.end("closed")
  chart.path(["drafted", "approvals", "approved?"])
  chart.arrow_if("approved?", "sign", is_approved)
  chart.otherwise("approved?", "closed")  // The list ran out first.
  chart.arrow("sign", "closed")

  var contract = Contract { approvers: ["legal", "finance", "sales", "audit"], needed: 2 }
  var (process, actions) = chart.build().start(contract)
  loop {
    for action in actions {
      match action {
        :begin(task) => Console.print("  begin {task.name} {task.items.map(item => item.text)}")
        :cancel(task) => Console.print("  cancel {task.name} {task.items.map(item => item.text)}")
        :set_timer(_) | :clear_timer(_) => panic("this chart only has tasks")
      }
    }

    oldest = process.tasks().first() else break
    Console.print("done: {oldest.name} {oldest.items.map(item => item.text)}")
    if oldest.name == "approve" { contract.approvals += 1 }
    actions = process.complete(oldest.id, contract)
  }

  Console.print("{process.status()}")
}
```

It prints:

```
  begin approve ["legal"]
  begin approve ["finance"]
done: approve ["legal"]
  begin approve ["sales"]
done: approve ["finance"]
  cancel approve ["sales"]
  begin sign []
done: sign []
complete
```

- **Items.** Each token that arrives reads its own list of texts, once, from that report's data. The
  items start in order, and equal texts are separate items. With an empty list, it leaves at once,
  and `enough` isn't asked.
- **`limit`** is how many of one token's items may run at once. When one ends, the next starts in
  the same report. By default there's no limit, and `build` refuses a limit of 0.
- **`enough`** is asked each time that an item ends, before another starts. It's passed a `Tally` of
  how many have `ended`, out of the `total`. If it holds, the running items are stopped, the others
  never start, and the token leaves by its arrow. So any report that ends an item can cancel the
  work of others.
- **Which item.** Each task, timer, position and waiting merge has `items`, the ones that it's
  inside, outermost first. An `Item` has its `text`, and its `index` in the list, counting from 0.
- **Inside,** these steps nest with each other and with subprocesses. A nested list and a nested
  `enough` are passed the items around them. So is the condition of an arrow that you add with
  `arrow_if_items(from, to, condition)`. A merge sees only its own item's tokens.
- **From outside,** it's one piece of work. Merges see one token, and an interruption or a deadline
  on the step covers all its items.

## Saving a process
`process.snapshot()` returns its whole state, which you can write as JSON or bytes, and
`flow.resume(snapshot)` carries on from there.

Save the snapshot and its actions in one transaction, so that a crash can't lose either. Actions can
be written as bytes, but JSON has no form for a timer's `Duration`, so there use your own record.
A snapshot doesn't say when a timer was set, so store its due time yourself. It only resumes with a
chart that has the same steps and arrows in the same order, so keep an old chart until its processes
have ended. A token at a for-each step keeps the list and the limit that it arrived with, even if
the chart's have changed. Ids are unique within one process, and not across processes.

## Mistakes that are easy to make
Each of these follows the rules above, so neither `build` nor a report refuses it.

**A way back to before an inclusive split lets the step after the merge begin early, and twice.**
Say that the first chart has an interruption on "insure", with an arrow back to "extras". Completing
"pack" then begins "ship", and completing "insure" begins it again, even if the interruption is
never reported. The token at "insure" could now reach the input that "pack" has filled, so the merge
doesn't wait for it. Keep a way back in its own branch, as an arrow to "insure" is, or start it
after the merge.

**So does a reminder's "chase" that rejoins its review,** if the review has a rework loop or a
second reminder that leads to "chase". Completing "chase" then lets the inclusive merge proceed
while the review is still open. Give a reminder's path its own end, which is safe.

**A rework arrow into a parallel split makes it a merge that never proceeds.** It now waits for the
rework before any work has begun, so the process is `stuck` there. Put an exclusive step before the
split, and lead both the first arrow and the rework arrow to that.

**`enough` counts items that ended, and not approvals.** An item that a deadline or an interruption
cut short is in `tally.ended` like any other, and the token also leaves when its list is empty or
runs out. So if `enough` is `tally.ended >= 2` and the step leads straight to "sign", two deadlines
or an empty list begin "sign" with no approval. Count approvals in your own data, and check them in
a choice after the step, as the example does.

An item hasn't ended while any token remains in it, such as that of a reminder's open "chase". Until
then it isn't in the tally, and `enough` isn't asked about it. So complete the "chase" when its
approval comes in.

**`interrupt_at`, with an interruption on a for-each step, stops all that token's items,** whichever
one's task you give it. To stop just one item, put the interruption on a step in the inner chart.

**A saved process needs a lock or a version check.** Two copies that were resumed from one snapshot
know nothing of each other. Both can accept the same report, and they can give one id to different
work. Hold a lock from loading a process until you have saved it, or save it only if the stored
version is still the one that you loaded.

**Saving after every report is costly for a long list.** Each snapshot has the whole list, even with
a limit. Completing 50,000 items one at a time takes 0.06 s, but a snapshot after each makes that
41 s, and 14 GB in all. Make several reports and save once, with all their actions, or share the
list among several processes.

## What's proved
The compiler proves these for every chart and every report, within the bounds that are listed at the
end of this section.

**Charts**
- A built flow has exactly the steps and arrows that the chart recorded, in order. Everything below
  is stated over those arrows, deadlines, reminders and interruptions. Adding a subprocess or a
  for-each step keeps all its steps, arrows and conditions.
- In a built flow, names are unique, the chart and each inner one have one start, only an end has
  no way out, nothing crosses the edge of an inner chart, and no limit is 0. Only an exclusive or
  inclusive step has an arrow with a condition, or an `otherwise`.
- A chart is never built if it recorded the same arrow twice as part of a path.

**Tokens**
- Starting, and each accepted report, move tokens only as [engine/legal.stet](engine/legal.stet)
  allows, until all of them have to wait. A token takes exactly the arrows that the table of steps
  gives, and one token arrives by each.
- No token is lost on the way. Apart from the work that you report or interrupt, a token only goes
  by reaching an end, by being joined at a merge, when nothing is left inside it, or when a list
  that it's inside has had enough.
- A merge proceeds only when no token is moving, and its rule allows it. After each report, every
  merge that still holds a token has to wait by that rule.
- An inclusive merge waits for exactly the tokens that could reach an empty input and no filled one,
  whatever the conditions on the way. So it doesn't wait for work whose reminder could still reach a
  filled input, and it can proceed again when that work ends.
- Merges take their turns in the order that [NOTES.md](NOTES.md) gives, and each joins the oldest
  token on each filled input. Any others wait for its next turn. Which merges in different items go
  first is only tested.
- A process is complete exactly when no tokens remain and you didn't cancel it. No token outlives
  the run of an inner chart that it's in, and no run is left waiting once it's empty.
- A process is `running` exactly when a task is open or a timer is set.

**Items**
- A token gets its list as it arrives, with the step's limit, and neither changes after that. No
  more than the limit are ever running, and after each report, no item waits while there's room.
- Items start in order, each with one token at the inner start, and none starts twice. An item ends
  when its run is empty.
- A list has had enough exactly when `enough` holds as an item ends, and that's decided before
  another starts. Items that end together are counted one at a time. An item that a deadline or an
  interruption cut short counts like any other once its run is empty.
- Unless it has had enough, or the step or one around it is stopped, a token only leaves a for-each
  step when every item has ended. It leaves once, with nothing inside.

**Reminders**
- Firing a reminder sends one new token from it, in the run of the token that it was set for.
  Whatever that token goes on to do, the report cancels no task and clears no timer. Each task that
  was open still is, and each other timer is still set, with the same id.
- Each timer that's set, a reminder included, stays set until it either goes off or is cleared. Just
  one of those happens, once, and it's never set again. A token that arrives has all its step's
  timers set.

**Actions**
- The actions begin each new task once and set each new timer once. They cancel or clear, once,
  each one that goes without being reported. There are no others, and all the stops come first.
  Each has the right id and name, a task has its run, and a timer has its duration. Each has the
  items that it's inside.
- An accepted interruption cancels each open task inside the interrupted runs exactly once, at any
  depth. So does a deadline that fires. Any other task that a report cancels is inside a for-each
  step that has an `enough`.
- `tasks()` and `timers()` list exactly what's open, and a process never uses an id twice.

**Refusals**
- A report is accepted only if it's about an open task, a timer that's set, or an interruption on
  work that's running. Such a report is refused only if its moves bring a token to a choice with no
  arrow to take, or past the limit on passes, and the refusal names that step. The passes of a
  list's other items don't count toward that limit, and their tokens don't add to it.
- A refusal for a choice with no arrow gives exactly the items around a token that's blocked there.
  Its words are only tested.
- A refused report changes nothing, and no report runs forever unless one of your functions does.

**Saving**
- A process's own flow accepts its snapshot, and gives back the same tokens in the same order, with
  the same lists and progress, the same reminders gone off, the same next id and the same canceled
  state. That's for a process with fewer than 2^56 ids used.
- Whatever a snapshot holds, `resume` doesn't panic or hang, and refuses one with another chart's
  fingerprint, which is a hash of its steps and arrows.
- A resumed process has just the snapshot's tokens, lists and fired reminders, and each token is at
  a step where it has to wait. That doesn't catch all damage, such as a missing token. The process
  runs by the conditions, durations and `max_passes` of the flow that resumed it.

**Where the proofs stop**
- Each "once" is about one `Process` value. A copy, or an older snapshot that you resume, knows
  nothing of later reports. It accepts them again, and can give the same ids to other work.
- They cover the calls that return or are refused. A report panics if one of your functions does.
  It isn't proved never to panic otherwise, since some of the package's own checks are made at run
  time.
- They're checked with sample data types and conditions. Your own `stet prove` or release proves
  some of them again for yours, which takes about a minute the first time.

## What's only tested
Tests check these, but no proof does:

- `path` and each of a chart's one-line calls record what you passed them. `build` accepts a good
  chart, reports the right mistake, and finds unreachable steps and arrows that are never taken.
- The condition, list or `enough` which is called is the one that you gave, and is passed the items
  around it.
- `waiting()`, `positions()` and `progress()` give the right answers. Actions, tasks and timers are
  listed oldest first, and `tasks()` has no task twice.
- Merges in different items share turns, and an item runs ahead, as [NOTES.md](NOTES.md) says.
- The limit on passes lets any number of tokens pass a step once each.
- A call's time grows as [What a report costs](#what-a-report-costs) says. Its memory is only
  measured by hand.
- A snapshot can be written as JSON or bytes and read back. It's still accepted if an earlier
  version saved it, or if the chart's conditions, durations or limits have changed.
- The fingerprint tells charts apart, and hasn't changed since snapshots were first saved. It has 64
  bits, so it isn't meant to stop a forger.

Besides examples, the tests run random charts with loops, reminders, nested subprocesses and
for-each steps against a plain model of the spec, save and resume them at each step, and run very
large charts through the built package. `slow/importer.sh` proves and runs a new program that
imports it. The gate leaves that out, so run it after you change a proof.

## The limit on passes
You can skip this section and the next, unless a report is refused for too many passes or is slow.

A report is refused with `:too_many_passes(step, max_passes)` if it passes one step more than
`max_passes` times, which is 1,000 by default. Inside a for-each step, passes are counted apart for
each place in the list, so a list can be of any length. The other tokens that the report begins with
add to the limit, so that any number of them can pass a step once each:

- **Outside any item,** each other token that's outside any item adds one.
- **In an item,** each other token that could get there adds one. That's one whose items have the
  same indexes in any list, or just the outermost of them, or that's in no item. One that stays at a
  task or a timer adds nothing, and nor does one in another item of the same list.

Tokens that a report makes by splitting don't add to it. So if one could make 1,000 more and send
them all straight through one gateway or subprocess, raise the limit with `build(max_passes: n)`.

## What a report costs
A report takes time in proportion to the live tokens. That's about a microsecond with one token, and
0.4 ms with 5,000 branches into one merge. It pays that again for each merge that it lets proceed
and each subprocess that it ends, so freeing a chain of 1,000 waiting merges takes 0.1 s. Each
waiting inclusive merge also adds one search of the chart, and two bytes for each step until the
report returns. `waiting()` searches once for each empty input, which is 14 ms for 5,000 of them.
[test/growth.stet](test/growth.stet) checks that no call's time grows faster than this.

A list's items end together, and merges in different items share a turn however deep they are. So
starting 10,000 items takes about 20 ms. With a limit, an item that goes straight to its end costs
nothing for the other tokens, so skipping 50,000 beside 50,000 open tasks takes 0.1 s.
[test/long_lists.stet](test/long_lists.stet) runs lists of those sizes, and
[test/list_growth.stet](test/list_growth.stet) checks that the time grows evenly with a list.

An endless loop goes round about `max_passes` times in every running item before it's refused. With
10,000 items, that takes half a second, or 3 s and 700 MB if it leaves a task behind each time. If
the loop has a merge, one item runs ahead while the others wait, but each of its turns looks at
every token. That's 3 to 7 s for 10,000 items, and 15 s if each has two more inside. A loop around
1,000 items with merges takes under a second. [test/endless_loops.stet](test/endless_loops.stet)
runs such loops. Their time and memory grow with the number of running items and with `max_passes`,
so a limit or a lower `max_passes` cuts both.

A report can still be slow where it looks at many tokens many times:

- **Skipped items that pass a merge, a subprocess or a list of their own,** under a small limit,
  while much other work is open. Each then pays for every live token. Skipping 10,000 one at a time
  beside 10,000 tasks takes 11 s. Skip them with an exclusive choice that leads to the inner end,
  leave them out of the list, or raise the limit.
- **An endless loop in each item that has an inner chart but no merge, and leaves work behind.** All
  the items go round, and each time pays for all that's been left. 1,000 items take 26 s.
- **An endless loop among thousands of tokens that add to its limit,** since it goes round once more
  for each, and in every item if they're outside its list.
- **Thousands of merges in one item, or outside any,** which go one at a time, as above.

## Finding your way in the code
[flows.stet](flows.stet) has a process's calls, and [chart.stet](chart.stet) has a chart's. In
engine/, read these first:

- [layout.stet](engine/layout.stet) checks a chart and links its steps.
- [tokens.stet](engine/tokens.stet) stores the tokens that are at rest.
- [moves.stet](engine/moves.stet) moves them during a report, and
  [release.stet](engine/release.stet) frees those that no longer have to wait.
- [merges.stet](engine/merges.stet) decides whether a merge may proceed, and
  [turns.stet](engine/turns.stet) decides which goes first.
- [actions.stet](engine/actions.stet) turns the change in the tokens into actions.

The tests are in tests/, and test/ has the scripts that time the built package.
