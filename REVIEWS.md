# Reviews

## 2027-01-07, at a6fbb50
I found no wrong answer, lost data or panic. Two kinds of report are far slower than README.md says.

### What I tried
- Reminders that meet merges, rework loops, deadlines, limits and `enough`, and each mistake in a
  reminder beside the same one in a deadline.
- 20,000 random charts with no reminder, run by the version before reminders (ed1f24e) and by this
  one, which resumed the old one's bytes before each report. All 195,448 snapshots resumed, and the
  actions, refusals, explanations and JSON were the same.
- Snapshots cut short at every byte, or with a token taken out. Empty and odd names and items, a
  3 MB item, a million items, and extreme durations and limits.
- Repeated reports, two copies of one process, and a new program that imports the package and is
  proved and released.
- Long lists in a built program, changing the size or the limit. The times below are from that.

### Bugs
**1. A list with a limit takes quadratic time when its items need no work and other work is open.**
- Input: a parallel split leads to two for-each steps, each with n items and an arrow to the end.
  In "lines", each item is a task "pick". "checks" has a limit of 1, and in each item an exclusive
  choice skips its task and goes to the inner end. Call `start`.
- Right: it begins n "pick" tasks in well under a second. README.md says that a report takes time in
  proportion to the live tokens, and only pays that again for each merge and each subprocess. This
  chart has neither. With n = 50,000, it takes 34 ms with no limit on "checks", and 21 ms with the
  limit but only one "pick".
- Seen: the right actions, after 2.6 s for n = 10,000, 11 s for 20,000 and 84 s for 50,000.

**2. An endless loop in or around a list with merges can take minutes to be refused.**
- Input A: a for-each step has 1,000 items, and a choice after it that the data always sends back to
  it. Each item is one subprocess, where an inclusive split skips its task and goes by `otherwise`
  to an inclusive merge. Call `start`.
- Input B: each of 10,000 items waits at a task. An interruption on that task leads to an inclusive
  merge, and then to a choice that the data always sends back to the merge. Call `interrupt`.
- Right: `too_many_passes` within seconds. The limit on passes is there so that a mistake in a chart
  doesn't hang its caller. For 10,000 items, README.md gives a second or two, or 9 s after an
  interruption.
- Seen: that refusal, after 189 s for A (8 s with 200 items) and 49 s for B. A takes 0.7 s without
  the subprocess around the merge, and B takes 14 s with an exclusive step in place of the merge.

### For the owner to decide
Each of these follows SPEC.md, README.md or NOTES.md, and could still hurt a user.
1. **A reminder that rejoins its work can start the next step early, and twice.** "review" and a
   reminder's "chase" lead to an inclusive merge before "pay". With one reminder, the merge waits
   for the review. Now give "review" a second reminder that also leads to "chase", or a rework loop
   as in the ticket's case 5. Fire the first reminder and complete "chase". That begins "pay" while
   the review is still open, and completing the review begins "pay" again. It's the merge rule at
   work, since the review's token could reach the filled input, but nothing warns of it.
2. **`enough` can't tell an item that was done from one that was cut short.** I gave README.md's
   two-approvals chart a deadline on "approve" that leads to the inner end. Firing two deadlines
   begins "sign" with no approval. So does one interruption on "approve", and so does an empty list
   of approvers. People will copy that example's `is_approved`.
3. **A merge in a subprocess in each item is quadratic,** as README.md says. Starting A's list once,
   with no loop, takes 20 s for 10,000 items and 218 s for 30,000. With a limit of 100, it takes 1 s
   for 30,000.
4. **Work that's under way can't be given a reminder.** Adding one to a chart makes `resume` refuse
   that chart's snapshots with `different_chart`.
5. **A report that reaches the wrong process, or a stale copy, is accepted.** One process's task id
   completes another's task. Of two copies resumed from one snapshot, one can fire a reminder while
   the other clears it, and they then give "chase" and "pay" the same id. A caller needs a lock or a
   version check, which README.md's advice on saving doesn't mention.
6. **Some damage to a snapshot isn't noticed.** With "review" and "chase" open, I took the review's
   token and its fired reminder out of the JSON. It resumed, and completed with no review or pay.
7. **Two refusals come from charts with no loop.** A split that sends 1,001 tokens through one
   gateway is refused, unless `max_passes` is raised. So is a list whose second item meets a choice
   with no arrow, though its first item would have been enough.

## 2027-01-07, at be59da1
This looked where the review above didn't. I found no wrong answer, lost data or panic. I found one
more way for an endless loop to be slow, and this one also takes gigabytes. The code hasn't changed
since that review, so its two bugs are still open.

### What I tried
- 10,000 random charts run by the first version (dccb6c9) and by this one, which read the old one's
  JSON, and its bytes inside a caller's record with the actions. All 52,171 snapshots resumed, and
  the actions, statuses and explanations were the same.
- 3.5 million real snapshots of charts with lists and reminders, with a few digits changed. The
  521,569 that resumed were then run, explained and saved again, with no panic.
- 300,000 charts with stray arrows and steps added, and a chart inside itself. The 10,604 that built
  ran with no panic.
- 60,000 random charts with the default `max_passes`, where the gate's random charts use 12. The
  slowest report took 3.4 s.
- An importer with floats, maps and a tree in its data, and with functions that recurse or loop. It
  ran, and `stet prove` passed. Ids sent as JSON and as plain numbers, and 200 tasks that share a
  flow.
- Completing every item of a long list, saving after each report, small reports after a million
  items have gone, and a large item around a long list.
- Ordinary slips in drawing a chart, and a bad item among good ones.

### Bugs
**1. An endless loop that leaves a task behind takes gigabytes before it's refused.**
- Input: each of n items waits at a task "pick". An interruption on it leads to an exclusive step
  "retry", and then to a parallel split. One branch is a task "notify", and the other is a choice
  that the data always sends back to "retry". There's no merge. Call `interrupt`.
- Right: `too_many_passes`, in about the 9 s that README.md gives for 10,000 items that one
  interruption sends into a loop, and without much memory. The limit on passes is there so that a
  mistake in one chart doesn't take its caller down.
- Seen: that refusal, after 45 s and 6.9 GB for n = 10,000. It's 773 MB for 3,000 and 125 MB for
  1,000. At that rate 20,000 would need over 25 GB, so I didn't run it. A caller with less memory
  than it needs would get no refusal. When `start` sends 10,000 items in, it's 5 s and 668 MB.

### For the owner to decide
Each of these follows SPEC.md, README.md or NOTES.md, and could still hurt a user.
1. **A way back that's never taken can start the next step early, and twice.** I added an
   interruption "changed" on "insure" to README.md's first chart, with an arrow back to "extras",
   and never reported it. Completing "pack" begins "ship" while "insure" is still open, and
   completing "insure" begins "ship" again. It's the merge rule, as in point 1 above, but it needs
   no reminder, and README.md only warns of it for reminders.
2. **Two paths that overlap do the work twice.** With `path(["split", "pack", "ready", "ship"])` and
   `path(["split", "insure", "ready", "ship"])`, the parallel merge "ready" has two arrows to
   "ship". `build` accepts that, and one report begins "ship" twice. The same slip after a task is
   refused.
3. **A rework arrow back to a parallel split stops every process at its start.** The split now has
   two inputs, so it's a merge that nothing can ever fill. `build` accepts it, and `start` succeeds
   with no actions. Only `status()` and `waiting()` show that it's stuck.
4. **One bad item can block the good one before it.** The list is "book", "bok", "book", the limit
   is 1, and a choice on the item's text has no arrow for "bok". Completing the first item's task is
   refused, and so is interrupting it. Corrected data doesn't help, since the token keeps its list.
   The refusal names the choice but not the item, so it seems to be about the first.
5. **An approval doesn't count until its "chase" is done.** I gave README.md's two-approvals chart a
   reminder on "approve" that leads to "chase", and a deadline on "approvals". Legal is chased, and
   then legal and finance both approve. That asks sales, and doesn't begin "sign". If the deadline
   then fires, the contract leaves as late, with two approvals. The ticket's case 6 asks for this.
6. **Saving after each report makes a long list quadratic, even with a limit.** Each snapshot has
   the whole list. With a limit of 1, completing 50,000 items takes 0.06 s. Encoding a snapshot as
   bytes after each report makes that 41 s, and 14 GB in all. README.md gives no cost for saving.
7. **`interrupt_at` can't stop just one item by an interruption on the for-each step.** Given b's
   task, it cancels a, b and c. README.md says that such an interruption covers all the items, but
   also that the call is "for just the run around that task", and that each item has a run.
