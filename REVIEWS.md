# Reviews

## 2027-01-07, at a6fbb50
I found no wrong answer, lost data or panic. Two kinds of report are far slower than README.md says.

### What I tried
- Reminders that meet merges, rework loops, deadlines, limits and `enough`, and each mistake in a
  reminder beside the same one in a deadline.
- 20,000 random charts with no reminder, run by the version before reminders (ed1f24e) and by this
  one, which resumed the old one's bytes before each report. All 195,448 snapshots resumed, and the
  actions, refusals, explanations and JSON were the same.
- Snapshots cut short at every byte, or with a token taken out. Empty and odd names and items, a
  3 MB item, a million items, and extreme durations and limits.
- Repeated reports, two copies of one process, and a new program that imports the package and is
  proved and released.
- Long lists in a built program, changing the size or the limit. The times below are from that.

### Bugs
**1. A list with a limit takes quadratic time when its items need no work and other work is open.**
- Input: a parallel split leads to two for-each steps, each with n items and an arrow to the end.
  In "lines", each item is a task "pick". "checks" has a limit of 1, and in each item an exclusive
  choice skips its task and goes to the inner end. Call `start`.
- Right: it begins n "pick" tasks in well under a second. README.md says that a report takes time in
  proportion to the live tokens, and only pays that again for each merge and each subprocess. This
  chart has neither. With n = 50,000, it takes 34 ms with no limit on "checks", and 21 ms with the
  limit but only one "pick".
- Seen: the right actions, after 2.6 s for n = 10,000, 11 s for 20,000 and 84 s for 50,000.

**2. An endless loop in or around a list with merges can take minutes to be refused.**
- Input A: a for-each step has 1,000 items, and a choice after it that the data always sends back to
  it. Each item is one subprocess, where an inclusive split skips its task and goes by `otherwise`
  to an inclusive merge. Call `start`.
- Input B: each of 10,000 items waits at a task. An interruption on that task leads to an inclusive
  merge, and then to a choice that the data always sends back to the merge. Call `interrupt`.
- Right: `too_many_passes` within seconds. The limit on passes is there so that a mistake in a chart
  doesn't hang its caller. For 10,000 items, README.md gives a second or two, or 9 s after an
  interruption.
- Seen: that refusal, after 189 s for A (8 s with 200 items) and 49 s for B. A takes 0.7 s without
  the subprocess around the merge, and B takes 14 s with an exclusive step in place of the merge.

### For the owner to decide
Each of these follows SPEC.md, README.md or NOTES.md, and could still hurt a user.
1. **A reminder that rejoins its work can start the next step early, and twice.** "review" and a
   reminder's "chase" lead to an inclusive merge before "pay". With one reminder, the merge waits
   for the review. Now give "review" a second reminder that also leads to "chase", or a rework loop
   as in the ticket's case 5. Fire the first reminder and complete "chase". That begins "pay" while
   the review is still open, and completing the review begins "pay" again. It's the merge rule at
   work, since the review's token could reach the filled input, but nothing warns of it.
2. **`enough` can't tell an item that was done from one that was cut short.** I gave README.md's
   two-approvals chart a deadline on "approve" that leads to the inner end. Firing two deadlines
   begins "sign" with no approval. So does one interruption on "approve", and so does an empty list
   of approvers. People will copy that example's `is_approved`.
3. **A merge in a subprocess in each item is quadratic,** as README.md says. Starting A's list once,
   with no loop, takes 20 s for 10,000 items and 218 s for 30,000. With a limit of 100, it takes 1 s
   for 30,000.
4. **Work that's under way can't be given a reminder.** Adding one to a chart makes `resume` refuse
   that chart's snapshots with `different_chart`.
5. **A report that reaches the wrong process, or a stale copy, is accepted.** One process's task id
   completes another's task. Of two copies resumed from one snapshot, one can fire a reminder while
   the other clears it, and they then give "chase" and "pay" the same id. A caller needs a lock or a
   version check, which README.md's advice on saving doesn't mention.
6. **Some damage to a snapshot isn't noticed.** With "review" and "chase" open, I took the review's
   token and its fired reminder out of the JSON. It resumed, and completed with no review or pay.
7. **Two refusals come from charts with no loop.** A split that sends 1,001 tokens through one
   gateway is refused, unless `max_passes` is raised. So is a list whose second item meets a choice
   with no arrow, though its first item would have been enough.
