# Notes

## Open questions about the spec
None.

## Rules that must always hold
1. An inclusive merge waits while any token could reach one of its empty inputs and none of its
   filled ones, and it waits no longer than that.
2. Interrupting a subprocess or a for-each step cancels every task inside it exactly once. It
   cancels no task outside it, unless it ends an item and that's enough for a for-each step.
3. A process is complete only when no tokens remain, and the same goes for a subprocess and for an
   item's run. No token is lost on the way.
4. I'm told to begin each task once. After that, either I complete it once or I'm told once to
   cancel it, and never both. The same goes for setting any timer, a reminder included, and then
   firing or clearing it.
5. A report that is refused, such as a late or repeated one, changes nothing. A report about open
   work is only refused for too many passes, or for a choice with no arrow to take, and then the
   refusal gives exactly the items around a token that's blocked there. A report is never refused
   just because a list is long, and one that would loop forever is always refused.
6. A process that I save and resume carries on as if it had never stopped. A token keeps the list
   and the limit that it arrived with.
7. No item is run twice, none is skipped unless its step is stopped early, and no more than the
   limit run at once. The list's token leaves once at most, and by then no task or timer inside it
   is open.
8. Firing a reminder never cancels a task or clears a timer.
9. A chart in which paths repeat an arrow is never built.

## Other rules that a user would notice
**Charts**
- Only an exclusive, parallel or inclusive step may have several arrows out.
- One path that repeats its own arrow is refused like two that overlap. That's the last thing that
  `build` checks, so any other mistake is reported first.

**What a merge waits for**
- "Could reach" follows deadlines and interruptions as well as arrows and reminders. A route never
  passes through the merge that is being decided.
- A merge in a subprocess only sees the tokens of its own run, and the subprocess counts as one
  token to the merges around it.

**The order of merges**
- Merges are decided one at a time, and parallel ones go before inclusive ones. Within each kind,
  those in the newest run of a subprocess or a list go first, so inner ones go before those around
  them. Within one run, they go in the order that they were added.
- Merges of one kind that are in different items don't wait for each other, however deep they are.
  They share a turn, newest run first, and a list's items in order. Two merges are in different
  items if each is inside an item that the other is outside of.
- If the first merge of a shared turn has already gone twice at its place in this report, its item
  takes the lead and runs ahead. The others wait while it has a merge whose turn it is, and then
  while an item around it has. The lead can be taken again in the same way, by that item or another,
  after twice as many turns as it was last taken with.
- `waiting()` lists merges in the same order of runs, whatever their kinds. It names each one's
  inputs in the order that their arrows were added.

**Items**
- Items end and start only when no token is moving, and before any merge is decided.
- All the items that there's room for start together, so a choice with no arrow in any of them
  refuses the report, even if an earlier one would have been enough. So does one after any of the
  merges that share a turn. An item in an endless loop refuses it too, unless another's turns come
  soon enough for "enough" to stop it.

**Reports**
- Every token that reaches a task or a subprocess starts it again, even if it's already running.
- A report's actions leave out any work that begins and stops within that report.
- Timers fire in the order that they're reported, whatever their durations.
