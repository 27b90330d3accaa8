# Notes

## Open questions about the spec
None.

## Rules that must always hold
1. An inclusive merge waits while any token could reach one of its empty inputs and none of its
   filled ones, and it waits no longer than that.
2. Interrupting a subprocess or a for-each step cancels every task inside it exactly once. It
   cancels no task outside it, unless it ends an item and that's enough for a for-each step.
3. A process is complete only when no tokens remain, and the same goes for a subprocess and for an
   item's run. No token is lost on the way.
4. I'm told to begin each task once. After that, either I complete it or I'm told once to cancel it.
   The same goes for setting a timer, and then firing or clearing it.
5. A report that is refused, such as a late or repeated one, changes nothing. A report about
   open work is only refused for a choice with no arrow to take, or for too many passes. It's never
   refused just because a list is long. One that would loop forever is refused.
6. A process that I save and resume carries on as if it had never stopped. A token keeps the list
   and the limit that it arrived with.
7. No item is run twice, none is skipped unless its step is stopped early, and no more than the
   limit run at once.
8. A token leaves a for-each step once at most, and by then each task and timer inside has been
   reported, or canceled or cleared exactly once.
9. Firing a reminder never cancels a task or clears a timer.
10. Each reminder that's set either goes off once or is cleared once, never both.
11. A chart in which paths repeat an arrow is never built.
12. A refusal for a choice with no arrow gives exactly the items around a token that's blocked
    there.

## Other rules that a user would notice
- "Could reach" follows arrows, deadlines, interruptions and reminders, and ignores conditions. A
  route never passes through the merge that is being decided.
- A reminder that has gone off is no longer a route for its token, unless the token could come back
  to that step and get a new one. So firing a reminder can let a merge proceed.
- A merge joins the oldest token on each filled input. Any others wait for its next turn.
- Merges are decided only when no token is moving, and one at a time. Parallel ones go before
  inclusive ones. Within each kind, those in the newest run of a subprocess or a list go first, so
  inner ones go before those around them. Within one run, they go in the order that they were added.
- Merges of one kind that are in different items don't wait for each other, however deep they are.
  They share a turn, newest run first, and a list's items in order. Two merges are in different
  items if each is inside an item that the other is outside of.
- If the first merge of a shared turn has already gone twice at its place in this report, its item
  runs ahead, and the others wait while it has a merge whose turn it is. Another can take the lead
  in the same way once it has gone twice as often as that one had.
- A merge only sees tokens in its own run of a subprocess or an item. A subprocess or a for-each
  step counts as one token to the merges around it.
- Every token that reaches a task or a subprocess starts it again, even if it's already running.
- Only a gateway may have several arrows out, and no arrow crosses the edge of an inner chart.
- Passes are counted for each step and place, where a place is the indexes of the items around a
  token. The limit is `max_passes`, plus one for each token but the first that shares it as the
  report begins. A token shares the limit of its own place and of those nested in it, in any list.
  One that stays at a task or a timer shares no limit inside an item.
- One path that repeats its own arrow is refused like two that overlap. That's the last thing that
  `build` checks, so any other mistake is reported first.
- Items end and start only when no token is moving, and before any merge is decided. If several end
  together, "enough" is asked for each of them before any other starts. It isn't asked of an empty
  list.
- An item has ended when no tokens remain in its run, even if a deadline or an interruption inside
  it cut its work short.
- All the items that there's room for start together, so a choice with no arrow in any of them
  refuses the report, even if an earlier one would have been enough. So does one after any of the
  merges that share a turn. An item in an endless loop refuses it too, unless another's turns come
  soon enough for "enough" to stop it.
- If firing a reminder is refused because its new token can't move on, the reminder is still set.
- A report's actions stop old work before they start new work, oldest first. They leave out the
  task or timer that was reported, and any work that begins and stops within the report.
- Timers fire in the order that they're reported, whatever their durations.
- An interruption is refused if nothing that it's on is running. It isn't kept for later.
- Ids are unique within one process, and not across processes.
