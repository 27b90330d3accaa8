# Notes

## Open questions about the spec
- **What does "could reach" mean?** We follow arrows, deadlines and interruptions, and ignore
  conditions, since the data may change before the token gets there. A route never passes through
  the merge that is being decided. If it could, a merge inside a loop would never wait.
- **What if a choice has no arrow to take?** We refuse the whole report, so that it can be made
  again with better data. Dropping the token would complete a process whose work wasn't done.
- **What if a loop has no task or timer to stop at?** The data can't change during a report, so it
  would never end. We refuse a report that passes one step more than `max_passes` times, which is
  1,000 unless the caller says otherwise, plus once for each other token that it moves or leaves
  waiting. The spec gives no such limit. Even with no loop, it refuses a report whose splits make
  `max_passes` more tokens and send them all through one step. Counting only the steps on loops
  would accept those, but 30 splits in a row could then fill the memory.
- **Is a process stuck if an interruption could still move it?** We say so whenever tokens remain
  and no task or timer does, since a subprocess whose merges can never proceed needs someone to look
  at it. Calling it `running` would stop a caller from giving up on a process that could be freed.

## Rules that must always hold
1. An inclusive merge waits while any token could reach one of its empty inputs and none of its
   filled ones, and it waits no longer than that.
2. Interrupting a subprocess cancels every task inside it exactly once, and no task outside it.
3. A process is complete only when no tokens remain, and the same goes for a subprocess. No token is
   lost on the way.
4. I'm told to begin each task once. After that, either I complete it or I'm told once to cancel it.
   The same goes for setting a timer, and then firing or clearing it.
5. A report that is refused, such as a late or repeated one, changes nothing. A report about
   open work is only refused for a choice with no arrow to take, or for too many passes.
6. A process that I save and resume carries on as if it had never stopped.

## Other rules that a user would notice
- A merge joins the oldest token on each filled input. Any others wait for its next turn.
- Merges are decided only when no token is moving, and one at a time. Parallel ones go before
  inclusive ones. Within each kind, those in the newest run of a subprocess go first, so inner ones
  go before those around them. Within one run, they go in the order that they were added.
- A merge only sees tokens in its own run of a subprocess. A subprocess counts as one token to the
  merges around it.
- Every token that reaches a task or a subprocess starts it again, even if it's already running.
- Only a gateway may have several arrows out, and no arrow crosses a subprocess's edge.
- An interruption or a deadline always stops the work that it's on. There are no reminders that
  leave it running.
- A report's actions stop old work before they start new work, oldest first. They leave out the
  task or timer that was reported, and the deadline of a subprocess that ends as soon as it starts.
- Timers fire in the order that they're reported, whatever their durations.
- An interruption is refused if nothing that it's on is running. It isn't kept for later.
- Ids are unique within one process, and not across processes.
