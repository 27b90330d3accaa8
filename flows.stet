// Advances tokens through a flowchart of tasks, choices and parallel branches.
//
// Describe a Chart, build it into a Flow, and start a Process. Then report what happens, and carry
// out the actions that each report returns. The package does no work itself, and reads no clock.

pub module

part chart, explain, saving

import bytes { Bytes }
import json { Json }
import ./engine/actions
import ./engine/fingerprint
import ./engine/layout { Layout }
import ./engine/merges
import ./engine/moves
import ./engine/refusal
import ./engine/tokens { Token, Tokens }

pub type Action = actions.Action
pub type ChartError = layout.ChartError
pub type Id = tokens.Id
pub type Refusal = refusal.Refusal
pub type Task = actions.Task
pub type Timer = actions.Timer
pub type TimerId = tokens.TimerId

// A chart that has been checked, and is ready to run. It never changes, and is cheap to copy.
pub type Flow<Data> {
  layout: Frozen<Layout>,
  conditions: Frozen<List<Condition<Data>?>>,
  max_passes: Size,
  fingerprint: Text,
}

// One run of a flow, such as the handling of one order.
pub type Process<Data> { flow: Flow<Data>, tokens: Tokens, is_canceled: Bool = false }
  claim moves.is_sound(@flow.layout, @tokens)
  claim moves.is_settled(@flow.layout, @tokens)
  claim not @is_canceled or @tokens.by_id.is_empty()

pub type Status =
  | running   // There's something for the caller to report.
  | stuck     // All the tokens are at merges that can never proceed.
  | complete  // No tokens remain.
  | canceled  // The caller gave up on it before it was complete.

// Starts a process, and returns it with the first things to do.
pub fn Flow.start(self, data: Data) -> (Process<Data>, List<Action>) fails Refusal {
  var process = Process { flow: self, tokens: Tokens.new() }
  first_actions =
    process.advance(Tokens.new(), [Token { step: @layout.start_of(none), within: none }], data)
  (process, first_actions)
}

// Reports that a task is done. A task that was already completed is refused.
pub fn Process.complete(edit self, id: Id, data: Data) -> List<Action> fails Refusal {
  token = @tokens.by_id.get(id) else fail :no_such_task(id)
  if @flow.layout.steps[token.step].kind is not :task { fail :no_such_task(id) }

  var remaining = copy @tokens
  remaining.remove(Set.of([id]))
  @advance(remaining, [token], data, :task(id))
}

// Reports that a timer has run out. One that was cleared, or has already fired, is refused.
pub fn Process.fire(edit self, id: TimerId, data: Data) -> List<Action> fails Refusal {
  token = @tokens.by_id.get(id.token) else fail :no_such_timer(id)
  step = @flow.layout.find_timer(token.step, id.name) else fail :no_such_timer(id)
  leaving = Token { step, within: token.within }
  @advance(@tokens.without_subtrees(Set.of([id.token])), [leaving], data, :timer(id))
}

// Reports an interruption, which stops every run of the step that it's on. It's refused if there
// are none.
pub fn Process.interrupt(edit self, name: Str, data: Data) -> List<Action> fails Refusal {
  @interrupt_runs(name, none, data)
}

// Like `interrupt`, for when a step may be running several times. It stops only the run that has
// this id, or that has this task somewhere inside it.
pub fn Process.interrupt_at(edit self, id: Id, name: Str, data: Data) -> List<Action>
    fails Refusal {
  @interrupt_runs(name, id, data)
}

// Gives up on the whole process, and cancels all its work. One that has ended is left as it is.
pub fn Process.cancel(edit self) -> List<Action> {
  if @tokens.by_id.is_empty() { return [] }

  before = copy @tokens
  @tokens.remove(Set.of(before.by_id.keys()))
  @is_canceled = true
  actions.between(@flow.layout, before, @tokens, :nothing)
}

pub fn Process.status(self) -> Status {
  if @is_canceled { return :canceled }
  if @tokens.by_id.is_empty() { return :complete }
  if @tasks().is_empty() and @timers().is_empty() { :stuck } else { :running }
}

// The tasks that have begun and not yet ended, oldest first.
pub fn Process.tasks(self) -> List<Task> {
  @tokens.by_id.filter_map((id, token) => actions.task_of(@flow.layout, id, token))
}

// The timers that are set and haven't yet fired or been cleared, oldest first.
pub fn Process.timers(self) -> List<Timer> {
  var timers = List<Timer>()
  for id, token in @tokens.by_id { timers.append(actions.timers_of(@flow.layout, id, token)) }
  timers
}

fn Process.interrupt_runs(edit self, name: Str, around: Id?, data: Data) -> List<Action>
    fails Refusal {
  (way_out, host) = @flow.layout.find_interruption(name) else fail :no_such_interruption(name)
  stopped = @tokens.by_id.filter((run, token) => {
    token.step == host and (around is not some(id) or @tokens.is_under(id, Set.of([run])))
  })

  if stopped.is_empty() { fail :nothing_to_interrupt(name) }

  leaving = stopped.map((_, token) => Token { step: way_out, within: token.within })
  @advance(@tokens.without_subtrees(Set.of(stopped.keys())), leaving, data)
}

// Finishes a report. `remaining` is the tokens that it left where they were, and `leaving` is those
// that it set moving. The process only changes once nothing more can fail.
fn Process.advance(
  edit self,
  take remaining: Tokens,
  leaving: [Token],
  data: Data,
  reported: actions.Reported = :nothing,
) -> List<Action> fails Refusal {
  proved require moves.is_sound(@flow.layout, remaining) and leaving.size > 0 and not @is_canceled

  var next = remaining
  moves.advance(
    @flow.layout,
    edit next,
    leaving,
    @flow.max_passes,
    arrow => @flow.holds(arrow, data),
  )
  changes = actions.between(@flow.layout, @tokens, next, reported)
  @tokens = next
  changes
}

fn Flow.holds(self, arrow: layout.ArrowIndex, data: Data) -> Bool {
  condition = @conditions[arrow] else panic("a conditional arrow has a condition")
  condition.holds(data)
}
