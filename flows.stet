// Advances tokens through a flowchart of tasks, choices and parallel branches.
//
// Describe a Chart, build it into a Flow, and start a Process. Then report what happens, and carry
// out the actions that each report returns. The package does no work itself, and reads no clock.

pub module

part chart, explain, rules, saving

import bytes { Bytes }
import json { Json }
import ./engine/actions
import ./engine/crowds { Crowd }
import ./engine/fingerprint
import ./engine/items { ItemList }
import ./engine/layout { Layout }
import ./engine/merges
import ./engine/moves
import ./engine/refusal
import ./engine/tokens { Reminder, Run, Token, Tokens }

pub type Action = actions.Action
pub type ChartError = layout.ChartError
pub type Id = tokens.Id
pub type Item = items.Item
pub type Refusal = refusal.Refusal
pub type Tally = items.Tally
pub type Task = actions.Task
pub type Timer = actions.Timer
pub type TimerId = tokens.TimerId

// A chart that has been checked, and is ready to run. It never changes, and is cheap to copy.
pub type Flow<Data> {
  layout: Frozen<Layout>,
  conditions: Frozen<List<Condition<Data>?>>,
  listings: Frozen<List<Listing<Data>?>>,
  max_passes: Size,
  fingerprint: Text,
}

// One run of a flow, such as the handling of one order.
pub type Process<Data> { flow: Flow<Data>, tokens: Tokens, is_canceled: Bool = false }
  claim moves.is_sound(@flow.layout, @tokens)
  claim moves.is_settled(@flow.layout, @tokens)
  claim @tokens.has_spent_only_reminders(@flow.layout)
  claim not @is_canceled or @tokens.by_id.is_empty()
  claim every method except [cancel] { @is_canceled == old @is_canceled }

pub type Status =
  | running   // A task is open, or a timer is set.
  | stuck     // Tokens remain, and only an interruption could move them.
  | complete  // No tokens remain.
  | canceled  // The caller gave up on it before it was complete.

// Starts a process, and returns it with the first things to do.
pub fn Flow.start(self, data: Data) -> (Process<Data>, List<Action>) fails Refusal {
  claim terminates
  claim if succeeds {
    every id: Id {
      actions.times_begun(result.1, id) == if result.0.is_open(id) { 1 } else { 0 }
    }
  }

  claim if succeeds {
    actions.are_due(result.1, @layout, Tokens.new(), result.0.tokens, :nothing)
  }

  claim if succeeds {
    any first: moves.Scene {
      @starts_with(first) and @comes_to_rest(first, data, result.0.tokens)
    }
  }

  claim if fails why {
    any first: moves.Scene { @starts_with(first) and @gets_blocked(first, data, why) }
  }

  claim if succeeds { identical(result.0.flow, self) and not result.0.is_canceled }

  var process = Process { flow: self, tokens: Tokens.new() }
  first_actions =
    process.advance([], Tokens.new(), [Token { step: @layout.start_of(none), within: none }], data)
  (process, first_actions)
}

// Reports that a task is done. A task that was already completed is refused.
pub fn Process.complete(edit self, id: Id, data: Data) -> List<Action> fails Refusal {
  claim terminates
  claim if fails { identical(self, old self) }
  claim if succeeds {
    (old self).is_open(id) and not @is_open(id) and @follows(old self, result, :task(id))
  }

  claim if succeeds {
    every other: Id { (old self).cancels_if(false, result, other) }
  }

  claim if succeeds {
    (old self).moves_on([id], (old @tokens).by_id.get(id)?.step, data, @tokens)
  }

  claim if fails why {
    if @is_open(id) {
      @is_blocked([id], @tokens.by_id.get(id)?.step, data, why)
    } else {
      why == :no_such_task(id)
    }
  }

  token = @tokens.by_id.get(id) else fail :no_such_task(id)
  if @flow.layout.steps[token.step].kind is not :task { fail :no_such_task(id) }

  var remaining = copy @tokens
  remaining.remove(Set.of([id]))
  prove every other: Id { @tokens.is_inside(other, id) == (other == id) } by {
    moves.only_hosts_hold_tokens(@flow.layout, @tokens, other, id)
  }

  prove @sets_off([id], token.step, moves.Scene { resting: remaining, leaving: [token] })
  @advance([id], remaining, [token], data, :task(id))
}

// Reports that a timer has run out. One that was cleared, or has already fired, is refused.
pub fn Process.fire(edit self, id: TimerId, data: Data) -> List<Action> fails Refusal {
  claim terminates
  claim if fails { identical(self, old self) }
  claim if succeeds {
    (old self).is_set(id) and not @is_set(id) and @follows(old self, result, :timer(id))
  }

  claim if succeeds and @flow.layout.is_reminder(id.name) { @stops_nothing(old self, result, id) }
  claim if succeeds and @flow.layout.is_reminder(id.name) {
    any first: moves.Scene {
      (old self).reminds(id, first) and @flow.comes_to_rest(first, data, @tokens)
    }
  }

  claim if succeeds and not @flow.layout.is_reminder(id.name) {
    every task: Id {
      (old self).cancels_if((old @tokens).is_inside(task, id.token), result, task)
    }
  }

  claim if succeeds and not @flow.layout.is_reminder(id.name) {
    (old self).moves_on([id.token], @flow.layout.step_named(id.name), data, @tokens)
  }

  claim if fails why {
    if not @is_set(id) {
      why == :no_such_timer(id)
    } else if @flow.layout.is_reminder(id.name) {
      any first: moves.Scene { @reminds(id, first) and @flow.gets_blocked(first, data, why) }
    } else {
      @is_blocked([id.token], @flow.layout.step_named(id.name), data, why)
    }
  }

  token = @tokens.by_id.get(id.token) else fail :no_such_timer(id)
  step = @flow.layout.find_timer(token.step, id.name) else fail :no_such_timer(id)
  if @flow.layout.steps[step].kind is :reminder(_, _) {
    if @tokens.spent.has(Reminder { token: id.token, step }) { fail :no_such_timer(id) }
    return @remind(id, step, data)
  }

  @divert([id.token], step, data, :timer(id))
}

// Reports an interruption, which stops every run of the step that it's on. It's refused if there
// are none.
pub fn Process.interrupt(edit self, name: Str, data: Data) -> List<Action> fails Refusal {
  claim terminates
  claim if fails { identical(self, old self) }
  claim if succeeds { @follows(old self, result, :nothing) }
  claim if succeeds { (old self).cancels_interrupted(result, name, none) }
  claim if succeeds { (old self).interrupts(name, none, data, @tokens) }
  claim if fails why { @refuses_to_interrupt(name, none, data, why) }

  @interrupt_runs(name, none, data)
}

// Like `interrupt`, for when a step may be running several times. It stops only the run that has
// this id, or that has this task somewhere inside it. If the interruption is on a for-each step,
// that's all the items of one token. To stop just one item, put it on a step inside.
pub fn Process.interrupt_at(edit self, id: Id, name: Str, data: Data) -> List<Action>
    fails Refusal {
  claim terminates
  claim if fails { identical(self, old self) }
  claim if succeeds { @follows(old self, result, :nothing) }
  claim if succeeds { (old self).cancels_interrupted(result, name, id) }
  claim if succeeds { (old self).interrupts(name, id, data, @tokens) }
  claim if fails why { @refuses_to_interrupt(name, id, data, why) }

  @interrupt_runs(name, id, data)
}

// Gives up on the whole process, and cancels all its work. One that has ended is left as it is.
pub fn Process.cancel(edit self) -> List<Action> {
  claim never panics
  claim @tokens.by_id.is_empty() and @follows(old self, result, :nothing)
  claim @is_canceled == (old @is_canceled or not (old @tokens).by_id.is_empty())

  if @tokens.by_id.is_empty() { return [] }

  before = copy @tokens
  @tokens.remove(Set.of(before.by_id.keys()))
  prove @tokens.by_id.is_empty()
  @is_canceled = true
  actions.between(@flow.layout, before, @tokens, :nothing)
}

pub fn Process.status(self) -> Status {
  claim (result == :complete) == (@tokens.by_id.is_empty() and not @is_canceled)
  claim (result == :canceled) == @is_canceled
  claim every id: Id { not @is_open(id) or result == :running }
  claim every id: TimerId { not @is_set(id) or result == :running }
  claim if result == :running {
    (any id: Id { @is_open(id) }) or any id: TimerId { @is_set(id) }
  }

  if @is_canceled { return :canceled }
  if @tokens.by_id.is_empty() { return :complete }

  timers = @timers()
  prove every id: TimerId {
    if @tokens.by_id.get(id.token) is some(token)
        and @flow.layout.timer_at(token.step, id.name) is some(after)
        and not actions.is_spent(@flow.layout, @tokens, id) {
      timers.count_of(Timer { id, after, items: @tokens.items_outside(token.within) }) == 1
    }
  }

  prove timers.first() is not some(timer) or @is_set(timer.id)
  if @tasks().is_empty() and timers.is_empty() { :stuck } else { :running }
}

// The tasks that have begun and not yet ended, oldest first.
pub fn Process.tasks(self) -> List<Task> {
  claim every id: Id { result.any(task => task.id == id) == @is_open(id) }
  claim every task: Task {
    result.has(task) == actions.has_task(@flow.layout, @tokens, task)
  }

  @tokens.by_id.filter_map((id, token) => actions.task_of(@flow.layout, @tokens, id, token))
}

// The timers that are set and haven't yet fired or been cleared, oldest first.
pub fn Process.timers(self) -> List<Timer> {
  claim every timer: Timer {
    result.count_of(timer) == Int(actions.has_timer(@flow.layout, @tokens, timer))
  }

  var timers = List<Timer>()
  for id, token in @tokens.by_id {
    invariant every timer: Timer {
      timers.count_of(timer)
        == Int(not _rest.has(timer.id.token) and actions.has_timer(@flow.layout, @tokens, timer))
    }

    timers.append(actions.timers_of(@flow.layout, @tokens, id, token))
  }

  timers
}

fn Process.interrupt_runs(edit self, name: Str, around: Id?, data: Data) -> List<Action>
    fails Refusal {
  claim terminates
  claim if fails { identical(self, old self) }
  claim if succeeds { @follows(old self, result, :nothing) }
  claim if succeeds { (old self).cancels_interrupted(result, name, around) }
  claim if succeeds { (old self).interrupts(name, around, data, @tokens) }
  claim if fails why { @refuses_to_interrupt(name, around, data, why) }

  (way_out, host) = @flow.layout.find_interruption(name) else fail :no_such_interruption(name)
  runs = @tokens.at_step(host, around)
  if runs.is_empty() { fail :nothing_to_interrupt(name) }

  prove every id: Id {
    @is_interrupted(id, name, around) == runs.any(run => @tokens.is_inside(id, run))
  }

  prove runs == @interrupted_runs(name, around)
  @divert(runs, way_out, data, :nothing)
}

// Sends a new token on from the reminder at `step`, and leaves the one that it was set for alone.
fn Process.remind(edit self, id: TimerId, step: layout.StepIndex, data: Data) -> List<Action>
    fails Refusal {
  proved require @is_set(id) and @flow.layout.step_named(id.name) == step
  proved require @flow.layout.reminds(step, @tokens.by_id[id.token].step)
  claim terminates
  claim if fails { identical(self, old self) }
  claim if succeeds { not @is_set(id) and @follows(old self, result, :timer(id)) }
  claim if succeeds { @stops_nothing(old self, result, id) }
  claim if succeeds {
    any first: moves.Scene {
      (old self).reminds(id, first) and @flow.comes_to_rest(first, data, @tokens)
    }
  }

  claim if fails why {
    any first: moves.Scene { @reminds(id, first) and @flow.gets_blocked(first, data, why) }
  }

  leaving = Token { step, within: @tokens.by_id[id.token].within }
  var remaining = copy @tokens
  remaining.spend(Reminder { token: id.token, step })
  spec first = moves.Scene { resting: remaining, leaving: [leaving] }
  spec before = @tokens
  prove @reminds(id, first)
  changes = @advance([], remaining, [leaving], data, :timer(id))
  proof moves.a_reminder_stops_no_work(
    @flow.layout,
    before,
    Reminder { token: id.token, step },
    first,
    @tokens,
    @flow.max_passes,
    Asked { flow: @flow, data },
  )
  prove every other, token in before.by_id {
    @flow.layout.is_merge(token.step) or @tokens.by_id.get(other) == token
  }

  proof actions.nothing_is_stopped(changes, @flow.layout, before, @tokens, :timer(id))
  changes
}

// Stops these tokens and everything inside them, and sends them on from the step `way_out`.
fn Process.divert(
  edit self,
  ids: [Id],
  way_out: layout.StepIndex,
  data: Data,
  reported: actions.Reported,
) -> List<Action> fails Refusal {
  proved require not ids.is_empty()
    and ids.all(id => @tokens.by_id.has(id))
    and reported is not :task(_)
    and (reported is not :timer(timer) or ids.has(timer.token))
  proved require every id in ids { @tokens.by_id[id].step == @tokens.by_id[ids[0]].step }
  proved require way_out < @flow.layout.steps.size
    and @flow.layout.steps.get(@tokens.by_id[ids[0]].step) is some(host)
    and host.inside == @flow.layout.steps[way_out].inside
  claim terminates
  claim if fails { identical(self, old self) }
  claim if succeeds {
    @follows(old self, result, reported) and every id in ids { not @tokens.by_id.has(id) }
  }

  claim if succeeds {
    every task: Id {
      (old self).cancels_if(ids.any(id => (old @tokens).is_inside(task, id)), result, task)
    }
  }

  claim if succeeds { (old self).moves_on(ids, way_out, data, @tokens) }
  claim if fails why { @is_blocked(ids, way_out, data, why) }

  leaving = ids.map(id => Token { step: way_out, within: @tokens.by_id[id].within })
  remaining = @tokens.without_subtrees(Set.of(ids))
  prove every id: Id {
    remaining.by_id.get(id)
      == if ids.any(root => @tokens.is_inside(id, root)) { none } else { @tokens.by_id.get(id) }
  }

  // No token is left without its run, since whatever was inside a stopped token has gone too.
  proof moves.removal_is_sound(@flow.layout, @tokens, remaining)
  prove every id in ids {
    every root in ids {
      @tokens.by_id[id].host() is not some(run) or not @tokens.is_inside(run, root)
    }
  } by {
    moves.runs_of_a_step_are_apart(@flow.layout, @tokens, id, root)
  }

  prove every id in ids {
    @tokens.by_id[id].host() is not some(run) or remaining.by_id.get(run) == @tokens.by_id.get(run)
  }

  prove every id in ids {
    moves.is_in_its_run(@flow.layout, remaining, Token {
      step: way_out,
      within: @tokens.by_id[id].within,
    })
  }

  prove @sets_off(ids, way_out, moves.Scene { resting: remaining, leaving })
  spec before = @tokens
  spec kept = remaining
  changes = @advance(ids, remaining, leaving, data, reported)
  proof tokens.follows_what_was_pruned(before, kept, @tokens)
  prove reported is not :timer(timer) or not kept.by_id.has(timer.token)
  proof actions.none_is_spent(@flow.layout, before, @tokens, reported)
  changes
}

// Finishes a report. `remaining` is the tokens that aren't inside those that it `stopped`, and
// `leaving` is those that it set moving. The process only changes once nothing more can fail.
fn Process.advance(
  edit self,
  stopped: [Id],
  take remaining: Tokens,
  leaving: [Token],
  data: Data,
  reported: actions.Reported = :nothing,
) -> List<Action> fails Refusal {
  proved require moves.is_sound(@flow.layout, remaining) and leaving.size > 0 and not @is_canceled
  proved require every token in leaving { moves.is_in_its_run(@flow.layout, remaining, token) }
  proved require remaining.has_spent_only_reminders(@flow.layout)
  proved require remaining.are_left_of(@tokens, stopped)
  claim terminates
  claim if fails { identical(self, old self) }
  claim if succeeds { moves.is_safe_change(@flow.layout, old remaining, @tokens) }
  claim if succeeds {
    actions.account_for(result, @flow.layout, old @tokens, @tokens, reported)
      and actions.are_due(result, @flow.layout, old @tokens, @tokens, reported)
  }

  claim identical(@flow, old @flow)
  claim if succeeds {
    @flow.comes_to_rest(moves.Scene { resting: remaining, leaving }, data, @tokens)
  }

  claim if fails why {
    @flow.gets_blocked(moves.Scene { resting: remaining, leaving }, data, why)
  }

  crowd = Crowd.new(leaving, proof_only(remaining), @tokens, stopped)
  var next = remaining
  moves.advance(@flow.layout, edit next, leaving, @flow.max_passes, crowd, Asked {
    flow: @flow,
    data,
  })

  changes = actions.between(@flow.layout, @tokens, next, reported)
  @tokens = next
  changes
}

// Puts the engine's questions to a flow's own functions, with the data in one report.
type Asked<Data> { flow: read Flow<Data>, data: read Data }

Asked<Data> is moves.Answers {
  fn holds(self, arrow: layout.ArrowIndex, resting: Tokens, within: Run?) -> Bool? {
    match try @flow.conditions[arrow] {
      :of_data(holds) => holds(@data)
      :of_items(holds) => holds(@data, resting.items_around(within))
    }
  }

  fn list_at(self, step: layout.StepIndex, resting: Tokens, within: Run?) -> List<Text>? {
    listing = try @flow.listings[step]
    listing.items(@data, resting.items_around(within))
  }

  fn is_enough(self, step: layout.StepIndex, tally: Tally, resting: Tokens, within: Run?) -> Bool? {
    enough = try @flow.listings[step]?.enough
    enough(@data, tally, resting.items_around(within))
  }
}
