// What the caller has to do after a report.
//
// Actions are worked out by comparing the tokens before and after, and aren't collected as tokens
// move. So however a token came or went, the caller hears of it once.

import ./layout { Layout }
import ./tokens { Id, Token, TimerId, Tokens }

// `within` is the run of a subprocess that the task belongs to, if any.
pub data Task { id: Id, name: Text, within: Id? }

// The caller should report the timer when `after` has passed since it was told to set it.
pub data Timer { id: TimerId, after: Duration }

pub type Action = begin(Task) | cancel(Task) | set_timer(Timer) | clear_timer(Timer)

// Work that the caller reported as over, and so doesn't have to be told to stop.
pub type Reported = task(Id) | timer(TimerId) | nothing

pub spec fn times_begun(actions: [Action], id: Id) -> Int {
  actions.count(action => action is :begin(task) and task.id == id)
}

pub spec fn times_canceled(actions: [Action], id: Id) -> Int {
  actions.count(action => action is :cancel(task) and task.id == id)
}

pub spec fn is_open(layout: Layout, tokens: Tokens, id: Id) -> Bool {
  tokens.by_id.get(id) is some(token) and layout.is_task(token.step)
}

// Whether the actions begin each new task once, cancel once each that has gone without being
// reported, and mention no other.
pub spec fn account_for(
  actions: [Action],
  layout: Layout,
  before: Tokens,
  after: Tokens,
  reported: Reported,
) -> Bool {
  every id: Id {
    times_begun(actions, id)
        == (if is_open(layout, after, id) and not before.by_id.has(id) { 1 } else { 0 })
      and times_canceled(actions, id)
        == (if is_open(layout, before, id) and not after.by_id.has(id) and reported != :task(id) {
          1
        } else {
          0
        })
  }
}

pub fn task_of(layout: Layout, id: Id, token: Token) -> Task? {
  step = layout.steps[token.step]
  if step.kind is :task { Task { id, name: step.name, within: token.within } } else { none }
}

pub fn timers_of(layout: Layout, id: Id, token: Token) -> List<Timer> {
  layout.steps[token.step].timers.map(timer => {
    Timer { id: TimerId { token: id, name: layout.steps[timer.step].name }, after: timer.after }
  })
}

// Stops the work of the tokens that have gone, and then starts that of the new ones.
pub fn between(layout: Layout, before: Tokens, after: Tokens, reported: Reported) -> List<Action> {
  claim account_for(result, layout, before, after, reported)

  var actions = List<Action>()
  for id, token in before.by_id {
    invariant every other: Id {
      times_begun(actions, other) == 0
        and times_canceled(actions, other)
          == (if is_open(layout, before, other)
              and not _rest.has(other)
              and not after.by_id.has(other)
              and reported != :task(other) {
                1
              } else {
                0
              })
    }

    if after.by_id.has(id) { continue }
    if task_of(layout, id, token) is some(task) and reported != :task(id) {
      actions.push(:cancel(task))
    }

    for timer in timers_of(layout, id, token) {
      if reported != :timer(timer.id) { actions.push(:clear_timer(timer)) }
    }
  }

  spec stops = actions
  for id, token in after.by_id {
    invariant every other: Id {
      times_canceled(actions, other) == times_canceled(stops, other)
        and times_begun(actions, other)
          == (if is_open(layout, after, other)
              and not _rest.has(other)
              and not before.by_id.has(other) {
                1
              } else {
                0
              })
    }

    if before.by_id.has(id) { continue }
    if task_of(layout, id, token) is some(task) { actions.push(:begin(task)) }
    for timer in timers_of(layout, id, token) { actions.push(:set_timer(timer)) }
  }

  actions
}
