// What the caller has to do after a report.
//
// Actions are worked out by comparing the tokens before and after, and aren't collected as tokens
// move. So however a token came or went, the caller hears of it once.

part proofs/actions

import ./items { Item }
import ./layout { Layout }
import ./tokens { Id, Reminder, Token, TimerId, Tokens }

// `within` is the token at the subprocess or for-each step that the task is directly in, if any.
// `items` are all those that it's inside, outermost first.
pub data Task { id: Id, name: Text, within: Id?, items: List<Item> = [] }

// The caller should report the timer when `after` has passed since it was told to set it.
pub data Timer { id: TimerId, after: Duration, items: List<Item> = [] }

pub type Action = begin(Task) | cancel(Task) | set_timer(Timer) | clear_timer(Timer)

// Work that the caller reported as over, and so doesn't have to be told to stop.
pub type Reported = task(Id) | timer(TimerId) | nothing

pub spec fn times_begun(actions: [Action], id: Id) -> Int {
  actions.count(action => action is :begin(task) and task.id == id)
}

pub spec fn times_canceled(actions: [Action], id: Id) -> Int {
  actions.count(action => action is :cancel(task) and task.id == id)
}

pub spec fn times_set(actions: [Action], id: TimerId) -> Int {
  actions.count(action => action is :set_timer(timer) and timer.id == id)
}

pub spec fn times_cleared(actions: [Action], id: TimerId) -> Int {
  actions.count(action => action is :clear_timer(timer) and timer.id == id)
}

pub spec fn is_open(layout: Layout, tokens: Tokens, id: Id) -> Bool {
  tokens.by_id.get(id) is some(token) and layout.is_task(token.step)
}

// Whether a token is at this task: it has that id, is at a task of that name, and is in that run
// and those items.
pub spec fn has_task(layout: Layout, tokens: Tokens, task: Task) -> Bool {
  tokens.by_id.get(task.id) is some(token)
    and layout.is_task(token.step)
    and layout.steps[token.step].name == task.name
    and token.host() == task.within
    and task.items == tokens.items_outside(token.within)
}

// Whether a timer is a reminder that has already gone off.
pub spec fn is_spent(layout: Layout, tokens: Tokens, id: TimerId) -> Bool {
  layout.step_named(id.name) is some(step) and tokens.spent.has(Reminder { token: id.token, step })
}

pub spec fn is_set(layout: Layout, tokens: Tokens, id: TimerId) -> Bool {
  tokens.by_id.get(id.token) is some(token)
    and layout.timer_at(token.step, id.name) is not none
    and not is_spent(layout, tokens, id)
}

// Whether a token is at a step that sets this timer, for this long, and it hasn't gone off.
pub spec fn has_timer(layout: Layout, tokens: Tokens, timer: Timer) -> Bool {
  tokens.by_id.get(timer.id.token) is some(token)
    and layout.timer_at(token.step, timer.id.name) == timer.after
    and not is_spent(layout, tokens, timer.id)
    and timer.items == tokens.items_outside(token.within)
}

// Whether the reminders that have gone off for the tokens in `after` are those that had before, and
// any that was reported.
pub spec fn spend_only(layout: Layout, before: Tokens, after: Tokens, reported: Reported) -> Bool {
  every reminder: Reminder {
    after.spent.has(reminder)
      == (after.by_id.has(reminder.token)
        and (before.spent.has(reminder)
          or (reported is :timer(id)
            and id.token == reminder.token
            and layout.step_named(id.name) == reminder.step)))
  }
}

// Whether an action starts the work of a new token, or stops that of one that has gone.
spec fn is_due(
  action: Action,
  layout: Layout,
  before: Tokens,
  after: Tokens,
  reported: Reported,
) -> Bool {
  match action {
    :begin(task) => has_task(layout, after, task) and not before.by_id.has(task.id)
    :set_timer(timer) => has_timer(layout, after, timer) and not before.by_id.has(timer.id.token)
    :cancel(task) =>
      has_task(layout, before, task) and not after.by_id.has(task.id) and reported != :task(task.id)
    :clear_timer(timer) => has_timer(layout, before, timer)
      and not after.by_id.has(timer.id.token)
      and reported != :timer(timer.id)
  }
}

// Whether the actions are exactly those that are due, once each, with all the stops first.
pub spec fn are_due(
  actions: [Action],
  layout: Layout,
  before: Tokens,
  after: Tokens,
  reported: Reported,
) -> Bool {
  opaque

  (every action: Action {
    actions.count_of(action) == Int(is_due(action, layout, before, after, reported))
  }) and every at in 1..actions.size { is_stop(actions[at - 1]) or not is_stop(actions[at]) }
}

spec fn is_stop(action: Action) -> Bool { action is :cancel(_) | :clear_timer(_) }

// Whether the actions begin each new task once, cancel once each that has gone without being
// reported, and mention no other.
pub spec fn account_for(
  actions: [Action],
  layout: Layout,
  before: Tokens,
  after: Tokens,
  reported: Reported,
) -> Bool {
  every id: Id {
    times_begun(actions, id)
        == (if is_open(layout, after, id) and not before.by_id.has(id) { 1 } else { 0 })
      and times_canceled(actions, id)
        == (if is_open(layout, before, id) and not after.by_id.has(id) and reported != :task(id) {
          1
        } else {
          0
        })
  }
}

// Each timer that's set, a reminder included, either goes off once or is cleared once, never both.
// Every accepted report claims what's required here. After one, a timer that was set has gone off,
// been cleared or stayed set, and just one of those. Any other is only set for a new token.
pub proof fn a_timer_ends_once(
  actions: [Action],
  layout: Layout,
  before: Tokens,
  after: Tokens,
  reported: Reported,
  id: TimerId,
) {
  require after.follows(before), spend_only(layout, before, after, reported)
  require are_due(actions, layout, before, after, reported)
  require reported is not :timer(fired)
    or (is_set(layout, before, fired) and not is_set(layout, after, fired))

  sets = times_set(actions, id)
  ends = Int(reported == :timer(id)) + times_cleared(actions, id)
  remains = Int(is_set(layout, after, id))
  claim if is_set(layout, before, id) {
    sets == 0 and ends + remains == 1
  } else {
    ends == 0 and sets == remains and (sets == 0 or Int(id.token) >= before.next_id)
  }

  count_timer_actions(actions, layout, before, after, reported, id)
}

pub fn task_of(layout: Layout, tokens: Tokens, id: Id, token: Token) -> Task? {
  step = layout.steps[token.step]
  if step.kind is not :task { return none }
  Task { id, name: step.name, within: token.host(), items: tokens.items_around(token.within) }
}

pub fn timers_of(layout: Layout, tokens: Tokens, id: Id, token: Token) -> List<Timer> {
  claim every timer: Timer {
    result.count_of(timer) == Int(
      timer.id.token == id
        and layout.timer_at(token.step, timer.id.name) == timer.after
        and not is_spent(layout, tokens, timer.id)
        and timer.items == tokens.items_outside(token.within)
    )
  }

  var timers = layout.steps[token.step].timers.map(timer => {
    Timer {
      id: TimerId { token: id, name: layout.steps[timer.step].name },
      after: timer.after,
      items: tokens.items_around(token.within),
    }
  })

  prove every timer: Timer {
    timers.count_of(timer) == Int(
      timer.id.token == id
        and layout.timer_at(token.step, timer.id.name) == timer.after
        and timer.items == tokens.items_outside(token.within)
    )
  }

  if not tokens.spent.is_empty() {
    timers.retain(timer => not has_gone_off(layout, tokens, timer.id))
  }

  timers
}

fn has_gone_off(layout: Layout, tokens: Tokens, id: TimerId) -> Bool {
  claim result == is_spent(layout, tokens, id)

  layout.find_step(id.name) is some(step) and tokens.spent.has(Reminder { token: id.token, step })
}

// Stops the work of the tokens that have gone, and then starts that of the new ones.
pub fn between(layout: Layout, before: Tokens, after: Tokens, reported: Reported) -> List<Action> {
  proved require before.are_on(layout) and after.are_on(layout)
  claim never panics
  claim are_due(result, layout, before, after, reported)
  claim account_for(result, layout, before, after, reported)

  var actions = List<Action>()
  for id, token in before.by_id {
    invariant every action in actions { is_stop(action) }
    invariant every action: Action {
      actions.count_of(action) == Int(
        is_stop(action)
          and not _rest.has(token_of(action))
          and is_due(action, layout, before, after, reported)
      )
    }

    if not after.by_id.has(id) { stop_work(layout, before, id, token, reported, edit actions) }
  }

  spec stops = actions.size
  for id, token in after.by_id {
    invariant stops <= actions.size
      and every at, action in actions { is_stop(action) == (at < stops) }
    invariant every action: Action {
      actions.count_of(action) == Int(
        (is_stop(action) or not _rest.has(token_of(action)))
          and is_due(action, layout, before, after, reported)
      )
    }

    if not before.by_id.has(id) { start_work(layout, after, id, token, edit actions) }
  }

  proof due_actions_account_for(actions, layout, before, after, reported)
  actions
}

fn stop_work(
  layout: Layout,
  tokens: Tokens,
  id: Id,
  token: Token,
  reported: Reported,
  edit actions: List<Action>,
) {
  claim (old actions).is_prefix_of(actions)
    and every at in (old actions).size..actions.size { is_stop(actions[at]) }
  claim every action: Action {
    actions.count_of(action)
      == (old actions).count_of(action) + Int(
        is_stop(action)
          and is_about(action, layout, tokens, id, token)
          and not is_reported(action, reported)
      )
  }

  if task_of(layout, tokens, id, token) is some(task) and reported != :task(id) {
    actions.push(:cancel(task))
  }

  spec earlier = actions
  timers = timers_of(layout, tokens, id, token)
  for done, timer in timers {
    invariant earlier.is_prefix_of(actions)
      and every at in earlier.size..actions.size { is_stop(actions[at]) }
    invariant every action: Action {
      actions.count_of(action)
        == earlier.count_of(action)
          + if action is :clear_timer(cleared) and reported != :timer(cleared.id) {
            timers[..done].count_of(cleared)
          } else {
            0
          }
    }

    if reported != :timer(timer.id) { actions.push(:clear_timer(timer)) }
  }
}

fn start_work(layout: Layout, tokens: Tokens, id: Id, token: Token, edit actions: List<Action>) {
  claim (old actions).is_prefix_of(actions)
    and every at in (old actions).size..actions.size { not is_stop(actions[at]) }
  claim every action: Action {
    actions.count_of(action)
      == (old actions).count_of(action)
        + Int(not is_stop(action) and is_about(action, layout, tokens, id, token))
  }

  if task_of(layout, tokens, id, token) is some(task) { actions.push(:begin(task)) }

  spec earlier = actions
  timers = timers_of(layout, tokens, id, token)
  for done, timer in timers {
    invariant earlier.is_prefix_of(actions)
      and every at in earlier.size..actions.size { not is_stop(actions[at]) }
    invariant every action: Action {
      actions.count_of(action)
        == earlier.count_of(action)
          + if action is :set_timer(set) { timers[..done].count_of(set) } else { 0 }
    }

    actions.push(:set_timer(timer))
  }
}
