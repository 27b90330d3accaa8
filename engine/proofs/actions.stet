// Why `between` returns just the actions that are due.

part of actions

spec fn token_of(action: Action) -> Id {
  match action {
    :begin(task) | :cancel(task) => task.id
    :set_timer(timer) | :clear_timer(timer) => timer.id.token
  }
}

// Whether an action is about work that this token stands for.
spec fn is_about(action: Action, layout: Layout, tokens: Tokens, id: Id, token: Token) -> Bool {
  token_of(action) == id and match action {
    :begin(task) | :cancel(task) => layout.is_task(token.step)
      and layout.steps[token.step].name == task.name
      and token.host() == task.within
      and task.items == tokens.items_outside(token.within)
    :set_timer(timer) | :clear_timer(timer) => layout.timer_at(token.step, timer.id.name)
        == timer.after
      and not is_spent(layout, tokens, timer.id)
      and timer.items == tokens.items_outside(token.within)
  }
}

spec fn is_reported(action: Action, reported: Reported) -> Bool {
  match action {
    :begin(task) | :cancel(task) => reported == :task(task.id)
    :set_timer(timer) | :clear_timer(timer) => reported == :timer(timer.id)
  }
}

// A token is at one task, so only one action that begins it can be due, and only one that cancels
// it.
proof fn due_actions_account_for(
  actions: [Action],
  layout: Layout,
  before: Tokens,
  after: Tokens,
  reported: Reported,
) {
  require every action: Action {
    actions.count_of(action) == Int(is_due(action, layout, before, after, reported))
  }

  claim account_for(actions, layout, before, after, reported)

  prove every action in actions { is_due(action, layout, before, after, reported) }

  prove every id: Id {
    times_begun(actions, id) == Int(is_open(layout, after, id) and not before.by_id.has(id))
  } by {
    if after.by_id.get(id) is some(token) and layout.is_task(token.step) {
      begun: Action = :begin(Task {
        id,
        name: layout.steps[token.step].name,
        within: token.host(),
        items: after.items_outside(token.within),
      })

      count_same(
        actions,
        action => action is :begin(task) and task.id == id,
        action => action == begun,
      )
      prove times_begun(actions, id) == actions.count_of(begun)
    }
  }

  prove every id: Id {
    times_canceled(actions, id)
      == Int(is_open(layout, before, id) and not after.by_id.has(id) and reported != :task(id))
  } by {
    if before.by_id.get(id) is some(token) and layout.is_task(token.step) {
      canceled: Action = :cancel(Task {
        id,
        name: layout.steps[token.step].name,
        within: token.host(),
        items: before.items_outside(token.within),
      })

      count_same(
        actions,
        action => action is :cancel(task) and task.id == id,
        action => action == canceled,
      )
    }
  }
}

// Tokens at merges have no work, so if only those have gone, there's nothing to stop.
pub proof fn nothing_is_stopped(
  actions: [Action],
  layout: Layout,
  before: Tokens,
  after: Tokens,
  reported: Reported,
) {
  require are_due(actions, layout, before, after, reported)
  require every id, token in before.by_id { layout.is_merge(token.step) or after.by_id.has(id) }
  claim every action in actions { action is :begin(_) | :set_timer(_) }

  unfold are_due(actions, layout, before, after, reported)
  prove every action in actions { is_due(action, layout, before, after, reported) }
}

// An id names one timer, so only one action that sets it can be due, and only one that clears it.
proof fn count_timer_actions(
  actions: [Action],
  layout: Layout,
  before: Tokens,
  after: Tokens,
  reported: Reported,
  id: TimerId,
) {
  require are_due(actions, layout, before, after, reported)
  claim times_set(actions, id) == Int(is_set(layout, after, id) and not before.by_id.has(id.token))
  claim times_cleared(actions, id)
    == Int(is_set(layout, before, id) and not after.by_id.has(id.token) and reported != :timer(id))

  unfold are_due(actions, layout, before, after, reported)
  prove every action in actions { is_due(action, layout, before, after, reported) }
  if after.by_id.get(id.token) is some(token)
      and layout.timer_at(token.step, id.name) is some(time) {
    set: Action = :set_timer(Timer { id, after: time, items: after.items_outside(token.within) })
    prove times_set(actions, id) == actions.count_of(set)
  }

  if before.by_id.get(id.token) is some(token)
      and layout.timer_at(token.step, id.name) is some(time) {
    cleared: Action =
      :clear_timer(Timer { id, after: time, items: before.items_outside(token.within) })
    count_same(
      actions,
      action => action is :clear_timer(timer) and timer.id == id,
      action => action == cleared,
    )
    prove times_cleared(actions, id) == actions.count_of(cleared)
  }
}

// A timer that was reported and whose token has gone leaves nothing to remember.
pub proof fn none_is_spent(layout: Layout, before: Tokens, after: Tokens, reported: Reported) {
  require after.keeps_reminders_of(before)
  require reported is not :timer(id) or not after.by_id.has(id.token)
  claim spend_only(layout, before, after, reported)
}
