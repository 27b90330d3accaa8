// What the caller has to do after a report.
//
// Actions are worked out by comparing the tokens before and after, and aren't collected as tokens
// move. So however a token came or went, the caller hears of it once.

import ./layout { Layout }
import ./tokens { Id, Token, Tokens }

// `within` is the run of a subprocess that the task belongs to, if any.
pub data Task { id: Id, name: Text, within: Id? }

pub type Action = begin(Task) | cancel(Task)

pub fn task_of(layout: Layout, id: Id, token: Token) -> Task? {
  step = layout.steps[token.step]
  if step.kind is :task { Task { id, name: step.name, within: token.within } } else { none }
}

// Cancels the work of the tokens that have gone, apart from a task that the caller has `completed`,
// and then begins that of the new ones.
pub fn between(layout: Layout, before: Tokens, after: Tokens, completed: Id?) -> List<Action> {
  var actions = List<Action>()
  for id, token in before.by_id {
    if after.by_id.has(id) { continue }
    if task_of(layout, id, token) is some(task) and id != completed { actions.push(:cancel(task)) }
  }

  for id, token in after.by_id {
    if before.by_id.has(id) { continue }
    if task_of(layout, id, token) is some(task) { actions.push(:begin(task)) }
  }

  actions
}
