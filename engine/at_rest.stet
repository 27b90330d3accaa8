// Checks the tokens that `resume` has read from a snapshot, which may be damaged. Those that moved
// here need no check, since `advance` is proved to leave them at rest.

part of moves

// Whether every token is where `advance` could have left one, and none could move on by itself.
pub fn is_at_rest(layout: Layout, tokens: Tokens) -> Bool {
  claim result == (is_sound(layout, tokens) and is_settled(layout, tokens))

  if not tokens.by_id.all((_, token) => can_rest(layout, tokens, token)) { return false }
  if not tokens.lists.all((id, _) => is_at_for_each(layout, tokens, id)) { return false }
  if not tokens.lists.is_empty() and has_idle_item(tokens, occupied_runs(tokens)) { return false }
  if has_item_to_start(tokens) { return false }

  finished = finished_hosts(layout, tokens)
  prove finished.is_empty() or is_finished(layout, tokens, finished[0])
  if not finished.is_empty() { return false }

  proof unfinished_hosts_are_occupied(layout, tokens)
  var memo = merges.Memo.new()
  turn = merges.next_ready(layout, tokens, edit memo)
  prove turn.is_empty() or merges.is_next(layout, tokens, turn[0].step, turn[0].within)
  turn.is_empty()
}

// Whether tokens wait at this token's step, and the run that it belongs to is still going.
fn can_rest(layout: Layout, tokens: Tokens, token: Token) -> Bool {
  claim result == may_rest(layout, tokens, token)

  step = layout.steps.get(token.step) else return false
  is_in_run = match token.within {
    none => step.inside is none
    some(run) => tokens.by_id.get(run.token) is some(outer)
      and step.inside == outer.step
      and layout.steps.get(outer.step) is some(host)
      and is_going(tokens, run, host.kind)
  }

  is_in_run and match token.input {
    some(input) => layout.joins_at(token.step) and layout.arrows.get(input)?.to == token.step
    none => step.kind.is_activity()
  }
}

// Whether a run is still going, given the kind of step that its token is at.
fn is_going(tokens: Tokens, run: Run, kind: Kind) -> Bool {
  item = run.item else return kind is :subprocess
  kind is :for_each(_, _) and tokens.lists.get(run.token) is some(list) and list.is_running(item)
}

fn is_at_for_each(layout: Layout, tokens: Tokens, id: Id) -> Bool {
  tokens.by_id.get(id) is some(token)
    and layout.steps.get(token.step)?.kind is some(:for_each(_, _))
}
