// Moves tokens along the arrows until each one has to wait.

import ./layout { ArrowIndex, Layout, Step, StepIndex }
import ./merges
import ./refusal { Refusal }
import ./tokens { Id, Token, Tokens }

// The tokens that are in motion during one report.
type Traffic { leaving: Deque<Token> = Deque(), passes: Map<StepIndex, Int> = Map() }

// Sends each of `leaving` on from its step, and adds to `tokens` those that come to rest. `holds`
// tests a conditional arrow. A failure leaves `tokens` partly changed.
pub fn advance(
  layout: Layout,
  edit tokens: Tokens,
  leaving: [Token],
  max_passes: Size,
  holds: fn(ArrowIndex) -> Bool,
) fails Refusal {
  var traffic = Traffic {}
  for token in leaving { traffic.leaving.push_back(token) }
  while traffic.leaving.pop_front() is some(token) {
    step = layout.steps[token.step]
    traffic.passes.increment(token.step)
    if traffic.passes[token.step] > max_passes { fail :too_many_passes(step.name, max_passes) }

    arrows = arrows_to_take(layout, step, holds)
    if arrows.is_empty() { fail :no_arrow_applies(step.name) }
    for arrow in arrows {
      arrive(layout, edit tokens, edit traffic, arrow, token.within)
    }

    if traffic.leaving.is_empty() { release(layout, edit tokens, edit traffic) }
  }
}

// Whether every token is where `advance` could have left one, and none could move on by itself.
pub fn is_at_rest(layout: Layout, tokens: Tokens) -> Bool {
  tokens.by_id.all((_, token) => can_rest(layout, tokens, token))
    and finished_runs(layout, tokens).is_empty()
    and merges.next_ready(layout, tokens) is none
}

fn can_rest(layout: Layout, tokens: Tokens, token: Token) -> Bool {
  step = layout.steps.get(token.step) else return false
  if step.inside != token.within.map(run => tokens.by_id[run].step) { return false }

  match token.input {
    some(input) => step.is_merge() and step.inputs.has(input)
    none => step.kind.is_activity()
  }
}

fn arrows_to_take(layout: Layout, step: Step, holds: fn(ArrowIndex) -> Bool) -> List<ArrowIndex> {
  if step.kind is :parallel { return step.outputs }

  var taken = List<ArrowIndex>()
  for arrow in step.outputs {
    applies = match layout.arrows[arrow].guard {
      :always => true
      :conditional => holds(arrow)
      :otherwise => false
    }

    if not applies { continue }
    taken.push(arrow)
    if step.kind is :exclusive { break }
  }

  if not taken.is_empty() { return taken }
  step.outputs.filter(arrow => layout.arrows[arrow].guard is :otherwise)
}

fn arrive(
  layout: Layout,
  edit tokens: Tokens,
  edit traffic: Traffic,
  arrow: ArrowIndex,
  within: Id?,
) {
  token = Token { step: layout.arrows[arrow].to, within }
  step = layout.steps[token.step]
  match step.kind {
    _ if step.is_merge() => _ = tokens.add(Token { ..token, input: arrow })
    :start | :interruption(_) | :deadline(_, _) =>
      panic("a checked chart has no arrow into such a step")
    :exclusive | :parallel | :inclusive => traffic.leaving.push_back(token)
    :task | :timer(_) => _ = tokens.add(token)
    :subprocess => {
      run = tokens.add(token)
      traffic.leaving.push_back(Token { step: layout.start_of(token.step), within: run })
    }
    :end => {}
  }
}

// Sets tokens moving that no longer have to wait. It's called only when all the others are at rest,
// so that a merge sees every token, and every choice that can be made has been.
fn release(layout: Layout, edit tokens: Tokens, edit traffic: Traffic) {
  finished = finished_runs(layout, tokens)
  if not finished.is_empty() {
    for run in finished { traffic.leaving.push_back(tokens.by_id[run]) }
    tokens.remove(Set.of(finished))
  } else if merges.next_ready(layout, tokens) is some(merge) {
    tokens.remove(Set.of(merge.filled.values()))
    traffic.leaving.push_back(Token { step: merge.step, within: merge.within })
  }
}

// The runs of subprocesses in which no tokens remain.
fn finished_runs(layout: Layout, tokens: Tokens) -> List<Id> {
  occupied = Set.of(tokens.by_id.filter_map((_, token) => token.within))
  tokens.by_id.filter_map((id, token) => {
    if layout.steps[token.step].kind is :subprocess and not occupied.has(id) { id } else { none }
  })
}
