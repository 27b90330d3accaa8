// Decides when a merge may proceed.

import ./layout { ArrowIndex, Layout, StepIndex }
import ./routes
import ./tokens { Id, Tokens }

// A merge that has a token on at least one input. `filled` has the oldest token on each such input,
// and those are the ones that the merge joins. Any others wait for its next turn.
pub data Merge { step: StepIndex, filled: Map<ArrowIndex, Id> }

// The merges where tokens are waiting, in the chart's order.
pub fn waiting(tokens: Tokens) -> List<Merge> {
  var merges = Map<StepIndex, Merge>()
  for id, token in tokens.by_id {
    input = token.input else continue
    edit merge = merges.get_or_insert(token.step, Merge { step: token.step, filled: Map() })
    if not merge.filled.has(input) { merge.filled[input] = id }
  }

  merges.values().sorted_by(merge => merge.step)
}

// The merge that should proceed next, if any may. Only one goes at a time, since the tokens that it
// sends on can hold up another. Parallel merges go first, as nothing can hold up a full one.
pub fn next_ready(layout: Layout, tokens: Tokens) -> Merge? {
  merges = waiting(tokens)
  merges.first_where(merge => not merge.is_inclusive(layout) and merge.is_full(layout))
    else merges.first_where(
      merge => merge.is_inclusive(layout) and merge.awaited(layout, tokens).is_empty()
    )
}

// The tokens that an inclusive merge waits for: those that could reach one of its empty inputs, and
// none of its filled ones. One that could reach a filled input belongs to the merge's next turn.
pub fn Merge.awaited(self, layout: Layout, tokens: Tokens) -> List<Id> {
  inputs = layout.steps[@step].inputs
  reaches_empty = routes.leading_to(layout, @step, inputs.filter(input => not @filled.has(input)))
  reaches_filled = routes.leading_to(layout, @step, inputs.filter(input => @filled.has(input)))
  tokens.by_id.filter_map((id, token) => {
    if reaches_empty[token.step] and not reaches_filled[token.step] { id } else { none }
  })
}

pub fn Merge.is_inclusive(self, layout: Layout) -> Bool { layout.steps[@step].kind is :inclusive }

fn Merge.is_full(self, layout: Layout) -> Bool {
  layout.steps[@step].inputs.all(input => @filled.has(input))
}
