// Decides when a merge may proceed.

import ./layout { ArrowIndex, Layout, StepIndex }
import ./tokens { Id, Tokens }

// A merge that has a token on at least one input. `filled` has the oldest token on each such input,
// and those are the ones that the merge joins. Any others wait for its next turn.
pub data Merge { step: StepIndex, filled: Map<ArrowIndex, Id> }

// The merges where tokens are waiting, in the chart's order.
pub fn waiting(tokens: Tokens) -> List<Merge> {
  var merges = Map<StepIndex, Merge>()
  for id, token in tokens.by_id {
    input = token.input else continue
    edit merge = merges.get_or_insert(token.step, Merge { step: token.step, filled: Map() })
    if not merge.filled.has(input) { merge.filled[input] = id }
  }

  merges.values().sorted_by(merge => merge.step)
}

// The merge that should proceed next, if any may.
pub fn next_ready(layout: Layout, tokens: Tokens) -> Merge? {
  waiting(tokens).first_where(merge => merge.is_full(layout))
}

fn Merge.is_full(self, layout: Layout) -> Bool {
  layout.steps[@step].inputs.all(input => @filled.has(input))
}
