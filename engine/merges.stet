// Decides when a merge may proceed.

import ./layout { ArrowIndex, Layout, StepIndex }
import ./routes
import ./tokens { Id, Token, Tokens }

// A merge that has a token on at least one input. `filled` has the oldest token on each such input,
// and those are the ones that the merge joins. Any others wait for its next turn. Each run of a
// subprocess has merges of its own.
pub data Merge { step: StepIndex, within: Id?, filled: Map<ArrowIndex, Id> }

// The merges where tokens are waiting, in the chart's order. A subprocess's merges come before
// those around it, whose `within` is older, since they may let a token out of it.
pub fn waiting(tokens: Tokens) -> List<Merge> {
  var merges = Map<(StepIndex, Id?), Merge>()
  for id, token in tokens.by_id {
    input = token.input else continue
    Token { step, within, .. } = token
    edit merge = merges.get_or_insert((step, within), Merge { step, within, filled: Map() })
    if not merge.filled.has(input) { merge.filled[input] = id }
  }

  merges.values().sorted_by(merge => (-Int(merge.within else Id(0)), merge.step))
}

// The merge that should proceed next, if any may. Only one goes at a time, since the tokens that it
// sends on can hold up another. Parallel merges go first, as nothing can hold up a full one.
pub fn next_ready(layout: Layout, tokens: Tokens) -> Merge? {
  merges = waiting(tokens)
  merges.first_where(merge => not merge.is_inclusive(layout) and merge.is_full(layout))
    else merges.first_where(
      merge => merge.is_inclusive(layout) and merge.awaited(layout, tokens).is_empty()
    )
}

// The tokens that an inclusive merge waits for: those that could reach one of its empty inputs, and
// none of its filled ones. One that could reach a filled input belongs to the merge's next turn.
// Tokens inside a subprocess count through the token at that subprocess.
pub fn Merge.awaited(self, layout: Layout, tokens: Tokens) -> List<Id> {
  inputs = layout.steps[@step].inputs
  reaches_empty = routes.leading_to(layout, @step, inputs.filter(input => not @filled.has(input)))
  reaches_filled = routes.leading_to(layout, @step, inputs.filter(input => @filled.has(input)))
  tokens.by_id.filter_map((id, token) => {
    is_awaited =
      token.within == @within and reaches_empty[token.step] and not reaches_filled[token.step]
    if is_awaited { id } else { none }
  })
}

// Each empty input that holds the merge up, with the tokens that could fill it.
pub fn Merge.needs(self, layout: Layout, tokens: Tokens) -> List<(ArrowIndex, List<Id>)> {
  is_inclusive = @is_inclusive(layout)
  candidates = if is_inclusive {
    @awaited(layout, tokens)
  } else {
    tokens.by_id.filter((_, token) => token.within == @within).keys()
  }

  var needs = List<(ArrowIndex, List<Id>)>()
  for input in layout.steps[@step].inputs {
    if @filled.has(input) { continue }
    reaches_input = routes.leading_to(layout, @step, [input])
    could_fill = candidates.filter(id => reaches_input[tokens.by_id[id].step])
    if not is_inclusive or not could_fill.is_empty() { needs.push((input, could_fill)) }
  }

  needs
}

fn Merge.is_inclusive(self, layout: Layout) -> Bool { layout.steps[@step].kind is :inclusive }

fn Merge.is_full(self, layout: Layout) -> Bool {
  layout.steps[@step].inputs.all(input => @filled.has(input))
}
