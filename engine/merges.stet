// Decides when a merge may proceed. turns.stet decides which goes first, if several may.

part turns, proofs/merges

import ./layout { ArrowIndex, Layout, StepIndex, is_ascending }
import ./ready_runs { ReadyRuns }
import ./routes { Routes }
import ./tokens { Entry, Id, Reminder, Run, Runs, Token, Tokens }

// A merge that has a token on at least one input. `filled` has the oldest token on each such input,
// and those are the ones that the merge joins. Any others wait for its next turn. Each run of a
// subprocess or an item has merges of its own.
pub data Merge { step: StepIndex, within: Run?, filled: Map<ArrowIndex, Id> }

// A merge's inputs, by whether they have a token.
data Inputs { merge: StepIndex, empty: List<ArrowIndex>, filled: List<ArrowIndex> }

// The routes to a merge's empty inputs, and those to its filled ones.
data Approaches { empty: Routes, filled: Routes }

// What one report has found out about inclusive merges. Each one that waits is asked again whenever
// another proceeds, so without this, freeing a chain of them would take time in the cube of their
// number.
pub type Memo {
  approaches: Map<Inputs, Approaches>,
  last_awaited: Map<(StepIndex, Run?), Id>,  // This only says where to look first.
}

pub fn Memo.new() -> Memo { Memo { approaches: Map(), last_awaited: Map() } }

pub spec fn Memo.is_true_of(self, layout: Layout) -> Bool {
  opaque

  every inputs, approaches in @approaches { inputs.has_approaches(layout, approaches) }
}

// Whether a token is on one of the inputs of the merge at `step`, in the run `within`.
pub spec fn is_filled(tokens: Tokens, step: StepIndex, within: Run?, input: ArrowIndex) -> Bool {
  any _, token in tokens.by_id {
    token.step == step and token.within == within and token.input == input
  }
}

// The rule for an inclusive merge: it waits for a token that could reach one of its empty inputs,
// and none of its filled ones. Tokens in an inner chart count through the token at its
// subprocess or for-each step.
pub spec fn waits_for(
  layout: Layout,
  tokens: Tokens,
  step: StepIndex,
  within: Run?,
  id: Id,
) -> Bool {
  tokens.by_id.get(id) is some(token)
    and token.within == within
    and step < layout.steps.size
    and (any input in layout.steps[step].inputs {
      not is_filled(tokens, step, within, input)
        and routes.token_could_reach(layout, tokens, Entry { key: id, value: token }, step, input)
    })
    and not any input in layout.steps[step].inputs {
      is_filled(tokens, step, within, input)
        and routes.token_could_reach(layout, tokens, Entry { key: id, value: token }, step, input)
    }
}

// Whether a merge that has a token may proceed.
pub spec fn may_proceed(layout: Layout, tokens: Tokens, step: StepIndex, within: Run?) -> Bool {
  opaque

  if step >= layout.steps.size { return false }
  if layout.steps[step].kind is :inclusive {
    not any id, _ in tokens.by_id { waits_for(layout, tokens, step, within, id) }
  } else {
    every input in layout.steps[step].inputs { is_filled(tokens, step, within, input) }
  }
}

// Whether every token that's at a merge has to wait there.
pub spec fn none_may_proceed(layout: Layout, tokens: Tokens) -> Bool {
  every _, token in tokens.by_id {
    token.input is none or not may_proceed(layout, tokens, token.step, token.within)
  }
}

// Whether `filled` has the oldest token from each filled input, and nothing else.
pub spec fn Merge.matches(self, tokens: Tokens) -> Bool {
  (every input, id in @filled {
    tokens.by_id.get(id) is some(token)
      and token.step == @step
      and token.within == @within
      and token.input == input
  })
    and every id, token in tokens.by_id {
      if token.step == @step and token.within == @within and token.input is some(input) {
        @filled.get(input) is some(oldest) and Int(oldest) <= Int(id)
      }
    }
}

// The merges where tokens are waiting, in no special order.
fn holding_tokens(tokens: Tokens) -> List<Merge> {
  claim every merge in result { merge.matches(tokens) and not merge.filled.is_empty() }
  claim every _, token in tokens.by_id {
    token.input is none
      or any merge in result { merge.step == token.step and merge.within == token.within }
  }

  var merges = Map<(StepIndex, Run?), Merge>()
  for id, token in tokens.by_id {
    invariant every key, merge in merges {
      key == (merge.step, merge.within) and not merge.filled.is_empty()
    }

    invariant every _, merge in merges {
      every input, first in merge.filled {
        tokens.by_id.get(first) is some(other)
          and other.step == merge.step
          and other.within == merge.within
          and other.input == input
      }
    }

    invariant every seen, other in tokens.by_id {
      if not _rest.has(seen) and other.input is some(input) {
        merges.get((other.step, other.within)) is some(merge)
          and merge.filled.get(input) is some(oldest)
          and Int(oldest) <= Int(seen)
      }
    }

    invariant every _, merge in merges {
      every _, oldest in merge.filled { not _rest.has(oldest) }
    }

    invariant every seen, _ in tokens.by_id {
      _rest.has(seen) or every later, _ in _rest { Int(seen) < Int(later) }
    }

    input = token.input else continue
    Token { step, within, .. } = token
    edit merge = merges.get_or_insert((step, within), Merge { step, within, filled: Map() })
    if not merge.filled.has(input) { merge.filled[input] = id }
  }

  merges.values()
}

// Whether a parallel merge may proceed.
fn Merge.is_full(self, layout: Layout, tokens: Tokens) -> Bool {
  proved require @matches(tokens), @step < layout.steps.size, not @is_inclusive(layout)
  claim never panics
  claim result == may_proceed(layout, tokens, @step, @within)

  layout.steps[@step].inputs.all(input => @filled.has(input))
}

// Whether an inclusive merge may proceed. `peers` are the tokens in its run, oldest first.
fn Merge.waits_for_none(
  self,
  layout: Layout,
  tokens: Tokens,
  peers: [Entry],
  edit memo: Memo,
) -> Bool {
  proved require @matches(tokens), @step < layout.steps.size, @is_inclusive(layout)
  proved require tokens.are_on(layout), tokens.are_of_run(peers, @within), memo.is_true_of(layout)
  claim never panics
  claim memo.is_true_of(layout)
  claim result == may_proceed(layout, tokens, @step, @within)

  proof unfold may_proceed(layout, tokens, @step, @within)
  if peers.all(peer => peer.value.step == @step) { return true }

  inputs = @inputs(layout)
  prove every input in inputs.empty { input < layout.arrows.size }
  prove every input in inputs.filled { input < layout.arrows.size }
  if not memo.approaches.has(inputs) { memo.approaches[inputs] = inputs.approaches(layout) }

  approaches = memo.approaches[inputs]
  prove every input in layout.steps[@step].inputs {
    @filled.has(input) == is_filled(tokens, @step, @within, input)
  }

  prove every peer in peers {
    waits_for(layout, tokens, @step, @within, peer.key) == approaches.awaits(layout, tokens, peer)
  }

  last = memo.last_awaited.get((@step, @within)) else Id(0)
  awaited = find_awaited(layout, tokens, peers, approaches, last) else return true
  if awaited.key != last { memo.last_awaited[(@step, @within)] = awaited.key }
  false
}

// Finds a token that an inclusive merge waits for. Those older than `last` have already been passed
// over, so they're tried only if no other is.
fn find_awaited(
  layout: Layout,
  tokens: Tokens,
  peers: [Entry],
  approaches: Approaches,
  last: Id,
) -> Entry? {
  proved require every peer in peers { peer.value.step < layout.steps.size }
  proved require approaches.are_true_of(layout)
  claim never panics
  claim if result is some(found) {
    peers.has(found) and approaches.awaits(layout, tokens, found)
  } else {
    every peer in peers { not approaches.awaits(layout, tokens, peer) }
  }

  from = peers.partition_point(peer => Int(peer.key) < Int(last))
  peers[from..].first_where(peer => approaches.is_awaited(layout, tokens, peer))
    else peers[..from].first_where(peer => approaches.is_awaited(layout, tokens, peer))
}

fn Merge.inputs(self, layout: Layout) -> Inputs {
  inputs = layout.steps[@step].inputs
  Inputs {
    merge: @step,
    empty: inputs.filter(input => not @filled.has(input)),
    filled: inputs.filter(input => @filled.has(input)),
  }
}

fn Inputs.approaches(self, layout: Layout) -> Approaches {
  proved require every input in @empty + @filled { input < layout.arrows.size }
  proved require is_ascending(@empty) and is_ascending(@filled)
  claim never panics
  claim @has_approaches(layout, result)

  Approaches { empty: Routes(layout, @merge, @empty), filled: Routes(layout, @merge, @filled) }
}

spec fn Inputs.has_approaches(self, layout: Layout, approaches: Approaches) -> Bool {
  approaches.empty.are_to(layout, @merge, @empty)
    and approaches.filled.are_to(layout, @merge, @filled)
}

spec fn Approaches.are_true_of(self, layout: Layout) -> Bool {
  @empty.are_to(layout, @empty.merge, @empty.inputs)
    and @filled.are_to(layout, @filled.merge, @filled.inputs)
}

spec fn Approaches.awaits(self, layout: Layout, tokens: Tokens, peer: Entry) -> Bool {
  routes.token_could_reach_any(layout, tokens, peer, @empty.merge, @empty.inputs)
    and not routes.token_could_reach_any(layout, tokens, peer, @filled.merge, @filled.inputs)
}

// Whether an inclusive merge waits for a token in its run. It doesn't for one that could reach a
// filled input, since that belongs to the merge's next turn.
fn Approaches.is_awaited(self, layout: Layout, tokens: Tokens, peer: Entry) -> Bool {
  proved require @are_true_of(layout)
  proved require peer.value.step < layout.steps.size
  claim never panics
  claim result == @awaits(layout, tokens, peer)

  @empty.are_open_to(layout, tokens, peer) and not @filled.are_open_to(layout, tokens, peer)
}

// Each empty input that holds the merge up, with those of the tokens in its run that could fill it.
pub fn Merge.needs(
  self,
  layout: Layout,
  tokens: Tokens,
  peers: [Entry],
) -> List<(ArrowIndex, List<Id>)> {
  require peers.all(peer => peer.value.step < layout.steps.size)

  is_inclusive = @is_inclusive(layout)
  var candidates = copy peers
  if is_inclusive {
    approaches = @inputs(layout).approaches(layout)
    candidates.retain(peer => approaches.is_awaited(layout, tokens, peer))
  }

  var needs = List<(ArrowIndex, List<Id>)>()
  for input in layout.steps[@step].inputs {
    if @filled.has(input) { continue }
    to_input = Routes(layout, @step, [input])
    could_fill =
      candidates.filter(peer => to_input.are_open_to(layout, tokens, peer)).map(peer => peer.key)
    if not is_inclusive or not could_fill.is_empty() { needs.push((input, could_fill)) }
  }

  needs
}

fn Merge.is_inclusive(self, layout: Layout) -> Bool { layout.steps[@step].kind is :inclusive }
