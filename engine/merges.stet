// Decides when a merge may proceed.

part proofs/merges

import ./layout { ArrowIndex, Layout, StepIndex, is_ascending }
import ./ready_runs { ReadyRuns }
import ./routes { Routes }
import ./tokens { Entry, Id, Reminder, Run, Runs, Token, Tokens }

// A merge that has a token on at least one input. `filled` has the oldest token on each such input,
// and those are the ones that the merge joins. Any others wait for its next turn. Each run of a
// subprocess or an item has merges of its own.
pub data Merge { step: StepIndex, within: Run?, filled: Map<ArrowIndex, Id> }

// A merge's inputs, by whether they have a token.
data Inputs { merge: StepIndex, empty: List<ArrowIndex>, filled: List<ArrowIndex> }

// The routes to a merge's empty inputs, and those to its filled ones.
data Approaches { empty: Routes, filled: Routes }

// What one report has found out about inclusive merges. Each one that waits is asked again whenever
// another proceeds, so without this, freeing a chain of them would take time in the cube of their
// number.
pub type Memo {
  approaches: Map<Inputs, Approaches>,
  last_awaited: Map<(StepIndex, Run?), Id>,  // This only says where to look first.
}

pub fn Memo.new() -> Memo { Memo { approaches: Map(), last_awaited: Map() } }

pub spec fn Memo.is_true_of(self, layout: Layout) -> Bool {
  opaque

  every inputs, approaches in @approaches { inputs.has_approaches(layout, approaches) }
}

// Whether a token is on one of the inputs of the merge at `step`, in the run `within`.
pub spec fn is_filled(tokens: Tokens, step: StepIndex, within: Run?, input: ArrowIndex) -> Bool {
  any _, token in tokens.by_id {
    token.step == step and token.within == within and token.input == input
  }
}

// The rule for an inclusive merge: it waits for a token that could reach one of its empty inputs,
// and none of its filled ones. Tokens inside a subprocess count through the token at that
// subprocess.
pub spec fn waits_for(
  layout: Layout,
  tokens: Tokens,
  step: StepIndex,
  within: Run?,
  id: Id,
) -> Bool {
  tokens.by_id.get(id) is some(token)
    and token.within == within
    and step < layout.steps.size
    and (any input in layout.steps[step].inputs {
      not is_filled(tokens, step, within, input)
        and routes.token_could_reach(layout, tokens, Entry { key: id, value: token }, step, input)
    })
    and not any input in layout.steps[step].inputs {
      is_filled(tokens, step, within, input)
        and routes.token_could_reach(layout, tokens, Entry { key: id, value: token }, step, input)
    }
}

// Whether a merge that has a token may proceed.
pub spec fn may_proceed(layout: Layout, tokens: Tokens, step: StepIndex, within: Run?) -> Bool {
  opaque

  if step >= layout.steps.size { return false }
  if layout.steps[step].kind is :inclusive {
    not any id, _ in tokens.by_id { waits_for(layout, tokens, step, within, id) }
  } else {
    every input in layout.steps[step].inputs { is_filled(tokens, step, within, input) }
  }
}

// Whether every token that's at a merge has to wait there.
pub spec fn none_may_proceed(layout: Layout, tokens: Tokens) -> Bool {
  every _, token in tokens.by_id {
    token.input is none or not may_proceed(layout, tokens, token.step, token.within)
  }
}

// Whether it's the turn of the merge at `step` in the run `within`: it has a token, it may proceed,
// and no other that may goes before it.
pub spec fn is_next(layout: Layout, tokens: Tokens, step: StepIndex, within: Run?) -> Bool {
  has_token(tokens, step, within)
    and may_proceed(layout, tokens, step, within)
    and every _, other in tokens.by_id {
      if other.input is not none and may_proceed(layout, tokens, other.step, other.within) {
        not goes_before(layout, tokens, other, Token { step, within })
      }
    }
}

// Whether `turn` has only merges whose turn it is, once each, with the newest run first.
pub spec fn are_next(layout: Layout, tokens: Tokens, turn: [Merge]) -> Bool {
  (every merge in turn {
    merge.matches(tokens)
      and not merge.filled.is_empty()
      and is_next(layout, tokens, merge.step, merge.within)
  }) and have_newest_run_first(turn)
}

// Whether it also has all of them.
pub spec fn is_turn(layout: Layout, tokens: Tokens, turn: [Merge]) -> Bool {
  are_next(layout, tokens, turn) and every _, token in tokens.by_id {
    if is_next(layout, tokens, token.step, token.within) {
      any merge in turn { merge.step == token.step and merge.within == token.within }
    }
  }
}

// Whether these merges are each in a different run, and in the order of `run_goes_before`.
pub spec fn have_newest_run_first(turn: [Merge]) -> Bool {
  every later in 0..turn.size {
    every earlier in 0..later { run_goes_before(turn[earlier].within, turn[later].within) }
  }
}

// The newest token's runs go first, in the order of its list, and the outer chart goes last.
pub spec fn run_goes_before(a: Run?, b: Run?) -> Bool {
  first = a else return false
  second = b else return true
  if first.token != second.token { return Int(first.token) > Int(second.token) }
  second.item is some(later) and (first.item is not some(earlier) or earlier < later)
}

spec fn has_token(tokens: Tokens, step: StepIndex, within: Run?) -> Bool {
  any _, token in tokens.by_id {
    token.step == step and token.within == within and token.input is not none
  }
}

// Parallel merges go first, then those in the newest run, and then those that were added first.
// Of two of one kind that are in different items, neither goes first.
spec fn goes_before(layout: Layout, tokens: Tokens, a: Token, b: Token) -> Bool {
  a_is_inclusive = layout.steps.get(a.step)?.kind == :inclusive
  b_is_inclusive = layout.steps.get(b.step)?.kind == :inclusive
  if a_is_inclusive != b_is_inclusive { return b_is_inclusive }
  if a.within == b.within { return a.step < b.step }
  run_goes_before(a.within, b.within) and not tokens.are_apart(a.within, b.within)
}

// Whether `filled` has the oldest token from each filled input, and nothing else.
pub spec fn Merge.matches(self, tokens: Tokens) -> Bool {
  (every input, id in @filled {
    tokens.by_id.get(id) is some(token)
      and token.step == @step
      and token.within == @within
      and token.input == input
  })
    and every id, token in tokens.by_id {
      if token.step == @step and token.within == @within and token.input is some(input) {
        @filled.get(input) is some(oldest) and Int(oldest) <= Int(id)
      }
    }
}

// The merges where tokens are waiting, in the chart's order. A subprocess's merges come before
// those around it, whose `within` is older, since they may let a token out of it.
pub fn waiting(tokens: Tokens) -> List<Merge> {
  claim every merge in result { merge.matches(tokens) and not merge.filled.is_empty() }
  claim every _, token in tokens.by_id {
    token.input is none
      or any merge in result { merge.step == token.step and merge.within == token.within }
  }

  claim every later in 0..result.size {
    every earlier in 0..later { not result[later].is_listed_before(result[earlier]) }
  }

  var merges = Map<(StepIndex, Run?), Merge>()
  for id, token in tokens.by_id {
    invariant every key, merge in merges {
      key == (merge.step, merge.within) and not merge.filled.is_empty()
    }

    invariant every _, merge in merges {
      every input, first in merge.filled {
        tokens.by_id.get(first) is some(other)
          and other.step == merge.step
          and other.within == merge.within
          and other.input == input
      }
    }

    invariant every seen, other in tokens.by_id {
      if not _rest.has(seen) and other.input is some(input) {
        merges.get((other.step, other.within)) is some(merge)
          and merge.filled.get(input) is some(oldest)
          and Int(oldest) <= Int(seen)
      }
    }

    invariant every _, merge in merges {
      every _, oldest in merge.filled { not _rest.has(oldest) }
    }

    invariant every seen, _ in tokens.by_id {
      _rest.has(seen) or every later, _ in _rest { Int(seen) < Int(later) }
    }

    input = token.input else continue
    Token { step, within, .. } = token
    edit merge = merges.get_or_insert((step, within), Merge { step, within, filled: Map() })
    if not merge.filled.has(input) { merge.filled[input] = id }
  }

  merges.values().sorted_by(
    merge => (-Int(merge.within?.token else Id(0)), item_order(merge.within), merge.step)
  )
}

fn item_order(within: Run?) -> Int {
  if within?.item is some(item) { item } else { -1 }
}

spec fn Merge.is_listed_before(self, other: Merge) -> Bool {
  run = Int(@within?.token else Id(0))
  other_run = Int(other.within?.token else Id(0))
  if run != other_run { return run > other_run }
  if item_order(@within) != item_order(other.within) {
    return item_order(@within) < item_order(other.within)
  }

  @step < other.step
}

// The merges that should proceed next, if any may. Only one goes at a time, since the tokens that
// it sends on can hold up another. They can't in another item, so merges in different items share a
// turn, which saves a search for each. Parallel merges go first, as nothing can hold up a full one.
pub fn next_ready(layout: Layout, tokens: Tokens, edit memo: Memo) -> List<Merge> {
  proved require tokens.are_on(layout), memo.is_true_of(layout)
  claim never panics
  claim terminates
  claim memo.is_true_of(layout)
  claim if result.is_empty() { none_may_proceed(layout, tokens) }
  claim is_turn(layout, tokens, result)

  if tokens.by_id.all((_, token) => token.input is none) { return [] }

  merges = waiting(tokens)
  prove every merge in merges {
    merge.step < layout.steps.size and has_token(tokens, merge.step, merge.within)
  }

  parallel = first_ready(layout, tokens, merges, none, edit memo)
  if not parallel.is_empty() or not merges.any(merge => merge.is_inclusive(layout)) {
    proof first_ones_are_next(layout, tokens, merges, false, parallel)
    return parallel
  }

  inclusive = first_ready(layout, tokens, merges, tokens.by_run(), edit memo)
  proof first_ones_are_next(layout, tokens, merges, true, inclusive)
  inclusive
}

// Those of `merges` that may proceed, and are in a different item from each earlier one that may.
// With `runs`, it looks at the inclusive ones, and otherwise at the parallel ones.
fn first_ready(
  layout: Layout,
  tokens: Tokens,
  merges: [Merge],
  runs: Runs?,
  edit memo: Memo,
) -> List<Merge> {
  proved require tokens.are_on(layout), memo.is_true_of(layout), are_listed(layout, tokens, merges)
  proved require runs is not some(grouped) or tokens.are_grouped_in(grouped)
  claim never panics
  claim memo.is_true_of(layout)
  claim are_first(layout, tokens, merges, runs is not none, result)

  var turn = List<Merge>(), ready = ReadyRuns.new()
  for done, merge in merges {
    // `turn` is the answer for the merges so far, and `ready` has the runs of all that are ready.
    invariant are_first(layout, tokens, merges[..done], runs is not none, turn)
    invariant ready.is_true_of(tokens) and every within: Run? {
      ready.holds_up(tokens, within)
        == is_held_up(layout, tokens, merges[..done], runs is not none, within)
    }

    proof one_more_listed(layout, tokens, merges[..done], merge, runs is not none, turn)
    if merge.is_inclusive(layout) != (runs is not none) or ready.covers(tokens, merge.within) {
      continue
    }

    is_ready = match runs {
      some(grouped) => merge.waits_for_none(layout, tokens, grouped[merge.within], edit memo)
      none => merge.is_full(layout, tokens)
    }

    if is_ready and ready.add(tokens, merge.within) { turn.push(merge) }
  }

  turn
}

// Whether a parallel merge may proceed.
fn Merge.is_full(self, layout: Layout, tokens: Tokens) -> Bool {
  proved require @matches(tokens), @step < layout.steps.size, not @is_inclusive(layout)
  claim never panics
  claim result == may_proceed(layout, tokens, @step, @within)

  layout.steps[@step].inputs.all(input => @filled.has(input))
}

// Whether an inclusive merge may proceed. `peers` are the tokens in its run, oldest first.
fn Merge.waits_for_none(
  self,
  layout: Layout,
  tokens: Tokens,
  peers: [Entry],
  edit memo: Memo,
) -> Bool {
  proved require @matches(tokens), @step < layout.steps.size, @is_inclusive(layout)
  proved require tokens.are_on(layout), tokens.are_of_run(peers, @within), memo.is_true_of(layout)
  claim never panics
  claim memo.is_true_of(layout)
  claim result == may_proceed(layout, tokens, @step, @within)

  proof unfold may_proceed(layout, tokens, @step, @within)
  if peers.all(peer => peer.value.step == @step) { return true }

  inputs = @inputs(layout)
  prove every input in inputs.empty { input < layout.arrows.size }
  prove every input in inputs.filled { input < layout.arrows.size }
  if not memo.approaches.has(inputs) { memo.approaches[inputs] = inputs.approaches(layout) }

  approaches = memo.approaches[inputs]
  prove every input in layout.steps[@step].inputs {
    @filled.has(input) == is_filled(tokens, @step, @within, input)
  }

  prove every peer in peers {
    waits_for(layout, tokens, @step, @within, peer.key) == approaches.awaits(layout, tokens, peer)
  }

  last = memo.last_awaited.get((@step, @within)) else Id(0)
  awaited = find_awaited(layout, tokens, peers, approaches, last) else return true
  if awaited.key != last { memo.last_awaited[(@step, @within)] = awaited.key }
  false
}

// Finds a token that an inclusive merge waits for. Those older than `last` have already been passed
// over, so they're tried only if no other is.
fn find_awaited(
  layout: Layout,
  tokens: Tokens,
  peers: [Entry],
  approaches: Approaches,
  last: Id,
) -> Entry? {
  proved require every peer in peers { peer.value.step < layout.steps.size }
  proved require approaches.are_true_of(layout)
  claim never panics
  claim if result is some(found) {
    peers.has(found) and approaches.awaits(layout, tokens, found)
  } else {
    every peer in peers { not approaches.awaits(layout, tokens, peer) }
  }

  from = peers.partition_point(peer => Int(peer.key) < Int(last))
  peers[from..].first_where(peer => approaches.is_awaited(layout, tokens, peer))
    else peers[..from].first_where(peer => approaches.is_awaited(layout, tokens, peer))
}

fn Merge.inputs(self, layout: Layout) -> Inputs {
  inputs = layout.steps[@step].inputs
  Inputs {
    merge: @step,
    empty: inputs.filter(input => not @filled.has(input)),
    filled: inputs.filter(input => @filled.has(input)),
  }
}

fn Inputs.approaches(self, layout: Layout) -> Approaches {
  proved require every input in @empty + @filled { input < layout.arrows.size }
  proved require is_ascending(@empty) and is_ascending(@filled)
  claim never panics
  claim @has_approaches(layout, result)

  Approaches { empty: Routes(layout, @merge, @empty), filled: Routes(layout, @merge, @filled) }
}

spec fn Inputs.has_approaches(self, layout: Layout, approaches: Approaches) -> Bool {
  approaches.empty.are_to(layout, @merge, @empty)
    and approaches.filled.are_to(layout, @merge, @filled)
}

spec fn Approaches.are_true_of(self, layout: Layout) -> Bool {
  @empty.are_to(layout, @empty.merge, @empty.inputs)
    and @filled.are_to(layout, @filled.merge, @filled.inputs)
}

spec fn Approaches.awaits(self, layout: Layout, tokens: Tokens, peer: Entry) -> Bool {
  routes.token_could_reach_any(layout, tokens, peer, @empty.merge, @empty.inputs)
    and not routes.token_could_reach_any(layout, tokens, peer, @filled.merge, @filled.inputs)
}

// Whether an inclusive merge waits for a token in its run. It doesn't for one that could reach a
// filled input, since that belongs to the merge's next turn.
fn Approaches.is_awaited(self, layout: Layout, tokens: Tokens, peer: Entry) -> Bool {
  proved require @are_true_of(layout)
  proved require peer.value.step < layout.steps.size
  claim never panics
  claim result == @awaits(layout, tokens, peer)

  @empty.are_open_to(layout, tokens, peer) and not @filled.are_open_to(layout, tokens, peer)
}

// Each empty input that holds the merge up, with those of the tokens in its run that could fill it.
pub fn Merge.needs(
  self,
  layout: Layout,
  tokens: Tokens,
  peers: [Entry],
) -> List<(ArrowIndex, List<Id>)> {
  require peers.all(peer => peer.value.step < layout.steps.size)

  is_inclusive = @is_inclusive(layout)
  var candidates = copy peers
  if is_inclusive {
    approaches = @inputs(layout).approaches(layout)
    candidates.retain(peer => approaches.is_awaited(layout, tokens, peer))
  }

  var needs = List<(ArrowIndex, List<Id>)>()
  for input in layout.steps[@step].inputs {
    if @filled.has(input) { continue }
    to_input = Routes(layout, @step, [input])
    could_fill =
      candidates.filter(peer => to_input.are_open_to(layout, tokens, peer)).map(peer => peer.key)
    if not is_inclusive or not could_fill.is_empty() { needs.push((input, could_fill)) }
  }

  needs
}

fn Merge.is_inclusive(self, layout: Layout) -> Bool { layout.steps[@step].kind is :inclusive }
