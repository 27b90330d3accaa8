// The order in which merges go, when several may proceed. lead.stet can then hold back some of
// those that share a turn.

part of merges

// The order of runs, for merges. The newest token's runs go first, in the order of its list, and
// the outer chart goes last. So an inner chart's merges go before those around it, which may be
// waiting for a token to come out of it.
pub spec fn run_goes_before(a: Run?, b: Run?) -> Bool {
  first = a else return false
  second = b else return true
  if first.token != second.token { return Int(first.token) > Int(second.token) }
  second.item is some(later) and (first.item is not some(earlier) or earlier < later)
}

// Parallel merges go first, then those in the newest run, and then those that were added first.
// Of two of one kind that are in different items, neither goes first.
spec fn goes_before(layout: Layout, tokens: Tokens, a: Token, b: Token) -> Bool {
  a_is_inclusive = layout.steps.get(a.step)?.kind == :inclusive
  b_is_inclusive = layout.steps.get(b.step)?.kind == :inclusive
  if a_is_inclusive != b_is_inclusive { return b_is_inclusive }
  if a.within == b.within { return a.step < b.step }
  run_goes_before(a.within, b.within) and not tokens.are_apart(a.within, b.within)
}

// The order in which `waiting` lists merges, whatever their kinds and items.
spec fn Merge.is_listed_before(self, other: Merge) -> Bool {
  if @within == other.within { @step < other.step } else { run_goes_before(@within, other.within) }
}

// Whether it's the turn of the merge at `step` in the run `within`: it has a token, it may proceed,
// and no other that may goes before it.
pub spec fn is_next(layout: Layout, tokens: Tokens, step: StepIndex, within: Run?) -> Bool {
  has_token(tokens, step, within)
    and may_proceed(layout, tokens, step, within)
    and every _, other in tokens.by_id {
      if other.input is not none and may_proceed(layout, tokens, other.step, other.within) {
        not goes_before(layout, tokens, other, Token { step, within })
      }
    }
}

// Whether `turn` has only merges whose turn it is, once each, with the newest run first.
pub spec fn are_next(layout: Layout, tokens: Tokens, turn: [Merge]) -> Bool {
  (every merge in turn {
    merge.matches(tokens)
      and not merge.filled.is_empty()
      and is_next(layout, tokens, merge.step, merge.within)
  }) and have_newest_run_first(turn)
}

// Whether it also has all of them.
pub spec fn is_turn(layout: Layout, tokens: Tokens, turn: [Merge]) -> Bool {
  are_next(layout, tokens, turn) and every _, token in tokens.by_id {
    if is_next(layout, tokens, token.step, token.within) {
      any merge in turn { merge.step == token.step and merge.within == token.within }
    }
  }
}

// Whether these merges are each in a different run, and in the order of `run_goes_before`.
pub spec fn have_newest_run_first(turn: [Merge]) -> Bool {
  every later in 0..turn.size {
    every earlier in 0..later { run_goes_before(turn[earlier].within, turn[later].within) }
  }
}

spec fn has_token(tokens: Tokens, step: StepIndex, within: Run?) -> Bool {
  any _, token in tokens.by_id {
    token.step == step and token.within == within and token.input is not none
  }
}

// The merges where tokens are waiting. Those of the newest run come first, and each run's are in
// the order that they were added to the chart.
pub fn waiting(tokens: Tokens) -> List<Merge> {
  claim every merge in result { merge.matches(tokens) and not merge.filled.is_empty() }
  claim every _, token in tokens.by_id {
    token.input is none
      or any merge in result { merge.step == token.step and merge.within == token.within }
  }

  claim are_in_listed_order(result)

  sorted_for_listing(holding_tokens(tokens))
}

spec fn are_in_listed_order(merges: [Merge]) -> Bool {
  opaque

  every later in 0..merges.size {
    every earlier in 0..later { not merges[later].is_listed_before(merges[earlier]) }
  }
}

fn sorted_for_listing(take merges: List<Merge>) -> List<Merge> {
  proved require every merge in merges { merge.within is not some(run) or Int(run.token) > 0 }
  claim is_permutation(result, old merges) and are_in_listed_order(result)

  // Ids start at 1, so 0 puts the outer chart after every run.
  merges.sorted_by(
    merge => (-Int(merge.within?.token else Id(0)), item_order(merge.within), merge.step)
  )
}

fn item_order(within: Run?) -> Int {
  if within?.item is some(item) { item } else { -1 }
}

// The merges that should proceed next, if any may. Only one goes at a time, since the tokens that
// it sends on can hold up another. They can't in another item, so merges in different items share a
// turn, which saves a search for each. Parallel merges go first, as nothing can hold up a full one.
pub fn next_ready(layout: Layout, tokens: Tokens, edit memo: Memo) -> List<Merge> {
  proved require tokens.are_on(layout), memo.is_true_of(layout)
  claim never panics
  claim terminates
  claim memo.is_true_of(layout)
  claim if result.is_empty() { none_may_proceed(layout, tokens) }
  claim is_turn(layout, tokens, result)

  if tokens.by_id.all((_, token) => token.input is none) { return [] }

  merges = waiting(tokens)
  prove every merge in merges {
    merge.step < layout.steps.size and has_token(tokens, merge.step, merge.within)
  } by {
    // Without this, the proof takes a search that an importer's may not have time for.
    filled_has_a_token(layout, tokens, merge)
  }

  parallel = first_ready(layout, tokens, merges, :parallel, edit memo)
  if not parallel.is_empty() or not merges.any(merge => merge.is_inclusive(layout)) {
    proof first_ones_are_next(layout, tokens, merges, false, parallel)
    return parallel
  }

  inclusive = first_ready(layout, tokens, merges, :inclusive(tokens.by_run()), edit memo)
  proof first_ones_are_next(layout, tokens, merges, true, inclusive)
  inclusive
}

// A kind of merge, with what it takes to decide one. An inclusive merge looks at the tokens in its
// run, and grouping those is only worth it once no parallel merge can go.
type MergeKind = parallel | inclusive(Runs)

// Those `merges` of one kind that may proceed, and are in a different item from each earlier one
// that may.
fn first_ready(
  layout: Layout,
  tokens: Tokens,
  merges: [Merge],
  kind: MergeKind,
  edit memo: Memo,
) -> List<Merge> {
  proved require tokens.are_on(layout), memo.is_true_of(layout), are_listed(layout, tokens, merges)
  proved require kind is not :inclusive(runs) or tokens.are_grouped_in(runs)
  claim never panics
  claim memo.is_true_of(layout)
  claim are_first(layout, tokens, merges, kind is :inclusive(_), result)

  are_inclusive = kind is :inclusive(_)
  var turn = List<Merge>(), ready = ReadyRuns.new()
  for done, merge in merges {
    // `turn` is the answer for the merges so far, and `ready` has the runs of all that are ready.
    invariant are_first(layout, tokens, merges[..done], are_inclusive, turn)
    invariant ready.is_true_of(tokens) and every within: Run? {
      ready.holds_up(tokens, within)
        == is_held_up(layout, tokens, merges[..done], are_inclusive, within)
    }

    proof one_more_listed(layout, tokens, merges[..done], merge, are_inclusive, turn)
    if merge.is_inclusive(layout) != are_inclusive or ready.covers(tokens, merge.within) {
      continue
    }

    is_ready = match kind {
      :parallel => merge.is_full(layout, tokens)
      :inclusive(runs) => merge.waits_for_none(layout, tokens, runs[merge.within], edit memo)
    }

    if is_ready and ready.add(tokens, merge.within) { turn.push(merge) }
  }

  turn
}
