// Why the merges that `next_ready` picks from a sorted list are those whose turn it is.

part of merges

spec fn are_listed(layout: Layout, tokens: Tokens, merges: [Merge]) -> Bool {
  (every merge in merges {
    merge.matches(tokens)
      and not merge.filled.is_empty()
      and merge.step < layout.steps.size
      and has_token(tokens, merge.step, merge.within)
  }) and are_in_listed_order(merges)
}

proof fn filled_has_a_token(layout: Layout, tokens: Tokens, merge: Merge) {
  require tokens.are_on(layout), merge.matches(tokens), not merge.filled.is_empty()
  claim merge.step < layout.steps.size and has_token(tokens, merge.step, merge.within)

  // An importer's proof only finds the token if its input is named.
  input = merge.filled.keys()[0]
  prove merge.filled.has(input)
  prove tokens.by_id.get(merge.filled[input])
    == Token { step: merge.step, within: merge.within, input }
}

spec fn Merge.is_ready(self, layout: Layout, tokens: Tokens, is_inclusive: Bool) -> Bool {
  (layout.steps.get(@step)?.kind == :inclusive) == is_inclusive
    and may_proceed(layout, tokens, @step, @within)
}

// Whether one of `merges` is ready, and isn't in a different item from the run `within`.
spec fn is_held_up(
  layout: Layout,
  tokens: Tokens,
  merges: [Merge],
  are_inclusive: Bool,
  within: Run?,
) -> Bool {
  any other in merges {
    other.is_ready(layout, tokens, are_inclusive) and not tokens.are_apart(other.within, within)
  }
}

spec fn Merge.holds_up(self, tokens: Tokens, other: Merge) -> Bool {
  @is_listed_before(other) and not tokens.are_apart(@within, other.within)
}

// Whether `turn` has just the ready merges of one kind that no other holds up.
spec fn are_first(
  layout: Layout,
  tokens: Tokens,
  merges: [Merge],
  are_inclusive: Bool,
  turn: [Merge],
) -> Bool {
  opaque

  (every merge in turn {
    (any listed in merges { identical(listed, merge) })
      and merge.is_ready(layout, tokens, are_inclusive)
      and every other in merges {
        not (other.is_ready(layout, tokens, are_inclusive) and other.holds_up(tokens, merge))
      }
  })
    and have_newest_run_first(turn)
    and every merge in merges {
      if merge.is_ready(layout, tokens, are_inclusive) {
        turn.size > 0
          and ((any member in turn { member.within == merge.within and member.step == merge.step })
            or any other in merges {
              other.is_ready(layout, tokens, are_inclusive) and other.holds_up(tokens, merge)
            })
      }
    }
}

proof fn first_ones_are_next(
  layout: Layout,
  tokens: Tokens,
  merges: [Merge],
  are_inclusive: Bool,
  turn: [Merge],
) {
  require are_listed(layout, tokens, merges), are_first(layout, tokens, merges, are_inclusive, turn)
  require every _, token in tokens.by_id {
    token.input is none
      or any merge in merges { merge.step == token.step and merge.within == token.within }
  }

  require if are_inclusive {
    every merge in merges { not merge.is_ready(layout, tokens, false) }
  } else {
    turn.size > 0 or every merge in merges { not merge.is_ready(layout, tokens, true) }
  }

  claim is_turn(layout, tokens, turn)
  claim if turn.size == 0 { none_may_proceed(layout, tokens) }

  // Each merge that may proceed is in the turn, or another goes before it. The inner steps keep
  // this short enough for a program that imports the package to prove.
  prove every merge in merges {
    if is_next(layout, tokens, merge.step, merge.within) {
      any member in turn { member.step == merge.step and member.within == merge.within }
    }
  } by {
    // A merge whose turn it is has the kind that was looked at,
    prove not is_next(layout, tokens, merge.step, merge.within)
      or merge.is_ready(layout, tokens, are_inclusive)
    prove every other in merges {
      if other.is_ready(layout, tokens, are_inclusive)
          and merge.is_ready(layout, tokens, are_inclusive)
          and other.holds_up(tokens, merge) {
        not is_next(layout, tokens, merge.step, merge.within)
      }
    } by {
      // and nothing holds it up.
      holding_up_is_going_before(layout, tokens, other, merge, are_inclusive)
    }
  }
}

proof fn holding_up_is_going_before(
  layout: Layout,
  tokens: Tokens,
  first: Merge,
  second: Merge,
  are_inclusive: Bool,
) {
  require first.is_ready(layout, tokens, are_inclusive),
    second.is_ready(layout, tokens, are_inclusive)
  require first.holds_up(tokens, second)
  require has_token(tokens, first.step, first.within)
  claim not is_next(layout, tokens, second.step, second.within)
}

// A merge only sees the tokens in its own run.
pub proof fn same_tokens_decide_alike(
  layout: Layout,
  tokens: Tokens,
  same: Tokens,
  step: StepIndex,
  within: Run?,
) {
  require every id, token in tokens.by_id { token.within != within or same.by_id.get(id) == token }
  require every id, token in same.by_id { token.within != within or tokens.by_id.get(id) == token }
  require every reminder: Reminder {
    if tokens.by_id.get(reminder.token) is some(token) and token.within == within {
      same.spent.has(reminder) == tokens.spent.has(reminder)
    }
  }

  claim may_proceed(layout, same, step, within) == may_proceed(layout, tokens, step, within)

  prove every input: ArrowIndex {
    is_filled(same, step, within, input) == is_filled(tokens, step, within, input)
  }

  prove every id: Id {
    waits_for(layout, same, step, within, id) == waits_for(layout, tokens, step, within, id)
  }
}

// A merge that is listed next either joins the turn, or is behind an earlier one.
proof fn one_more_listed(
  layout: Layout,
  tokens: Tokens,
  earlier: [Merge],
  merge: Merge,
  are_inclusive: Bool,
  turn: [Merge],
) {
  require are_first(layout, tokens, earlier, are_inclusive, turn)
  require every other in earlier { not merge.is_listed_before(other) }

  joins = merge.is_ready(layout, tokens, are_inclusive)
    and not is_held_up(layout, tokens, earlier, are_inclusive, merge.within)
  claim are_first(
    layout,
    tokens,
    earlier + [merge],
    are_inclusive,
    if joins { turn + [merge] } else { turn },
  )

  if joins {
    prove every member in turn { run_goes_before(member.within, merge.within) }
  }
}
