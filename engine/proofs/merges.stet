// Why the merges that `next_ready` picks from a sorted list are those whose turn it is.

part of merges

spec fn are_listed(layout: Layout, tokens: Tokens, merges: [Merge]) -> Bool {
  (every merge in merges {
    merge.matches(tokens)
      and not merge.filled.is_empty()
      and merge.step < layout.steps.size
      and has_token(tokens, merge.step, merge.within)
  })
    and every later in 0..merges.size {
      every earlier in 0..later { not merges[later].is_listed_before(merges[earlier]) }
    }
}

spec fn Merge.is_ready(self, layout: Layout, tokens: Tokens, is_inclusive: Bool) -> Bool {
  (layout.steps.get(@step)?.kind == :inclusive) == is_inclusive
    and may_proceed(layout, tokens, @step, @within)
}

spec fn Merge.age(self) -> Int { Int(@within?.token else Id(0)) }

// Whether `turn` has the first ready merge of one kind in each run of the newest token that has
// any.
spec fn are_first(
  layout: Layout,
  tokens: Tokens,
  merges: [Merge],
  are_inclusive: Bool,
  turn: [Merge],
) -> Bool {
  (every merge in turn {
    (any listed in merges { identical(listed, merge) })
      and merge.is_ready(layout, tokens, are_inclusive)
      and merge.age() == turn[0].age()
  })
    and are_in_item_order(turn)
    and every other in merges {
      if other.is_ready(layout, tokens, are_inclusive) {
        turn.size > 0
          and (other.age() < turn[0].age()
            or any merge in turn { merge.within == other.within and merge.step <= other.step })
      }
    }
}

proof fn first_ones_are_next(
  layout: Layout,
  tokens: Tokens,
  merges: [Merge],
  are_inclusive: Bool,
  turn: [Merge],
) {
  require are_listed(layout, tokens, merges), are_first(layout, tokens, merges, are_inclusive, turn)
  require every _, token in tokens.by_id {
    token.input is none
      or any merge in merges { merge.step == token.step and merge.within == token.within }
  }

  require if are_inclusive {
    every merge in merges { not merge.is_ready(layout, tokens, false) }
  } else {
    turn.size > 0 or every merge in merges { not merge.is_ready(layout, tokens, true) }
  }

  claim is_turn(layout, tokens, turn)
  claim if turn.size == 0 { none_may_proceed(layout, tokens) }
}
