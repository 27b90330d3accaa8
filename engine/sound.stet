// The terms for where tokens may rest, and for when none of them can move. None of this is
// compiled.

part of moves

// Whether every token is somewhere that it can rest. In particular, none has outlived its run.
pub spec fn is_sound(layout: Layout, tokens: Tokens) -> Bool {
  (every _, token in tokens.by_id { may_rest(layout, tokens, token) })
    and every id, _ in tokens.lists {
      tokens.by_id.get(id) is some(token) and layout.is_for_each(token.step)
    }
}

// A token rests where work is done, or on an arrow into a merge. If that's in an inner chart, it
// belongs to a run of that chart which is still going.
spec fn may_rest(layout: Layout, tokens: Tokens, token: Token) -> Bool {
  is_in_its_run(layout, tokens, token) and match token.input {
    some(input) => layout.is_merge(token.step) and layout.enters(input, token.step)
    none => layout.steps[token.step].kind is :task | :timer(_) | :subprocess | :for_each(_, _)
  }
}

pub spec fn is_in_its_run(layout: Layout, tokens: Tokens, token: Token) -> Bool {
  token.step < layout.steps.size and match token.within {
    none => layout.steps[token.step].inside is none
    some(run) => tokens.by_id.get(run.token) is some(outer)
      and layout.steps[token.step].inside == outer.step
      and layout.has_inner_chart(outer.step)
      and layout.is_for_each(outer.step) == (run.item is not none)
      and (run.item is not some(item)
        or (tokens.lists.get(run.token) is some(list) and list.running.has(item)))
  }
}

// Whether nothing more can happen without a report.
pub spec fn is_settled(layout: Layout, tokens: Tokens) -> Bool {
  merges.none_may_proceed(layout, tokens)
    and not has_empty_item(tokens)
    and not has_room(tokens)
    and every id, token in tokens.by_id {
      not layout.has_inner_chart(token.step) or is_occupied(tokens, id)
    }
}

spec fn is_occupied(tokens: Tokens, id: Id) -> Bool {
  any _, token in tokens.by_id { token.host() == id }
}

spec fn has_tokens(tokens: Tokens, run: Run) -> Bool {
  any _, token in tokens.by_id { token.within == run }
}

// Whether some item is running, though no tokens remain in its run.
spec fn has_empty_item(tokens: Tokens) -> Bool {
  any id, list in tokens.lists {
    any item in list.running { not has_tokens(tokens, Run { token: id, item }) }
  }
}

// Whether some item could start.
spec fn has_room(tokens: Tokens) -> Bool {
  any _, list in tokens.lists { list.room() > 0 }
}

// What moving never does: leave a token without its run, use an id again, run an item again,
// change which reminders have gone off, or remove a task that no "enough" is around.
pub spec fn is_safe_change(layout: Layout, before: Tokens, after: Tokens) -> Bool {
  is_sound(layout, after)
    and after.follows(before)
    and after.keeps_reminders_of(before)
    and every id, token in before.by_id {
      not layout.is_task(token.step)
        or after.by_id.get(id) == token
        or layout.may_be_cut_short(token.step)
    }
}
