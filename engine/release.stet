// Frees the tokens that no longer have to wait, once no other is moving.

part of moves

// Sets tokens moving that no longer have to wait. It's called only when all the others are at rest,
// so that a merge sees every token, and every choice that can be made has been.
fn release(
  layout: Layout,
  edit tokens: Tokens,
  edit traffic: Traffic,
  counted: Passes,
  edit memo: merges.Memo,
  edit batch: Batch,
) {
  proved require is_sound(layout, tokens) and traffic.leaving.is_empty() and memo.is_true_of(layout)
  proved require not has_empty_item(tokens)
  proved require batch.openings.is_empty() or batch.may_start(layout, tokens)
  claim never panics
  claim memo.is_true_of(layout) and batch.is_true_of(layout, tokens)
  claim are_in_their_runs(layout, tokens, traffic)
  claim is_safe_change(layout, old tokens, tokens)
  claim if traffic.leaving.is_empty() {
    identical(tokens, old tokens) and is_settled(layout, tokens)
  } else {
    stops_waiting(layout, old tokens, tokens, traffic.leaving.items())
  }

  if not batch.openings.is_empty() {
    prove tokens.lists[batch.openings[0].token].room() > 0
    start_items(layout, edit tokens, edit traffic, batch)
    return
  }

  proof unfinished_runs_are_occupied(layout, tokens)
  finished = finished_runs(layout, tokens)
  if not finished.is_empty() {
    for done, run in finished {
      invariant traffic.leaving.size == done
      invariant every at in 0..done {
        tokens.by_id.get(finished[at]) == traffic.leaving.items()[at]
      }

      traffic.leaving.push_back(tokens.by_id[run])
    }

    prove traffic.leaving.items()
      == tokens.by_id.entry_list()
        .filter(entry => is_finished(layout, tokens, entry.key))
        .map(entry => entry.value)
    use_up(layout, edit tokens, finished)
  } else if has_item_to_start(tokens) {
    batch = Batch { openings: tokens.openings(), next_id: tokens.next_id }
    start_items(layout, edit tokens, edit traffic, batch)
  } else {
    var turn = merges.next_ready(layout, tokens, edit memo)
    if turn.is_empty() { return }

    traffic.lead.narrow(tokens, counted, edit turn)
    join(layout, edit tokens, edit traffic, turn)
  }
}

// Sends one token on from each of these merges, in place of those that it joins.
fn join(layout: Layout, edit tokens: Tokens, edit traffic: Traffic, turn: [merges.Merge]) {
  proved require is_sound(layout, tokens) and traffic.leaving.is_empty()
  proved require merges.are_next(layout, tokens, turn)
  claim never panics
  claim are_in_their_runs(layout, tokens, traffic)
  claim is_safe_change(layout, old tokens, tokens) and tokens.next_id == old tokens.next_id
  claim traffic.leaving.size == turn.size
  claim merges_proceed(layout, old tokens, tokens, traffic.leaving.items())

  var joined = List<Id>()
  for done, merge in turn {
    invariant traffic.leaving.size == done and every at, token in traffic.leaving.items() {
      token == Token { step: turn[at].step, within: turn[at].within }
    }

    invariant are_in_their_runs(layout, tokens, traffic)
    invariant every id: Id {
      joined.has(id) == any merged in traffic.leaving.items() { is_joined(tokens, merged, id) }
    }

    filled = merge.filled.values()
    prove is_in_its_run(layout, tokens, tokens.by_id[filled[0]])
    proof joins_the_filled(tokens, merge, filled)
    joined.extend(filled)
    traffic.leaving.push_back(Token { step: merge.step, within: merge.within })
  }

  prove every id in joined {
    tokens.by_id.get(id) is some(token)
      and layout.steps.get(token.step)?.kind is some(:parallel | :inclusive)
  }

  use_up(layout, edit tokens, joined)
}

// Removes tokens that are moving on by themselves.
fn use_up(layout: Layout, edit tokens: Tokens, ids: [Id]) {
  proved require is_sound(layout, tokens)
  proved require every id in ids {
    tokens.by_id.get(id) is some(token)
      and not layout.is_task(token.step)
      and (not layout.has_inner_chart(token.step) or not is_occupied(tokens, id))
  }

  claim is_safe_change(layout, old tokens, tokens) and tokens.next_id == old tokens.next_id
  claim tokens.keeps_lists_of(old tokens)
  claim every id: Id {
    tokens.by_id.get(id) == if ids.has(id) { none } else { (old tokens).by_id.get(id) }
  }

  tokens.remove(Set.of(ids))
}

// The tokens whose inner charts have no tokens left in them, and no items to start.
fn finished_runs(layout: Layout, tokens: Tokens) -> List<Id> {
  claim every id: Id { result.has(id) == is_finished(layout, tokens, id) }
  claim result
    == tokens.by_id.entry_list()
      .filter(entry => is_finished(layout, tokens, entry.key))
      .map(entry => entry.key)

  occupied = Set.of(tokens.by_id.filter_map((_, token) => token.host()))
  prove every id: Id { occupied.has(id) == is_occupied(tokens, id) }
  prove every id, token in tokens.by_id {
    has_finished(layout, tokens, occupied, id, token) == is_finished(layout, tokens, id)
  }

  finished = tokens.by_id.filter((id, token) => has_finished(layout, tokens, occupied, id, token))
  prove finished.entry_list()
      == tokens.by_id.entry_list().filter(entry => is_finished(layout, tokens, entry.key)) by {
    filter_same(
      tokens.by_id.entry_list(),
      entry => has_finished(layout, tokens, occupied, entry.key, entry.value),
      entry => is_finished(layout, tokens, entry.key),
    )
  }

  finished.keys()
}

fn has_finished(layout: Layout, tokens: Tokens, occupied: Set<Id>, id: Id, token: Token) -> Bool {
  layout.steps.get(token.step) is some(step)
    and step.kind.has_inner_chart()
    and not occupied.has(id)
    and not (tokens.lists.get(id) is some(list) and list.has_more_to_start())
}
