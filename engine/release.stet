// Frees the tokens that no longer have to wait, once no other is moving.

part of moves

// Ends the items that have no tokens left, and then frees the next tokens, if any may go. It's
// called only when all are at rest, so that a merge sees every token, and every choice that can be
// made has been.
fn Report.release(edit self, layout: Layout, edit tokens: Tokens, answers: any Answers) {
  proved require @is_true_of(layout, tokens, answers) and @trail.last.is_still()
  claim terminates
  claim @is_true_of(layout, tokens, answers) and @continues(old self) and @has_crossed()
  claim @leaving.size > 0 or is_settled(layout, tokens)

  // A batch only lasts until the next release, so it's taken whether or not it was skipped.
  if take @batch.take() is some(batch) and batch.was_skipped(layout, tokens, answers) {
    @start_next_batch(layout, edit tokens, batch, answers)
    return
  }

  end_items(layout, edit tokens, answers)
  @trail.add(layout, proof_only(@scene(tokens)), answers)
  @free_next(layout, edit tokens)
  @trail.add(layout, proof_only(@scene(tokens)), answers)
}

// Tokens whose inner charts are finished go first. If there are none, items start, and if none can,
// merges take a turn.
fn Report.free_next(edit self, layout: Layout, edit tokens: Tokens) {
  proved require is_sound(layout, tokens) and not has_empty_item(tokens)
  proved require @leaving.is_empty() and @batch is none and @memo.is_true_of(layout)
  claim never panics
  claim @memo.is_true_of(layout) and (@batch is not some(batch) or batch.is_true_of(layout, tokens))
  claim are_in_their_runs(layout, tokens, @leaving)
  claim is_safe_change(layout, old tokens, tokens)
  claim if @leaving.is_empty() {
    identical(tokens, old tokens) and is_settled(layout, tokens)
  } else {
    stops_waiting(layout, old tokens, tokens, @leaving.items())
  }

  proof unfinished_hosts_are_occupied(layout, tokens)
  finished = finished_hosts(layout, tokens)
  if not finished.is_empty() {
    leave_inner_charts(layout, edit tokens, edit @leaving, finished)
  } else if has_item_to_start(tokens) {
    @batch = start_items(layout, edit tokens, edit @leaving, tokens.openings())
  } else {
    var turn = merges.next_ready(layout, tokens, edit @memo)
    if turn.is_empty() { return }

    @lead.narrow(tokens, @limit.passes, edit turn)
    join(layout, edit tokens, edit @leaving, turn)
  }
}

// Sends on the tokens whose inner charts are finished.
fn leave_inner_charts(
  layout: Layout,
  edit tokens: Tokens,
  edit leaving: Deque<Token>,
  finished: [Id],
) {
  proved require is_sound(layout, tokens) and leaving.is_empty()
  proved require finished.size > 0 and are_the_finished(layout, tokens, finished)
  claim never panics
  claim are_in_their_runs(layout, tokens, leaving)
  claim is_safe_change(layout, old tokens, tokens)
  claim leaving.size > 0 and stops_waiting(layout, old tokens, tokens, leaving.items())

  for done, id in finished {
    invariant leaving.size == done
    invariant every at in 0..done { tokens.by_id.get(finished[at]) == leaving.items()[at] }

    leaving.push_back(tokens.by_id[id])
  }

  prove leaving.items()
    == tokens.by_id.entry_list()
      .filter(entry => is_finished(layout, tokens, entry.key))
      .map(entry => entry.value)
  use_up(layout, edit tokens, finished)
}

// Sends one token on from each of these merges, in place of those that it joins.
fn join(layout: Layout, edit tokens: Tokens, edit leaving: Deque<Token>, turn: [merges.Merge]) {
  proved require is_sound(layout, tokens) and leaving.is_empty()
  proved require merges.are_next(layout, tokens, turn)
  claim never panics
  claim are_in_their_runs(layout, tokens, leaving)
  claim is_safe_change(layout, old tokens, tokens) and tokens.next_id == old tokens.next_id
  claim leaving.size == turn.size
  claim merges_proceed(layout, old tokens, tokens, leaving.items())

  var joined = List<Id>()
  for done, merge in turn {
    invariant leaving.size == done and every at, token in leaving.items() {
      token == Token { step: turn[at].step, within: turn[at].within }
    }

    invariant are_in_their_runs(layout, tokens, leaving)
    invariant every id: Id {
      joined.has(id) == any merged in leaving.items() { is_joined(tokens, merged, id) }
    }

    filled = merge.filled.values()
    prove is_in_its_run(layout, tokens, tokens.by_id[filled[0]])
    proof joins_the_filled(tokens, merge, filled)
    joined.extend(filled)
    leaving.push_back(Token { step: merge.step, within: merge.within })
  }

  prove every id in joined {
    tokens.by_id.get(id) is some(token)
      and layout.steps.get(token.step)?.kind is some(:parallel | :inclusive)
  }

  use_up(layout, edit tokens, joined)
}

// Removes tokens that are moving on by themselves.
fn use_up(layout: Layout, edit tokens: Tokens, ids: [Id]) {
  proved require is_sound(layout, tokens)
  proved require every id in ids {
    tokens.by_id.get(id) is some(token)
      and not layout.is_task(token.step)
      and (not layout.has_inner_chart(token.step) or not is_occupied(tokens, id))
  }

  claim is_safe_change(layout, old tokens, tokens) and tokens.next_id == old tokens.next_id
  claim tokens.keeps_lists_of(old tokens)
  claim every id: Id {
    tokens.by_id.get(id) == if ids.has(id) { none } else { (old tokens).by_id.get(id) }
  }

  tokens.remove(Set.of(ids))
}

// The tokens whose inner charts have no tokens left in them, and no items to start.
fn finished_hosts(layout: Layout, tokens: Tokens) -> List<Id> {
  claim are_the_finished(layout, tokens, result)

  occupied = Set.of(tokens.by_id.filter_map((_, token) => token.host()))
  prove every id: Id { occupied.has(id) == is_occupied(tokens, id) }
  prove every id, token in tokens.by_id {
    has_finished(layout, tokens, occupied, id, token) == is_finished(layout, tokens, id)
  }

  finished = tokens.by_id.filter((id, token) => has_finished(layout, tokens, occupied, id, token))
  prove finished.entry_list()
      == tokens.by_id.entry_list().filter(entry => is_finished(layout, tokens, entry.key)) by {
    filter_same(
      tokens.by_id.entry_list(),
      entry => has_finished(layout, tokens, occupied, entry.key, entry.value),
      entry => is_finished(layout, tokens, entry.key),
    )
  }

  finished.keys()
}

spec fn are_the_finished(layout: Layout, tokens: Tokens, ids: [Id]) -> Bool {
  (every id: Id { ids.has(id) == is_finished(layout, tokens, id) })
    and ids
      == tokens.by_id.entry_list()
        .filter(entry => is_finished(layout, tokens, entry.key))
        .map(entry => entry.key)
}

fn has_finished(layout: Layout, tokens: Tokens, occupied: Set<Id>, id: Id, token: Token) -> Bool {
  layout.steps.get(token.step) is some(step)
    and step.kind.has_inner_chart()
    and not occupied.has(id)
    and not (tokens.lists.get(id) is some(list) and list.has_more_to_start())
}
