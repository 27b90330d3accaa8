// Reads the list of each token at a for-each step, and starts and ends its items. Those only start
// or end when no token is moving, so all the work that's inside a list is among the resting tokens.

part of moves

// Reads the list for a token that is crossing `arrow`, if that leads to a for-each step.
fn list_on_arrival(
  layout: Layout,
  tokens: Tokens,
  arrow: ArrowIndex,
  within: Run?,
  answers: any Answers,
) -> ItemList? {
  claim is_read(layout, tokens, arrow, within, result, answers)

  step = layout.arrows[arrow].to
  :for_each(limit, _) = layout.steps[step].kind else return none
  texts = answers.list_at(step, tokens, within) else panic("a for-each step has a list")
  ItemList.new(texts, limit)
}

// Starts every item that there's room for, with a token that leaves the inner chart's start.
fn start_items(
  layout: Layout,
  edit tokens: Tokens,
  edit leaving: Deque<Token>,
  take openings: List<Opening>,
) -> Batch {
  proved require is_sound(layout, tokens) and leaving.is_empty()
  proved require not has_empty_item(tokens) and are_next_to_start(layout, tokens, openings)
  claim never panics
  claim are_in_their_runs(layout, tokens, leaving)
  claim is_safe_change(layout, old tokens, tokens)
  claim items_start(layout, old tokens, tokens, leaving.items())
  claim leaving.size > 0 and stops_waiting(layout, old tokens, tokens, leaving.items())
  claim result.is_true_of(layout, tokens)

  runs = tokens.start_items(openings)
  proof new_items_are_empty(layout, old tokens, tokens, openings)
  for done, run in runs {
    invariant leaving.size == done and every at, token in leaving.items() {
      token.within == runs[at] and token.input is none and starts_its_run(layout, tokens, token)
    }

    start = layout.start_of(tokens.by_id[run.token].step)
    leaving.push_back(Token { step: start, within: run })
  }

  prove every id, list in (old tokens).lists {
    list.room() <= 0 or runs.has(Run { token: id, item: list.started })
  }

  Batch { openings, next_id: tokens.next_id }
}

// Whether the next thing to do is to start the items in these openings.
spec fn are_next_to_start(layout: Layout, tokens: Tokens, openings: [Opening]) -> Bool {
  has_room(tokens)
    and tokens.has_openings(openings)
    and every id, _ in tokens.by_id { not is_finished(layout, tokens, id) }
}

// Ends the items in whose runs no tokens remain, and drops the rest of each list that has then had
// enough. It looks at every token.
fn end_items(layout: Layout, edit tokens: Tokens, answers: any Answers) {
  proved require is_sound(layout, tokens)
  claim terminates
  claim is_safe_change(layout, old tokens, tokens) and not has_empty_item(tokens)
  claim if has_empty_item(old tokens) {
    items_end(layout, old tokens, tokens, answers)
  } else {
    identical(tokens, old tokens)
  }

  if tokens.lists.is_empty() { return }

  occupied = occupied_runs(tokens)
  if not has_idle_item(tokens, occupied) { return }

  var satisfied = Set<Id>()
  for id, list in tokens.lists {
    invariant every other: Id {
      satisfied.has(other)
        == (not _rest.has(other) and has_had_enough(layout, tokens, other, answers))
    }

    if layout.steps[tokens.by_id[id].step].kind is not :for_each(_, true) { continue }
    busy = list.running.count(item => occupied.has(Run { token: id, item }))
    prove busy == list.running.count(item => has_tokens(tokens, Run { token: id, item }))
    if ask_enough(layout, tokens, id, busy, answers) { satisfied.add(id) }
  }

  prove every id: Id {
    tokens.is_within_any(id, satisfied) == is_cut_short(layout, tokens, id, answers)
  }

  spec before = tokens
  if not satisfied.is_empty() { tokens.drop_lists(satisfied) }
  prove every id: Id {
    tokens.by_id.get(id)
      == if is_cut_short(layout, before, id, answers) { none } else { before.by_id.get(id) }
  }

  prove every id, _ in tokens.by_id {
    identical(tokens.lists.get(id), if satisfied.has(id) { none } else { before.lists.get(id) })
  }

  tokens.end_items(occupied)
  prove items_end(layout, before, tokens, answers) by {
    unfold items_end(layout, before, tokens, answers)
  }

  proof ending_is_safe(layout, before, tokens, answers)
}

// Asks a token's "enough" once for each of its items that is ending. `busy` others are running.
fn ask_enough(layout: Layout, tokens: Tokens, id: Id, busy: Int, answers: any Answers) -> Bool {
  proved require is_sound(layout, tokens) and tokens.lists.has(id)
  proved require busy
    == tokens.lists[id].running.count(item => has_tokens(tokens, Run { token: id, item }))
  claim result == has_had_enough(layout, tokens, id, answers)

  token = tokens.by_id[id]
  if layout.steps[token.step].kind is not :for_each(_, true) { return false }

  list = tokens.lists[id]
  proof unfold has_had_enough(layout, tokens, id, answers)
  first = list.started - list.running.size
  for earlier in first..list.started - busy {
    invariant every asked: Tally {
      if first < asked.ended <= earlier and asked.total == list.texts.size {
        answers.is_enough(token.step, asked, tokens, token.within) != true
      }
    }

    tally = Tally { ended: earlier + 1, total: list.texts.size }
    if answers.is_enough(token.step, tally, tokens, token.within) == true { return true }
  }

  false
}

fn occupied_runs(tokens: Tokens) -> Set<Run> {
  claim every run: Run { result.has(run) == has_tokens(tokens, run) }

  Set.of(tokens.by_id.filter_map((_, token) => token.within))
}

fn has_idle_item(tokens: Tokens, occupied: Set<Run>) -> Bool {
  proved require every run: Run { occupied.has(run) == has_tokens(tokens, run) }
  claim result == has_empty_item(tokens)

  tokens.lists.any((token, list) => list.running.any(item => not occupied.has(Run { token, item })))
}

fn has_item_to_start(tokens: Tokens) -> Bool {
  claim result == has_room(tokens)

  tokens.lists.any((_, list) => list.may_start_next())
}
