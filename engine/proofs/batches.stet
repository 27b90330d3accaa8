// Why a batch that was skipped can end and start again without a look at the other tokens.

part of moves

proof fn the_older_items_are_busy(
  layout: Layout,
  tokens: Tokens,
  openings: [Opening],
  opening: Opening,
) {
  require have_just_started(layout, tokens, openings), openings.has(opening)
  claim tokens.lists.get(opening.token) is some(list)
    and opening.busy
      == list.running.count(item => has_tokens(tokens, Run { token: opening.token, item }))

  running = tokens.lists[opening.token].running
  prove running[..opening.busy].count(item => has_tokens(tokens, Run {
    token: opening.token,
    item,
  })) == opening.busy
}

proof fn skipped_items_end(
  layout: Layout,
  before: Tokens,
  after: Tokens,
  openings: [Opening],
  answers: any Answers,
) {
  require is_sound(layout, before), openings.size > 0, go_on(layout, before, openings, answers)
  require after.ends_new_items_of(before, openings)
  claim has_empty_item(before) and items_end(layout, before, after, answers)

  unfold have_just_started(layout, before, openings)
  first = openings[0]
  prove not has_tokens(before, Run {
    token: first.token,
    item: before.lists[first.token].running[first.busy],
  })

  prove every id: Id { not has_had_enough(layout, before, id, answers) } by {
    unfold has_had_enough(layout, before, id, answers)
  }

  prove every id: Id { not is_cut_short(layout, before, id, answers) }
  prove every opening in openings {
    after.lists[opening.token].is_left_of(
      before.lists[opening.token],
      item => has_tokens(before, Run { token: opening.token, item }),
    )
  } by {
    the_busy_items_are_left(
      before,
      opening,
      before.lists[opening.token],
      after.lists[opening.token],
    )
  }

  prove every id, list in after.lists {
    list.is_left_of(before.lists[id], item => has_tokens(before, Run { token: id, item }))
  }

  unfold items_end(layout, before, after, answers)
}

proof fn the_busy_items_are_left(tokens: Tokens, opening: Opening, was: ItemList, list: ItemList) {
  require list.keeps_oldest_of(was, opening.busy)
  require every at, item in was.running {
    has_tokens(tokens, Run { token: opening.token, item }) == (at < opening.busy)
  }

  claim list.is_left_of(was, item => has_tokens(tokens, Run { token: opening.token, item }))
}

// A list with more to start was at its limit, so it has room again.
proof fn skipped_items_leave_room(
  layout: Layout,
  before: Tokens,
  after: Tokens,
  openings: [Opening],
) {
  require have_just_started(layout, before, openings), after.ends_new_items_of(before, openings)
  require every opening in openings {
    before.lists.get(opening.token) is some(list) and list.started < list.texts.size
  }

  claim after.has_openings(openings)
  claim every id, _ in after.by_id { not is_finished(layout, after, id) }

  unfold have_just_started(layout, before, openings)
  prove every opening in openings {
    before.lists[opening.token].room() == 0
      and opening.busy < before.lists[opening.token].running.size
      and after.lists[opening.token].keeps_oldest_of(before.lists[opening.token], opening.busy)
  }
}

proof fn new_items_are_empty(layout: Layout, before: Tokens, after: Tokens, openings: [Opening]) {
  require is_sound(layout, before), not has_empty_item(before), before.has_openings(openings)
  require every id, _ in before.by_id { not is_finished(layout, before, id) }
  require after.fills_lists_of(before)
  claim have_just_started(layout, after, openings)

  prove every run: Run { has_tokens(after, run) == has_tokens(before, run) }

  unfold have_just_started(layout, after, openings)
}
