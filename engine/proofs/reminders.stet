// Why a reminder's token disturbs no work. It only moves in the reminder's own run and in new ones.
// The token that the reminder was set for keeps that run going, so no run around it ends.

part of moves

// Whether a run is that of the token `held`, or began after `was`.
spec fn is_near(was: Tokens, held: Id, within: Run?) -> Bool {
  (was.by_id.get(held) is some(token) and token.within == within)
    or (within is some(run) and Int(run.token) >= was.next_id)
}

// Whether `now` only differs from `was` in such runs, and has only lost tokens at merges there.
spec fn differs_only_near(was: Tokens, held: Id, now: Tokens) -> Bool {
  now.next_id >= was.next_id
    and (every id, token in was.by_id {
      now.by_id.get(id) == token or (token.input is not none and is_near(was, held, token.within))
    })
    and (every id, token in now.by_id {
      was.by_id.get(id) == token or (Int(id) >= was.next_id and is_near(was, held, token.within))
    })
    and (every id, list in now.lists {
      Int(id) >= was.next_id or identical(was.lists.get(id), list)
    })
    and (every id, _ in was.lists { now.lists.has(id) })
    and every reminder: Reminder {
      if reminder.token != held
          and was.by_id.has(reminder.token)
          and now.by_id.has(reminder.token) {
        now.spent.has(reminder) == was.spent.has(reminder)
      }
    }
}

spec fn stays_near(was: Tokens, held: Id, scene: Scene) -> Bool {
  differs_only_near(was, held, scene.resting)
    and (every token in scene.leaving { is_near(was, held, token.within) })
    and (scene.crossing.size == 0 or is_near(was, held, scene.within))
}

// Whether every token has to wait, and `held` is one that's at work.
spec fn rests_with(layout: Layout, was: Tokens, held: Id) -> Bool {
  is_sound(layout, was)
    and is_settled(layout, was)
    and was.by_id.get(held) is some(token)
    and token.input is none
}

proof fn story_stays_near(
  layout: Layout,
  was: Tokens,
  held: Id,
  story: Story,
  at: Int,
  answers: any Answers,
) {
  decreases max(at, 0)
  require rests_with(layout, was, held),
    0 <= at < story.scenes.size,
    stays_near(was, held, story.scenes[0])
  require every next in 1..story.scenes.size {
    is_move(layout, story.scenes[next - 1], story.scenes[next], answers)
  }

  claim stays_near(was, held, story.scenes[at])

  if at > 0 {
    story_stays_near(layout, was, held, story, at - 1, answers)
    move_stays_near(layout, was, held, story.scenes[at - 1], story.scenes[at], answers)
  }
}

proof fn move_stays_near(
  layout: Layout,
  was: Tokens,
  held: Id,
  before: Scene,
  after: Scene,
  answers: any Answers,
) {
  require rests_with(layout, was, held),
    stays_near(was, held, before),
    is_move(layout, before, after, answers)
  claim stays_near(was, held, after)

  if before.crossing.size > 0 {
    arriving_stays_near(
      layout,
      was,
      held,
      before,
      after,
      after.resting.lists.get(Id(before.resting.next_id)),
    )
  } else if before.is_still() and has_empty_item(before.resting) {
    ending_stays_near(layout, was, held, before.resting, after.resting, answers)
  } else if before.is_still() {
    release_stays_near(layout, was, held, before.resting, after.resting, after.leaving)
  }
}

proof fn arriving_stays_near(
  layout: Layout,
  was: Tokens,
  held: Id,
  before: Scene,
  after: Scene,
  list: ItemList?,
) {
  require stays_near(was, held, before),
    before.crossing.size > 0,
    after.resting.keeps_reminders_of(before.resting)
  require arrives(layout, before.crossing[0], before.within, before, after, list)
  claim differs_only_near(was, held, after.resting)
  claim every token in after.leaving { is_near(was, held, token.within) }
}

// Each run that was going still has a token.
proof fn old_runs_go_on(layout: Layout, was: Tokens, held: Id, now: Tokens) {
  require rests_with(layout, was, held), differs_only_near(was, held, now)
  claim every run: Run { not has_tokens(was, run) or has_tokens(now, run) }
  claim every id: Id { not is_occupied(was, id) or is_occupied(now, id) }
}

proof fn runs_are_older(tokens: Tokens, inner: Id, outer: Id) {
  decreases max(Int(inner), 0)
  claim if tokens.is_inside(inner, outer) { Int(outer) <= Int(inner) }

  if tokens.by_id.get(inner)?.host() is some(run) { runs_are_older(tokens, run, outer) }
}

// No item of an old list ends, so none of those lists has had enough.
proof fn ending_stays_near(
  layout: Layout,
  was: Tokens,
  held: Id,
  before: Tokens,
  after: Tokens,
  answers: any Answers,
) {
  require rests_with(layout, was, held),
    differs_only_near(was, held, before),
    items_end(layout, before, after, answers)
  claim differs_only_near(was, held, after)

  old_runs_go_on(layout, was, held, before)
  prove every id, list in before.lists {
    Int(id) >= was.next_id
      or every item in list.running { has_tokens(before, Run { token: id, item }) }
  }

  prove every id: Id {
    Int(id) >= was.next_id or not has_had_enough(layout, before, id, answers)
  } by {
    unfold has_had_enough(layout, before, id, answers)
  }

  prove every id: Id {
    Int(id) >= was.next_id or not is_cut_short(layout, before, id, answers)
  } by {
    unfold is_cut_short(layout, before, id, answers)
    if before.by_id.get(id)?.host() is some(host) {
      prove every root: Id { not before.is_inside(host, root) or Int(root) <= Int(host) } by {
        runs_are_older(before, host, root)
      }
    }
  }

  unfold items_end(layout, before, after, answers)
  prove every id, list in after.lists {
    Int(id) >= was.next_id or identical(before.lists.get(id), list)
  } by {
    if Int(id) < was.next_id { items.alike_lists_are_identical(list, before.lists[id]) }
  }
}

// No old token's inner chart is finished, no old list has room, and no merge in another old run may
// proceed, since none could before.
proof fn release_stays_near(
  layout: Layout,
  was: Tokens,
  held: Id,
  before: Tokens,
  after: Tokens,
  leaving: [Token],
) {
  require rests_with(layout, was, held), differs_only_near(was, held, before)
  require stops_waiting(layout, before, after, leaving), after.keeps_reminders_of(before)
  claim differs_only_near(was, held, after)
  claim every token in leaving { is_near(was, held, token.within) }

  unfold stops_waiting(layout, before, after, leaving)
  if any id, _ in before.by_id { is_finished(layout, before, id) } {
    old_runs_go_on(layout, was, held, before)
    prove every id: Id {
      Int(id) >= was.next_id or not is_finished(layout, before, id)
    } by {
      unfold is_finished(layout, before, id)
    }

    prove differs_only_near(was, held, after)
    prove every token in leaving { is_near(was, held, token.within) }
  } else if has_room(before) {
    starting_stays_near(layout, was, held, before, after, leaving)
  } else {
    merging_stays_near(layout, was, held, before, after, leaving)
  }
}

proof fn starting_stays_near(
  layout: Layout,
  was: Tokens,
  held: Id,
  before: Tokens,
  after: Tokens,
  leaving: [Token],
) {
  require not has_room(was),
    differs_only_near(was, held, before),
    items_start(layout, before, after, leaving)
  claim differs_only_near(was, held, after)
  claim every token in leaving { is_near(was, held, token.within) }

  prove every id, list in before.lists { Int(id) >= was.next_id or list.room() == 0 }
}

proof fn merging_stays_near(
  layout: Layout,
  was: Tokens,
  held: Id,
  before: Tokens,
  after: Tokens,
  leaving: [Token],
) {
  require rests_with(layout, was, held), differs_only_near(was, held, before)
  require merges_proceed(layout, before, after, leaving),
    after.keeps_reminders_of(before),
    after.next_id == before.next_id
  claim differs_only_near(was, held, after)
  claim every token in leaving { is_near(was, held, token.within) }

  prove every token in leaving { is_near(was, held, token.within) } by {
    if not is_near(was, held, token.within) {
      merges.same_tokens_decide_alike(layout, was, before, token.step, token.within)
    }
  }

  prove every id, token in before.by_id {
    after.by_id.get(id) == token or (token.input is not none and is_near(was, held, token.within))
  }

  prove every id, _ in was.lists { was.by_id[id].input is none and after.by_id.has(id) }
}
