// The moves that tokens may make, one at a time. None of this is compiled, and it shares no code
// with the functions that make the moves.

part of moves

// Where all the tokens are at one moment of a report.
pub spec data Scene {
  resting: Tokens,
  leaving: List<Token>,             // These leave their steps in turn.
  crossing: List<ArrowIndex> = [],  // A token is on each of these arrows,
  within: Run? = none,              // in this run.
  passed: List<Place> = [],         // The places that tokens have left so far.
}

pub spec fn Scene.is_still(self) -> Bool { @leaving.size == 0 and @crossing.size == 0 }

// How often tokens may leave a place, in the report that begins with this scene. `max_passes` is
// for one of the tokens that share that limit, and each other adds a pass.
spec fn Scene.pass_limit(self, layout: Layout, place: Place, max_passes: Size) -> Int {
  max_passes + max(crowds.size_at(layout, @resting, @leaving, place) - 1, 0)
}

// Whether legal moves lead from `first` until every token has to wait, which leaves `tokens`.
pub spec fn comes_to_rest(
  layout: Layout,
  first: Scene,
  tokens: Tokens,
  max_passes: Size,
  answers: any Answers,
) -> Bool {
  opaque

  is_settled(layout, tokens) and any last: Scene {
    leads_to(layout, first, last, answers)
      and last.is_still()
      and identical(last.resting, tokens)
      and every place: Place {
        last.passed.count_of(place) <= first.pass_limit(layout, place, max_passes)
      }
  }
}

// Whether legal moves lead from `first` to a token that can't leave its step, for this reason.
pub spec fn gets_blocked(
  layout: Layout,
  first: Scene,
  refusal: Refusal,
  max_passes: Size,
  answers: any Answers,
) -> Bool {
  opaque

  any last: Scene {
    leads_to(layout, first, last, answers)
      and is_blocked(layout, first, last, refusal, max_passes, answers)
  }
}

spec fn is_blocked(
  layout: Layout,
  first: Scene,
  scene: Scene,
  refusal: Refusal,
  max_passes: Size,
  answers: any Answers,
) -> Bool {
  token = scene.leaving.first() else return false
  step = token.step
  scene.crossing.size == 0 and step < layout.steps.size and match refusal {
    :no_arrow_applies(name, around) => name == layout.steps[step].name
      and around == scene.resting.items_outside(token.within)
      and are_taken(layout, scene.resting, token, [], answers)
    :too_many_passes(name, limit) => name == layout.steps[step].name
      and limit == max_passes
      and any place: Place {
        is_place_of(place, scene.resting, token)
          and scene.passed.count_of(place) == first.pass_limit(layout, place, max_passes)
      }
    else => false
  }
}

spec fn is_place_of(place: Place, tokens: Tokens, token: Token) -> Bool {
  place.step == token.step
    and place.indexes == tokens.items_outside(token.within).map(item => item.index)
}

// Whether some number of legal moves lead from `first` to `last`.
spec fn leads_to(layout: Layout, first: Scene, last: Scene, answers: any Answers) -> Bool {
  opaque

  any story: Story { story.goes(layout, first, last, answers) }
}

spec data Story { scenes: List<Scene> }

spec fn Story.goes(self, layout: Layout, first: Scene, last: Scene, answers: any Answers) -> Bool {
  @scenes.size > 0
    and identical(@scenes[0], first)
    and identical(@scenes[@scenes.size - 1], last)
    and every at in 1..@scenes.size { is_move(layout, @scenes[at - 1], @scenes[at], answers) }
}

// In any scene there's at most one thing to do, except for which items' merges go first. A token
// only stops waiting when no other is moving, so that a merge's rule sees them all. No move sets
// off a reminder or sets one again.
spec fn is_move(layout: Layout, before: Scene, after: Scene, answers: any Answers) -> Bool {
  opaque

  if not after.resting.keeps_reminders_of(before.resting) { return false }
  if before.crossing.size > 0 {
    list = after.resting.lists.get(Id(before.resting.next_id))
    arrives(layout, before.crossing[0], before.within, before, after, list)
      and is_read(layout, before.resting, before.crossing[0], before.within, list, answers)
      and after.crossing == before.crossing[1..]
      and after.within == before.within
      and after.passed == before.passed
  } else if before.leaving.size > 0 {
    token = before.leaving[0]
    are_taken(layout, before.resting, token, after.crossing, answers)
      and after.crossing.size > 0
      and after.within == token.within
      and after.leaving == before.leaving[1..]
      and identical(after.resting, before.resting)
      and after.passed.last() is some(place)
      and is_place_of(place, before.resting, token)
      and after.passed == before.passed + [place]
  } else if has_empty_item(before.resting) {
    items_end(layout, before.resting, after.resting, answers)
      and after.is_still()
      and after.passed == before.passed
  } else {
    stops_waiting(layout, before.resting, after.resting, after.leaving)
      and after.crossing.size == 0
      and after.passed == before.passed
  }
}

// Whether these are the arrows that `token` takes from its step, each once and in the chart's
// order.
spec fn are_taken(
  layout: Layout,
  tokens: Tokens,
  token: Token,
  arrows: [ArrowIndex],
  answers: any Answers,
) -> Bool {
  opaque

  is_ascending(arrows) and every arrow: ArrowIndex {
    arrows.has(arrow) == is_taken(layout, tokens, token, arrow, answers)
  }
}

spec fn is_taken(
  layout: Layout,
  tokens: Tokens,
  token: Token,
  arrow: ArrowIndex,
  answers: any Answers,
) -> Bool {
  if not layout.leaves(arrow, token.step) or token.step >= layout.steps.size { return false }
  if layout.steps[token.step].kind is :parallel { return true }
  if layout.arrows[arrow].guard is :otherwise {
    return not any other in 0..layout.arrows.size { applies(layout, tokens, token, other, answers) }
  }

  applies(layout, tokens, token, arrow, answers)
    and (layout.steps[token.step].kind is not :exclusive
      or not any earlier in 0..arrow { applies(layout, tokens, token, earlier, answers) })
}

spec fn applies(
  layout: Layout,
  tokens: Tokens,
  token: Token,
  arrow: ArrowIndex,
  answers: any Answers,
) -> Bool {
  layout.leaves(arrow, token.step) and match layout.arrows[arrow].guard {
    :always => true
    :conditional => answers.holds(arrow, tokens, token.within) == true
    :otherwise => false
  }
}

// Whether a token that crosses `arrow` is given this list. It only gets one at a for-each step, and
// then it has the step's limit, and none of its items has started.
spec fn is_read(
  layout: Layout,
  tokens: Tokens,
  arrow: ArrowIndex,
  within: Run?,
  given: ItemList?,
  answers: any Answers,
) -> Bool {
  step = layout.arrows.get(arrow)?.to else return false
  some(:for_each(limit, _)) = layout.steps.get(step)?.kind else return given is none
  given is some(list)
    and answers.list_at(step, tokens, within) is some(texts)
    and list.texts.value == texts
    and list.limit == limit
    and list.started == 0
}

// What a token does at the far end of `arrow`. Only an end removes it, and the others stay put.
spec fn arrives(
  layout: Layout,
  arrow: ArrowIndex,
  within: Run?,
  before: Scene,
  after: Scene,
  list: ItemList?,
) -> Bool {
  step = layout.arrows.get(arrow)?.to else return false
  kind = layout.steps.get(step)?.kind else return false
  if layout.is_merge(step) {
    return after.resting.adds_to(before.resting, Token { step, within, input: arrow }, none)
      and after.leaving == before.leaving
  }

  token = Token { step, within }
  match kind {
    :task | :timer(_) =>
      after.resting.adds_to(before.resting, token, none) and after.leaving == before.leaving
    :exclusive | :parallel | :inclusive =>
      identical(after.resting, before.resting) and after.leaving == before.leaving + [token]
    :subprocess => after.resting.adds_to(before.resting, token, none)
      and after.leaving.last() is some(first)
      and after.leaving == before.leaving + [first]
      and layout.is_start_of(first.step, step)
      and first.within == Run { token: Id(before.resting.next_id) }
      and first.input is none
    :for_each(_, _) =>
      after.resting.adds_to(before.resting, token, list) and after.leaving == before.leaving
    :end => identical(after.resting, before.resting) and after.leaving == before.leaving
    :start | :interruption(_) | :deadline(_, _) | :reminder(_, _) => false
  }
}

// Every item with no tokens left in its run ends. If that's enough for a list, its token stays, but
// the list and everything that was inside it go.
spec fn items_end(layout: Layout, before: Tokens, after: Tokens, answers: any Answers) -> Bool {
  opaque

  after.next_id == before.next_id
    and after.keeps_reminders_of(before)
    and (every id: Id {
      after.by_id.get(id)
        == if is_cut_short(layout, before, id, answers) { none } else { before.by_id.get(id) }
    })
    and (every id: Id {
      after.lists.has(id)
        == (before.lists.has(id)
          and after.by_id.has(id)
          and not has_had_enough(layout, before, id, answers))
    })
    and every id, list in after.lists {
      before.lists.get(id) is some(earlier)
        and list.is_left_of(earlier, item => has_tokens(before, Run { token: id, item }))
    }
}

// Whether a token is inside one whose list has had enough.
spec fn is_cut_short(layout: Layout, tokens: Tokens, id: Id, answers: any Answers) -> Bool {
  opaque

  tokens.by_id.get(id)?.host() is some(host) and any root: Id {
    has_had_enough(layout, tokens, root, answers) and tokens.is_inside(host, root)
  }
}

// Whether a token's "enough" holds for any of the counts that its ended items now go through.
spec fn has_had_enough(layout: Layout, tokens: Tokens, id: Id, answers: any Answers) -> Bool {
  opaque

  token = tokens.by_id.get(id) else return false
  list = tokens.lists.get(id) else return false
  ended_before = list.started - list.running.size
  ended_after =
    list.started - list.running.count(item => has_tokens(tokens, Run { token: id, item }))
  layout.has_enough(token.step) and any tally: Tally {
    ended_before < tally.ended <= ended_after
      and tally.total == list.texts.size
      and answers.is_enough(token.step, tally, tokens, token.within) == true
  }
}

// Tokens whose inner charts are finished leave first. If there are none, items start, and if none
// can, the next merges proceed.
spec fn stops_waiting(layout: Layout, before: Tokens, after: Tokens, leaving: [Token]) -> Bool {
  opaque

  after.next_id == before.next_id
    and leaving.size > 0
    and if any id, _ in before.by_id { is_finished(layout, before, id) } {
      leaving
          == before.by_id.entry_list()
            .filter(entry => is_finished(layout, before, entry.key))
            .map(entry => entry.value)
        and after.keeps_lists_of(before)
        and every id: Id {
          after.by_id.get(id)
            == if is_finished(layout, before, id) { none } else { before.by_id.get(id) }
        }
    } else if has_room(before) {
      items_start(layout, before, after, leaving)
    } else {
      merges_proceed(layout, before, after, leaving)
    }
}

// Whether no tokens remain inside this one, and it has no item that's still to start.
spec fn is_finished(layout: Layout, tokens: Tokens, id: Id) -> Bool {
  opaque

  tokens.by_id.get(id) is some(token)
    and layout.has_inner_chart(token.step)
    and not is_occupied(tokens, id)
    and (tokens.lists.get(id) is not some(list) or list.started == list.texts.size)
}

// Each list starts as many of its next items as it has room for, and one token sets off in each.
// The oldest list goes first, and its items go in order.
spec fn items_start(layout: Layout, before: Tokens, after: Tokens, leaving: [Token]) -> Bool {
  after.fills_lists_of(before)
    and (every token in leaving {
      token.input is none and starts_its_run(layout, before, token)
    })
    and (every run: Run {
      (any token in leaving { token.within == run }) == before.may_start(run)
    })
    and have_oldest_run_first(leaving)
}

spec fn starts_its_run(layout: Layout, tokens: Tokens, token: Token) -> Bool {
  token.within is some(run)
    and tokens.by_id.get(run.token) is some(outer)
    and layout.is_start_of(token.step, outer.step)
}

// Whether these tokens are each in a different item's run, with the oldest list's first, and each
// list's in its own order.
spec fn have_oldest_run_first(tokens: [Token]) -> Bool {
  every later in 0..tokens.size {
    every earlier in 0..later { is_earlier_run(tokens[earlier].within, tokens[later].within) }
  }
}

// One token leaves each of some merges whose turn it is, in place of those that it joins. If it's
// the turn of several, they're in different items, and any of them may go first.
spec fn merges_proceed(layout: Layout, before: Tokens, after: Tokens, leaving: [Token]) -> Bool {
  (every token in leaving {
    token.input is none and merges.is_next(layout, before, token.step, token.within)
  })
    and (every later in 0..leaving.size {
      every earlier in 0..later {
        merges.run_goes_before(leaving[earlier].within, leaving[later].within)
      }
    })
    and after.keeps_lists_of(before)
    and every id: Id {
      after.by_id.get(id)
        == if any merged in leaving { is_joined(before, merged, id) } {
          none
        } else {
          before.by_id.get(id)
        }
    }
}

// Whether a token is the oldest on one of the inputs of the merge that `merged` leaves.
spec fn is_joined(tokens: Tokens, merged: Token, id: Id) -> Bool {
  tokens.by_id.get(id) is some(token)
    and token.step == merged.step
    and token.within == merged.within
    and token.input is not none
    and not any older, other in tokens.by_id { Int(older) < Int(id) and other == token }
}

// The next four claims test the moves themselves, by what must never happen to a user's work.

// A token that's waiting never vanishes. It only goes when nothing else is moving, and then either
// the merge that it's at sends a token on, or nothing is left inside it and it moves on, or it's
// inside a list that has had enough.
pub proof fn no_waiting_token_is_lost(
  layout: Layout,
  before: Scene,
  after: Scene,
  id: Id,
  answers: any Answers,
) {
  require is_move(layout, before, after, answers),
    is_sound(layout, before.resting),
    before.resting.by_id.has(id)

  token = before.resting.by_id[id]
  claim after.resting.by_id.get(id) == token
    or (before.is_still()
      and not is_occupied(before.resting, id)
      and any next in after.leaving { next.step == token.step and next.within == token.within })
    or (before.is_still() and is_cut_short(layout, before.resting, id, answers))
}

// An item is never run twice or skipped. While its token has the list, the list only moves forward,
// and a token sets off in the run of each item that it moves past. The list only goes when all its
// items have ended, or when it or one around it has had enough.
pub proof fn no_item_is_repeated_or_skipped(
  layout: Layout,
  before: Scene,
  after: Scene,
  id: Id,
  answers: any Answers,
) {
  require is_move(layout, before, after, answers),
    is_sound(layout, before.resting),
    before.resting.lists.has(id)

  earlier = before.resting.lists[id]
  claim if after.resting.lists.get(id) is some(list) {
    list.follows(earlier) and every item: Size {
      if earlier.started <= item < list.started {
        any first in after.leaving { first.within == Run { token: id, item } }
      }
    }
  } else {
    (earlier.started == earlier.texts.size and earlier.running.is_empty())
      or has_had_enough(layout, before.resting, id, answers)
      or is_cut_short(layout, before.resting, id, answers)
  }

  if before.is_still() and has_empty_item(before.resting) {
    unfold items_end(layout, before.resting, after.resting, answers)
  } else if before.is_still() {
    waiting_keeps_the_list(layout, before.resting, after.resting, after.leaving, id)
  }
}

// A process is never left without tokens, and so complete, except by its last one reaching an end.
pub proof fn only_an_end_takes_the_last_token(
  layout: Layout,
  before: Scene,
  after: Scene,
  answers: any Answers,
) {
  require is_move(layout, before, after, answers), after.is_still(), after.resting.by_id.is_empty()
  claim before.resting.by_id.is_empty() and before.leaving.size == 0 and before.crossing.size == 1
  claim layout.arrows.get(before.crossing[0]) is some(arrow)
    and layout.steps.get(arrow.to)?.kind == :end

  prove not after.resting.by_id.has(Id(before.resting.next_id))
}

// When a reminder goes off, whatever its token goes on to do, all the work that was running still
// is. The only tokens that can go are those that were waiting at merges.
pub proof fn a_reminder_stops_no_work(
  layout: Layout,
  was: Tokens,
  reminder: Reminder,
  first: Scene,
  after: Tokens,
  max_passes: Size,
  answers: any Answers,
) {
  require is_sound(layout, was), is_settled(layout, was), was.by_id.has(reminder.token)
  require was.by_id[reminder.token].input is none,
    first.resting.spends(was, reminder),
    first.crossing.size == 0
  require every token in first.leaving { token.within == was.by_id[reminder.token].within }
  require comes_to_rest(layout, first, after, max_passes, answers)
  claim every id, token in was.by_id { token.input is not none or after.by_id.get(id) == token }

  prove every last: Scene {
    if leads_to(layout, first, last, answers) {
      differs_only_near(was, reminder.token, last.resting)
    }
  } by {
    prove every story: Story {
      if story.goes(layout, first, last, answers) {
        differs_only_near(was, reminder.token, last.resting)
      }
    } by {
      story_stays_near(layout, was, reminder.token, story, story.scenes.size - 1, answers)
    }
  }
}
