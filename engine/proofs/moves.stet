// Lemmas about moving tokens.

part of moves

proof fn no_moves(layout: Layout, scene: Scene, answers: any Answers) {
  claim leads_to(layout, scene, scene, answers)

  tells_story(layout, scene, scene, Story { scenes: [scene] }, answers)
}

proof fn one_more_move(
  layout: Layout,
  first: Scene,
  before: Scene,
  after: Scene,
  answers: any Answers,
) {
  require leads_to(layout, first, before, answers), is_move(layout, before, after, answers)
  claim leads_to(layout, first, after, answers)

  prove every story: Story {
    if story.goes(layout, first, before, answers) { leads_to(layout, first, after, answers) }
  } by {
    tells_story(layout, first, after, Story { scenes: story.scenes + [after] }, answers)
  }
}

proof fn tells_story(
  layout: Layout,
  first: Scene,
  last: Scene,
  story: Story,
  answers: any Answers,
) {
  require story.goes(layout, first, last, answers)
  claim leads_to(layout, first, last, answers)
}

proof fn joins_the_filled(tokens: Tokens, merge: merges.Merge, joined: [Id]) {
  require merge.matches(tokens), joined == merge.filled.values()
  claim every id: Id {
    joined.has(id) == is_joined(tokens, Token { step: merge.step, within: merge.within }, id)
  }
}

pub proof fn only_hosts_hold_tokens(layout: Layout, tokens: Tokens, inner: Id, outer: Id) {
  decreases max(Int(inner), 0)
  require is_sound(layout, tokens),
    tokens.by_id.get(outer) is some(token) and not layout.has_inner_chart(token.step)
  claim tokens.is_inside(inner, outer) == (inner == outer)

  if tokens.by_id.get(inner)?.host() is some(run) {
    only_hosts_hold_tokens(layout, tokens, run, outer)
  }
}

// How many runs a token is inside.
spec fn depth(tokens: Tokens, id: Id) -> Int {
  decreases max(Int(id), 0)
  claim result >= 0

  if tokens.by_id.get(id)?.host() is some(run) { depth(tokens, run) + 1 } else { 0 }
}

proof fn same_step_same_depth(layout: Layout, tokens: Tokens, a: Id, b: Id) {
  decreases max(Int(a), 0)
  require is_sound(layout, tokens), tokens.by_id.has(a), tokens.by_id.has(b)
  require tokens.by_id[a].step == tokens.by_id[b].step
  claim depth(tokens, a) == depth(tokens, b)

  if tokens.by_id[a].host() is some(outer_a) and tokens.by_id[b].host() is some(outer_b) {
    same_step_same_depth(layout, tokens, outer_a, outer_b)
  }
}

proof fn inside_is_deeper(tokens: Tokens, inner: Id, outer: Id) {
  decreases max(Int(inner), 0)
  claim if tokens.is_inside(inner, outer) { depth(tokens, inner) >= depth(tokens, outer) }

  if tokens.by_id.get(inner)?.host() is some(run) { inside_is_deeper(tokens, run, outer) }
}

// One run of a step is never inside another, so stopping several leaves the runs around them going.
pub proof fn runs_of_a_step_are_apart(layout: Layout, tokens: Tokens, a: Id, b: Id) {
  require is_sound(layout, tokens), tokens.by_id.has(a), tokens.by_id.has(b)
  require tokens.by_id[a].step == tokens.by_id[b].step
  claim if tokens.by_id[a].host() is some(run) { not tokens.is_inside(run, b) }

  same_step_same_depth(layout, tokens, a, b)
  if tokens.by_id[a].host() is some(run) { inside_is_deeper(tokens, run, b) }
}

// Each item around a token is that of a different step, and one that comes earlier in the chart.
proof fn few_items_are_around(layout: Layout, tokens: Tokens, token: Token) {
  decreases token.step
  require is_sound(layout, tokens), is_in_its_run(layout, tokens, token)
  claim tokens.items_outside(token.within).size <= token.step

  if token.within is some(run) {
    few_items_are_around(layout, tokens, tokens.by_id[run.token])
  }
}

// A list with no room and more to start has an item running, since its limit isn't 0.
proof fn unfinished_hosts_are_occupied(layout: Layout, tokens: Tokens) {
  claim if not has_empty_item(tokens) and not has_room(tokens) {
    every id, token in tokens.by_id {
      not layout.has_inner_chart(token.step)
        or is_occupied(tokens, id)
        or is_finished(layout, tokens, id)
    }
  }

  prove every _, list in tokens.lists {
    list.room() > 0 or list.started == list.texts.size or list.running.has(list.running[0])
  }
}

proof fn inside_may_be_cut_short(layout: Layout, tokens: Tokens, inner: Id, root: Id) {
  decreases max(Int(inner), 0)
  require is_sound(layout, tokens)
  claim if tokens.by_id.get(inner) is some(token)
      and token.host() is some(host)
      and tokens.is_inside(host, root)
      and tokens.by_id.get(root) is some(outer)
      and layout.has_enough(outer.step) {
    layout.may_be_cut_short(token.step)
  }

  if tokens.by_id.get(inner)?.host() is some(host) {
    inside_may_be_cut_short(layout, tokens, host, root)
  }
}

proof fn safe_changes_add_up(layout: Layout, first: Tokens, middle: Tokens, last: Tokens) {
  require is_safe_change(layout, first, middle), is_safe_change(layout, middle, last)
  claim is_safe_change(layout, first, last)

  prove every id, list in last.lists {
    Int(id) >= first.next_id or (middle.lists.get(id) is some(was) and list.follows(was))
  }
}

// A token that stays has its run, since that wasn't empty, and nothing around it had had enough.
proof fn ending_is_safe(layout: Layout, before: Tokens, after: Tokens, answers: any Answers) {
  require is_sound(layout, before), items_end(layout, before, after, answers)
  claim is_safe_change(layout, before, after) and not has_empty_item(after)

  unfold items_end(layout, before, after, answers)
  prove every id, token in before.by_id {
    if token.host() is some(host) {
      is_cut_short(layout, before, id, answers)
        == (has_had_enough(layout, before, host, answers)
          or is_cut_short(layout, before, host, answers))
    }
  }

  prove every id, token in after.by_id {
    before.by_id.get(id) == token and not is_cut_short(layout, before, id, answers)
  }

  prove every _, token in after.by_id {
    if token.within is some(run) {
      after.by_id.has(run.token)
        and after.by_id.get(run.token) == before.by_id.get(run.token)
        and after.lists.has(run.token) == before.lists.has(run.token)
        and has_tokens(before, run)
    }
  }

  prove every _, token in after.by_id { is_in_its_run(layout, after, token) }
  prove every id, token in before.by_id {
    if token.host() is some(host) and after.lists.has(host) { after.by_id.get(id) == token }
  }

  prove not has_empty_item(after)
  prove is_sound(layout, after)
  prove after.follows(before)
  prove every id, token in before.by_id {
    if is_cut_short(layout, before, id, answers) { layout.may_be_cut_short(token.step) }
  } by {
    prove every root: Id {
      if has_had_enough(layout, before, root, answers)
          and token.host() is some(host)
          and before.is_inside(host, root) {
        layout.may_be_cut_short(token.step)
      }
    } by {
      inside_may_be_cut_short(layout, before, id, root)
    }
  }
}

// When tokens stop waiting, a list either has ended, stays as it was, or starts its next items.
proof fn waiting_keeps_the_list(
  layout: Layout,
  before: Tokens,
  after: Tokens,
  leaving: [Token],
  id: Id,
) {
  require stops_waiting(layout, before, after, leaving), is_sound(layout, before)
  require not has_empty_item(before), before.lists.has(id)

  earlier = before.lists[id]
  claim if after.lists.get(id) is some(list) {
    list.follows(earlier) and every item: Size {
      if earlier.started <= item < list.started {
        any first in leaving { first.within == Run { token: id, item } }
      }
    }
  } else {
    earlier.started == earlier.texts.size and earlier.running.is_empty()
  }

  if any other, _ in before.by_id { is_finished(layout, before, other) } {
    prove earlier.running.is_empty()
      or has_tokens(before, Run { token: id, item: earlier.running[0] })
    prove is_finished(layout, before, id) or identical(after.lists.get(id), earlier)
  } else if has_room(before) {
    prove every item: Size {
      before.may_start(Run { token: id, item })
        == (earlier.started <= item < earlier.started + earlier.room())
    }
  } else {
    prove before.by_id[id].input is none
  }
}

pub proof fn removal_is_sound(layout: Layout, whole: Tokens, rest: Tokens) {
  require is_sound(layout, whole), rest.is_pruned_from(whole)
  claim is_sound(layout, rest)
}

pub proof fn same_tokens_rest_alike(layout: Layout, tokens: Tokens, same: Tokens) {
  require is_sound(layout, tokens), is_settled(layout, tokens), same.is_same_as(tokens)
  claim is_sound(layout, same), is_settled(layout, same)

  prove every id: Id {
    same.by_id.get(id) == tokens.by_id.get(id)
      and identical(same.lists.get(id), tokens.lists.get(id))
  }

  prove every run: Run { has_tokens(same, run) == has_tokens(tokens, run) }
  prove every _, token in tokens.by_id {
    merges.may_proceed(layout, same, token.step, token.within)
      == merges.may_proceed(layout, tokens, token.step, token.within)
  } by {
    merges.same_tokens_decide_alike(layout, tokens, same, token.step, token.within)
  }
}
