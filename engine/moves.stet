// Moves tokens along the arrows until each one has to wait.

part batches, for_each, legal, proofs/batches, proofs/moves, proofs/reminders

import ./crowds { Crowd }
import ./items { ItemList, Tally }
import ./layout { ArrowIndex, Kind, Layout, StepIndex, is_ascending }
import ./lead { Lead }
import ./merges
import ./passes { Passes, Place }
import ./refusal { Refusal }
import ./tokens { Id, Opening, Reminder, Run, Token, Tokens, are_oldest_first, is_earlier_run }

// What the chart's author says about the data in one report. Each question is about a token in
// the run `within`, so the answer can depend on the items around it.
pub trait Answers {
  // Whether an arrow's condition is true, or none if it has no condition.
  holds(self, arrow: ArrowIndex, tokens: Tokens, within: Run?) -> Bool? uses nothing

  // The list for a token that arrives at a step, or none if that isn't a for-each step.
  list_at(self, step: StepIndex, tokens: Tokens, within: Run?) -> List<Text>? uses nothing

  // Whether a for-each step has had enough, or none if it has no such condition.
  is_enough(self, step: StepIndex, tally: Tally, tokens: Tokens, within: Run?) -> Bool? uses nothing
}

// The tokens that are in motion during one report.
type Traffic {
  leaving: Deque<Token> = Deque(),
  passes: Passes = Passes.new(),
  lead: Lead = Lead.new(),
}

// Whether every token is somewhere that it can rest. In particular, none has outlived its run.
pub spec fn is_sound(layout: Layout, tokens: Tokens) -> Bool {
  (every _, token in tokens.by_id { may_rest(layout, tokens, token) })
    and every id, _ in tokens.lists {
      tokens.by_id.get(id) is some(token) and layout.is_for_each(token.step)
    }
}

// A token rests where work is done, or on an arrow into a merge. If that's in an inner chart, it
// belongs to a run of that chart which is still going.
spec fn may_rest(layout: Layout, tokens: Tokens, token: Token) -> Bool {
  is_in_its_run(layout, tokens, token) and match token.input {
    some(input) => layout.is_merge(token.step) and layout.enters(input, token.step)
    none => layout.steps[token.step].kind is :task | :timer(_) | :subprocess | :for_each(_, _)
  }
}

spec fn are_in_their_runs(layout: Layout, tokens: Tokens, traffic: Traffic) -> Bool {
  every token in traffic.leaving.items() { is_in_its_run(layout, tokens, token) }
}

pub spec fn is_in_its_run(layout: Layout, tokens: Tokens, token: Token) -> Bool {
  token.step < layout.steps.size and match token.within {
    none => layout.steps[token.step].inside is none
    some(run) => tokens.by_id.get(run.token) is some(outer)
      and layout.steps[token.step].inside == outer.step
      and layout.has_inner_chart(outer.step)
      and layout.is_for_each(outer.step) == (run.item is not none)
      and (run.item is not some(item)
        or (tokens.lists.get(run.token) is some(list) and list.running.has(item)))
  }
}

// Whether nothing more can happen without a report.
pub spec fn is_settled(layout: Layout, tokens: Tokens) -> Bool {
  merges.none_may_proceed(layout, tokens)
    and not has_empty_item(tokens)
    and not has_room(tokens)
    and every id, token in tokens.by_id {
      not layout.has_inner_chart(token.step) or is_occupied(tokens, id)
    }
}

spec fn is_occupied(tokens: Tokens, id: Id) -> Bool {
  any _, token in tokens.by_id { token.host() == id }
}

spec fn has_tokens(tokens: Tokens, run: Run) -> Bool {
  any _, token in tokens.by_id { token.within == run }
}

// Whether some item is running, though no tokens remain in its run.
spec fn has_empty_item(tokens: Tokens) -> Bool {
  any id, list in tokens.lists {
    any item in list.running { not has_tokens(tokens, Run { token: id, item }) }
  }
}

// Whether some item could start.
spec fn has_room(tokens: Tokens) -> Bool {
  any _, list in tokens.lists { list.room() > 0 }
}

// What moving never does: leave a token without its run, use an id again, run an item again,
// change which reminders have gone off, or remove a task that no "enough" is around.
pub spec fn is_safe_change(layout: Layout, before: Tokens, after: Tokens) -> Bool {
  is_sound(layout, after)
    and after.follows(before)
    and after.keeps_reminders_of(before)
    and every id, token in before.by_id {
      not layout.is_task(token.step)
        or after.by_id.get(id) == token
        or layout.may_be_cut_short(token.step)
    }
}

pub proof fn removal_is_sound(layout: Layout, whole: Tokens, rest: Tokens) {
  require is_sound(layout, whole), rest.is_pruned_from(whole)
  claim is_sound(layout, rest)
}

pub proof fn same_tokens_rest_alike(layout: Layout, tokens: Tokens, same: Tokens) {
  require is_sound(layout, tokens), is_settled(layout, tokens), same.is_same_as(tokens)
  claim is_sound(layout, same), is_settled(layout, same)

  prove every id: Id {
    same.by_id.get(id) == tokens.by_id.get(id)
      and identical(same.lists.get(id), tokens.lists.get(id))
  }

  prove every run: Run { has_tokens(same, run) == has_tokens(tokens, run) }
  prove every _, token in tokens.by_id {
    merges.may_proceed(layout, same, token.step, token.within)
      == merges.may_proceed(layout, tokens, token.step, token.within)
  } by {
    merges.same_tokens_decide_alike(layout, tokens, same, token.step, token.within)
  }
}

// Sends each of `leaving` on from its step, and adds to `tokens` those that come to rest. A failure
// leaves `tokens` partly changed.
pub fn advance(
  layout: Layout,
  edit tokens: Tokens,
  leaving: [Token],
  max_passes: Size,
  edit crowd: Crowd,
  answers: any Answers,
) fails Refusal {
  spec first = Scene { resting: old tokens, leaving }

  proved require is_sound(layout, tokens) and leaving.size > 0
  proved require every token in leaving { is_in_its_run(layout, tokens, token) }
  proved require crowd.is_true_of(layout, tokens, leaving)
  claim terminates
  claim is_safe_change(layout, old tokens, tokens)
  claim if succeeds { is_settled(layout, tokens) }
  claim if succeeds { comes_to_rest(layout, first, tokens, max_passes, answers) }
  claim if fails why { gets_blocked(layout, first, why, max_passes, answers) }

  spec var scene = first
  proof no_moves(layout, first, answers)

  spec highest_limit = max_passes + tokens.by_id.size + leaving.size
  var traffic = Traffic {}, memo = merges.Memo.new(), batch = Batch {}, spare = List<Size>()
  for done, token in leaving {
    invariant traffic.leaving.items() == leaving[..done]

    traffic.leaving.push_back(token)
  }

  while traffic.leaving.pop_front() is some(token) {
    decreases passes.left(scene.passed, layout.steps.size, highest_limit)

    // Each arrival and each release is a safe change, and so all of them together are too.
    invariant is_safe_change(layout, old tokens, tokens)
    invariant traffic.leaving.size > 0 or is_settled(layout, tokens)
    invariant are_in_their_runs(layout, tokens, traffic) and memo.is_true_of(layout)
    invariant leads_to(layout, first, scene, answers)
    invariant identical(scene.resting, tokens)
      and scene.leaving == traffic.leaving.items()
      and scene.crossing.size == 0
    invariant every place: Place {
      traffic.passes.at(place)
        == scene.passed.count_of(place)
        <= first.pass_limit(layout, place, max_passes)
    }

    invariant crowd.is_true_of(layout, first.resting, leaving) and batch.is_true_of(layout, tokens)

    step = layout.steps[token.step]
    place = Place { step: token.step, indexes: tokens.indexes_around(token.within, spare) }
    prove is_place_of(place, tokens, token)
    extra = traffic.passes.add(place) - max_passes
    if extra > 0 and extra > crowd.extra_passes(layout, proof_only(first.resting), leaving, place) {
      fail :too_many_passes(step.name, max_passes)
    }

    arrows = arrows_to_take(layout, tokens, token, answers)
    if arrows.is_empty() {
      fail :no_arrow_applies(step.name, tokens.items_around(token.within))
    }

    spec departed = Scene {
      resting: tokens,
      leaving: traffic.leaving.items(),
      crossing: arrows,
      within: token.within,
      passed: scene.passed + [place],
    }

    proof few_items_are_around(layout, tokens, token)
    proof passes.one_fewer_left(scene.passed, place, layout.steps.size, highest_limit)
    proof one_more_move(layout, first, scene, departed, answers)
    spec scene = departed
    spec counted = traffic.passes
    spare = take place.indexes

    for done, arrow in arrows {
      invariant is_safe_change(layout, old tokens, tokens)
      invariant is_in_its_run(layout, tokens, token) and are_in_their_runs(layout, tokens, traffic)
      invariant leads_to(layout, first, scene, answers)
      invariant identical(scene.resting, tokens) and scene.leaving == traffic.leaving.items()
      invariant scene.crossing == arrows[done..]
        and scene.within == token.within
        and scene.passed == departed.passed
      invariant identical(traffic.passes, counted) and batch.is_true_of(layout, tokens)

      list = list_on_arrival(layout, tokens, arrow, token.within, answers)
      arrive(layout, edit tokens, edit traffic, arrow, token.within, list)
      proof safe_changes_add_up(layout, old tokens, scene.resting, tokens)
      spec arrived = Scene {
        ..scene,
        resting: tokens,
        leaving: traffic.leaving.items(),
        crossing: arrows[done + 1..],
      }

      proof one_more_move(layout, first, scene, arrived, answers)
      spec scene = arrived
    }

    if traffic.leaving.is_empty() {
      end_items(layout, edit tokens, edit batch, answers)
      proof safe_changes_add_up(layout, old tokens, scene.resting, tokens)
      spec ended = Scene { ..scene, resting: tokens }
      proof if has_empty_item(scene.resting) { one_more_move(layout, first, scene, ended, answers) }
      spec scene = if has_empty_item(scene.resting) { ended } else { scene }

      release(layout, edit tokens, edit traffic, edit memo, edit batch)
      proof safe_changes_add_up(layout, old tokens, ended.resting, tokens)
      spec released = Scene { ..scene, resting: tokens, leaving: traffic.leaving.items() }
      proof if not released.is_still() { one_more_move(layout, first, scene, released, answers) }
      spec scene = if released.is_still() { scene } else { released }
    }
  }
}

// Whether every token is where `advance` could have left one, and none could move on by itself.
pub fn is_at_rest(layout: Layout, tokens: Tokens) -> Bool {
  claim result == (is_sound(layout, tokens) and is_settled(layout, tokens))

  if not tokens.by_id.all((_, token) => can_rest(layout, tokens, token)) { return false }
  if not tokens.lists.all((id, _) => is_at_for_each(layout, tokens, id)) { return false }
  if not tokens.lists.is_empty() and has_idle_item(tokens, occupied_runs(tokens)) { return false }
  if has_item_to_start(tokens) { return false }

  finished = finished_runs(layout, tokens)
  prove finished.is_empty() or is_finished(layout, tokens, finished[0])
  if not finished.is_empty() { return false }

  proof unfinished_runs_are_occupied(layout, tokens)
  var memo = merges.Memo.new()
  turn = merges.next_ready(layout, tokens, edit memo)
  prove turn.is_empty() or merges.is_next(layout, tokens, turn[0].step, turn[0].within)
  turn.is_empty()
}

// Whether tokens wait at this token's step, and the run that it belongs to is still going.
pub fn can_rest(layout: Layout, tokens: Tokens, token: Token) -> Bool {
  claim result == may_rest(layout, tokens, token)

  step = layout.steps.get(token.step) else return false
  is_in_run = match token.within {
    none => step.inside is none
    some(run) => tokens.by_id.get(run.token) is some(outer)
      and step.inside == outer.step
      and layout.steps.get(outer.step) is some(host)
      and is_going(tokens, run, host.kind)
  }

  is_in_run and match token.input {
    some(input) => layout.joins_at(token.step) and layout.arrows.get(input)?.to == token.step
    none => step.kind.is_activity()
  }
}

// Whether a run is still going, given the kind of step that its token is at.
fn is_going(tokens: Tokens, run: Run, kind: Kind) -> Bool {
  item = run.item else return kind is :subprocess
  kind is :for_each(_, _) and tokens.lists.get(run.token) is some(list) and list.is_running(item)
}

fn is_at_for_each(layout: Layout, tokens: Tokens, id: Id) -> Bool {
  tokens.by_id.get(id) is some(token)
    and layout.steps.get(token.step)?.kind is some(:for_each(_, _))
}

fn is_run(layout: Layout, token: Token) -> Bool {
  layout.steps.get(token.step) is some(step) and step.kind.has_inner_chart()
}

fn put_to_rest(
  layout: Layout,
  edit tokens: Tokens,
  token: Token,
  take list: ItemList? = none,
) -> ignorable Id {
  proved require is_sound(layout, tokens) and may_rest(layout, tokens, token)
  proved require list is none or layout.is_for_each(token.step)
  claim is_safe_change(layout, old tokens, tokens)
  claim tokens.adds_to(old tokens, token, old list) and Int(result) == old tokens.next_id

  tokens.add(token, list)
}

fn arrows_to_take(
  layout: Layout,
  tokens: Tokens,
  token: Token,
  answers: any Answers,
) -> List<ArrowIndex> {
  claim are_taken(layout, tokens, token, result, answers)

  step = layout.steps[token.step]
  prove is_ascending(step.outputs) and every arrow: Int {
    layout.leaves(arrow, token.step) == any output in step.outputs { output == arrow }
  }

  if step.kind is :parallel { return step.outputs }

  var taken = List<ArrowIndex>()
  for done, arrow in step.outputs {
    invariant is_ascending(taken) and (step.kind is not :exclusive or taken.is_empty())
    invariant every other: ArrowIndex {
      taken.has(other)
        == (step.outputs[..done].has(other) and applies(layout, tokens, token, other, answers))
    }

    is_open = match layout.arrows[arrow].guard {
      :always => true
      :conditional =>
        answers.holds(arrow, tokens, token.within) else panic("a conditional arrow has a condition")
      :otherwise => false
    }

    if not is_open { continue }
    taken.push(arrow)
    if step.kind is :exclusive { break }
  }

  prove every other: ArrowIndex {
    layout.arrows.get(other)?.guard == :otherwise
      or taken.has(other) == is_taken(layout, tokens, token, other, answers)
  }

  prove taken.is_empty() or applies(layout, tokens, token, taken[0], answers)
  prove not taken.is_empty()
    or every other in 0..layout.arrows.size { not applies(layout, tokens, token, other, answers) }
  if not taken.is_empty() { return taken }
  step.outputs.filter(arrow => layout.arrows[arrow].guard is :otherwise)
}

fn arrive(
  layout: Layout,
  edit tokens: Tokens,
  edit traffic: Traffic,
  arrow: ArrowIndex,
  within: Run?,
  take list: ItemList?,
) {
  proved require is_sound(layout, tokens) and are_in_their_runs(layout, tokens, traffic)
  proved require arrow < layout.arrows.size
    and is_in_its_run(layout, tokens, Token { step: layout.arrows[arrow].from, within })
  proved require list is none or layout.is_for_each(layout.arrows[arrow].to)
  claim never panics except [Tokens.add]
  claim are_in_their_runs(layout, tokens, traffic)
  claim every id, token in (old tokens).by_id { tokens.by_id.get(id) == token }
  claim is_safe_change(layout, old tokens, tokens)
  claim arrives(
    layout,
    arrow,
    within,
    Scene { resting: old tokens, leaving: (old traffic).leaving.items() },
    Scene { resting: tokens, leaving: traffic.leaving.items() },
    old list,
  )

  token = Token { step: layout.arrows[arrow].to, within }

  // No arrow crosses the edge of an inner chart, so the token is still in its run.
  prove is_in_its_run(layout, tokens, token) by { layout.arrow_stays_inside(arrow) }

  match layout.steps[token.step].kind {
    _ if layout.joins_at(token.step) =>
      put_to_rest(layout, edit tokens, Token { ..token, input: arrow })
    :start | :interruption(_) | :deadline(_, _) | :reminder(_, _) =>
      panic("a checked chart has no arrow into such a step")
    :exclusive | :parallel | :inclusive => traffic.leaving.push_back(token)
    :task | :timer(_) => put_to_rest(layout, edit tokens, token)
    :subprocess => {
      run = Run { token: put_to_rest(layout, edit tokens, token) }
      traffic.leaving.push_back(Token { step: layout.start_of(token.step), within: run })
    }
    :for_each(_, _) => put_to_rest(layout, edit tokens, token, list)
    :end => {}
  }
}

// Sets tokens moving that no longer have to wait. It's called only when all the others are at rest,
// so that a merge sees every token, and every choice that can be made has been.
fn release(
  layout: Layout,
  edit tokens: Tokens,
  edit traffic: Traffic,
  edit memo: merges.Memo,
  edit batch: Batch,
) {
  proved require is_sound(layout, tokens) and traffic.leaving.is_empty() and memo.is_true_of(layout)
  proved require not has_empty_item(tokens)
  proved require batch.openings.is_empty() or batch.may_start(layout, tokens)
  claim never panics
  claim memo.is_true_of(layout) and batch.is_true_of(layout, tokens)
  claim are_in_their_runs(layout, tokens, traffic)
  claim is_safe_change(layout, old tokens, tokens)
  claim if traffic.leaving.is_empty() {
    identical(tokens, old tokens) and is_settled(layout, tokens)
  } else {
    stops_waiting(layout, old tokens, tokens, traffic.leaving.items())
  }

  if not batch.openings.is_empty() {
    prove tokens.lists[batch.openings[0].token].room() > 0
    start_items(layout, edit tokens, edit traffic, batch)
    return
  }

  proof unfinished_runs_are_occupied(layout, tokens)
  finished = finished_runs(layout, tokens)
  if not finished.is_empty() {
    for done, run in finished {
      invariant traffic.leaving.size == done
      invariant every at in 0..done {
        tokens.by_id.get(finished[at]) == traffic.leaving.items()[at]
      }

      traffic.leaving.push_back(tokens.by_id[run])
    }

    prove traffic.leaving.items()
      == tokens.by_id.entry_list()
        .filter(entry => is_finished(layout, tokens, entry.key))
        .map(entry => entry.value)
    use_up(layout, edit tokens, finished)
  } else if has_item_to_start(tokens) {
    batch = Batch { openings: tokens.openings(), next_id: tokens.next_id }
    start_items(layout, edit tokens, edit traffic, batch)
  } else {
    var turn = merges.next_ready(layout, tokens, edit memo)
    if turn.is_empty() { return }

    traffic.lead.narrow(tokens, traffic.passes, edit turn)
    join(layout, edit tokens, edit traffic, turn)
  }
}

// Sends one token on from each of these merges, in place of those that it joins.
fn join(layout: Layout, edit tokens: Tokens, edit traffic: Traffic, turn: [merges.Merge]) {
  proved require is_sound(layout, tokens) and traffic.leaving.is_empty()
  proved require merges.are_next(layout, tokens, turn)
  claim never panics
  claim are_in_their_runs(layout, tokens, traffic)
  claim is_safe_change(layout, old tokens, tokens) and tokens.next_id == old tokens.next_id
  claim traffic.leaving.size == turn.size
  claim merges_proceed(layout, old tokens, tokens, traffic.leaving.items())

  var joined = List<Id>()
  for done, merge in turn {
    invariant traffic.leaving.size == done and every at, token in traffic.leaving.items() {
      token == Token { step: turn[at].step, within: turn[at].within }
    }

    invariant are_in_their_runs(layout, tokens, traffic)
    invariant every id: Id {
      joined.has(id) == any merged in traffic.leaving.items() { is_joined(tokens, merged, id) }
    }

    filled = merge.filled.values()
    prove is_in_its_run(layout, tokens, tokens.by_id[filled[0]])
    proof joins_the_filled(tokens, merge, filled)
    joined.extend(filled)
    traffic.leaving.push_back(Token { step: merge.step, within: merge.within })
  }

  prove every id in joined {
    tokens.by_id.get(id) is some(token)
      and layout.steps.get(token.step)?.kind is some(:parallel | :inclusive)
  }

  use_up(layout, edit tokens, joined)
}

// Removes tokens that are moving on by themselves.
fn use_up(layout: Layout, edit tokens: Tokens, ids: [Id]) {
  proved require is_sound(layout, tokens)
  proved require every id in ids {
    tokens.by_id.get(id) is some(token)
      and not layout.is_task(token.step)
      and (not layout.has_inner_chart(token.step) or not is_occupied(tokens, id))
  }

  claim is_safe_change(layout, old tokens, tokens) and tokens.next_id == old tokens.next_id
  claim tokens.keeps_lists_of(old tokens)
  claim every id: Id {
    tokens.by_id.get(id) == if ids.has(id) { none } else { (old tokens).by_id.get(id) }
  }

  tokens.remove(Set.of(ids))
}

// The tokens whose inner charts have no tokens left in them, and no items to start.
fn finished_runs(layout: Layout, tokens: Tokens) -> List<Id> {
  claim every id: Id { result.has(id) == is_finished(layout, tokens, id) }
  claim result
    == tokens.by_id.entry_list()
      .filter(entry => is_finished(layout, tokens, entry.key))
      .map(entry => entry.key)

  occupied = Set.of(tokens.by_id.filter_map((_, token) => token.host()))
  prove every id: Id { occupied.has(id) == is_occupied(tokens, id) }
  prove every id, token in tokens.by_id {
    has_finished(layout, tokens, occupied, id, token) == is_finished(layout, tokens, id)
  }

  finished = tokens.by_id.filter((id, token) => has_finished(layout, tokens, occupied, id, token))
  prove finished.entry_list()
      == tokens.by_id.entry_list().filter(entry => is_finished(layout, tokens, entry.key)) by {
    filter_same(
      tokens.by_id.entry_list(),
      entry => has_finished(layout, tokens, occupied, entry.key, entry.value),
      entry => is_finished(layout, tokens, entry.key),
    )
  }

  finished.keys()
}

fn has_finished(layout: Layout, tokens: Tokens, occupied: Set<Id>, id: Id, token: Token) -> Bool {
  is_run(layout, token)
    and not occupied.has(id)
    and not (tokens.lists.get(id) is some(list) and list.has_more_to_start())
}
