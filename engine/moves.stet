// Moves tokens along the arrows until each one has to wait.

part at_rest, batches, for_each, legal, release, sound
part proofs/batches, proofs/moves, proofs/reminders

import ./crowds { Crowd }
import ./items { ItemList, Tally }
import ./layout { ArrowIndex, Kind, Layout, StepIndex, is_ascending }
import ./lead { Lead }
import ./merges
import ./pass_limit { PassLimit }
import ./passes { Passes, Place }
import ./refusal { Refusal }
import ./tokens { Id, Opening, Reminder, Run, Token, Tokens, are_oldest_first, is_earlier_run }

// What the chart's author says about the data in one report. Each question is about a token in
// the run `within`, so the answer can depend on the items around it.
pub trait Answers {
  // Whether an arrow's condition is true, or none if it has no condition.
  holds(self, arrow: ArrowIndex, tokens: Tokens, within: Run?) -> Bool? uses nothing

  // The list for a token that arrives at a step, or none if that isn't a for-each step.
  list_at(self, step: StepIndex, tokens: Tokens, within: Run?) -> List<Text>? uses nothing

  // Whether a for-each step has had enough, or none if it has no such condition.
  is_enough(self, step: StepIndex, tally: Tally, tokens: Tokens, within: Run?) -> Bool? uses nothing
}

// The tokens that are in motion during one report.
type Traffic { leaving: Deque<Token> = Deque(), lead: Lead = Lead.new() }

spec fn are_in_their_runs(layout: Layout, tokens: Tokens, traffic: Traffic) -> Bool {
  every token in traffic.leaving.items() { is_in_its_run(layout, tokens, token) }
}

// Sends each of `leaving` on from its step, and adds to `tokens` those that come to rest. A failure
// leaves `tokens` partly changed.
pub fn advance(
  layout: Layout,
  edit tokens: Tokens,
  leaving: [Token],
  max_passes: Size,
  take crowd: Crowd,
  answers: any Answers,
) fails Refusal {
  spec first = Scene { resting: old tokens, leaving }

  proved require is_sound(layout, tokens) and leaving.size > 0
  proved require every token in leaving { is_in_its_run(layout, tokens, token) }
  proved require crowd.is_valid(layout) and crowd.is_of(tokens, leaving)
  claim terminates
  claim is_safe_change(layout, old tokens, tokens)
  claim if succeeds { is_settled(layout, tokens) }
  claim if succeeds { comes_to_rest(layout, first, tokens, max_passes, answers) }
  claim if fails why { gets_blocked(layout, first, why, max_passes, answers) }

  spec var scene = first
  proof no_moves(layout, first, answers)

  spec highest_limit = max_passes + tokens.by_id.size + leaving.size
  var traffic = Traffic {}, memo = merges.Memo.new(), batch = Batch {}
  var limit = PassLimit.new(max_passes, crowd)
  for done, token in leaving {
    invariant traffic.leaving.items() == leaving[..done]

    traffic.leaving.push_back(token)
  }

  while traffic.leaving.pop_front() is some(token) {
    decreases passes.left(scene.passed, layout.steps.size, highest_limit)

    // Each arrival and each release is a safe change, and so all of them together are too.
    invariant is_safe_change(layout, old tokens, tokens)
    invariant traffic.leaving.size > 0 or is_settled(layout, tokens)
    invariant are_in_their_runs(layout, tokens, traffic) and memo.is_true_of(layout)
    invariant leads_to(layout, first, scene, answers)
    invariant identical(scene.resting, tokens)
      and scene.leaving == traffic.leaving.items()
      and scene.crossing.size == 0
    invariant every place: Place {
      limit.passes.at(place)
        == scene.passed.count_of(place)
        <= first.pass_limit(layout, place, max_passes)
    }

    invariant limit.max_passes == max_passes and batch.is_true_of(layout, tokens)
    invariant limit.crowd.is_valid(layout) and limit.crowd.is_of(first.resting, leaving)

    step = layout.steps[token.step]
    if not limit.add_pass(layout, tokens, token) { fail :too_many_passes(step.name, max_passes) }

    arrows = arrows_to_take(layout, tokens, token, answers)
    if arrows.is_empty() {
      fail :no_arrow_applies(step.name, tokens.items_around(token.within))
    }

    spec departed = Scene {
      resting: tokens,
      leaving: traffic.leaving.items(),
      crossing: arrows,
      within: token.within,
      passed: scene.passed + [limit.latest],
    }

    proof few_items_are_around(layout, tokens, token)
    proof passes.one_fewer_left(scene.passed, limit.latest, layout.steps.size, highest_limit)
    proof one_more_move(layout, first, scene, departed, answers)
    spec scene = departed

    for done, arrow in arrows {
      invariant is_safe_change(layout, old tokens, tokens)
      invariant is_in_its_run(layout, tokens, token) and are_in_their_runs(layout, tokens, traffic)
      invariant leads_to(layout, first, scene, answers)
      invariant identical(scene.resting, tokens) and scene.leaving == traffic.leaving.items()
      invariant scene.crossing == arrows[done..]
        and scene.within == token.within
        and scene.passed == departed.passed
      invariant batch.is_true_of(layout, tokens)

      list = list_on_arrival(layout, tokens, arrow, token.within, answers)
      arrive(layout, edit tokens, edit traffic, arrow, token.within, list)
      proof safe_changes_add_up(layout, old tokens, scene.resting, tokens)
      spec arrived = Scene {
        ..scene,
        resting: tokens,
        leaving: traffic.leaving.items(),
        crossing: arrows[done + 1..],
      }

      proof one_more_move(layout, first, scene, arrived, answers)
      spec scene = arrived
    }

    if traffic.leaving.is_empty() {
      end_items(layout, edit tokens, edit batch, answers)
      proof safe_changes_add_up(layout, old tokens, scene.resting, tokens)
      spec ended = Scene { ..scene, resting: tokens }
      proof if has_empty_item(scene.resting) { one_more_move(layout, first, scene, ended, answers) }
      spec scene = if has_empty_item(scene.resting) { ended } else { scene }

      release(layout, edit tokens, edit traffic, limit.passes, edit memo, edit batch)
      proof safe_changes_add_up(layout, old tokens, ended.resting, tokens)
      spec released = Scene { ..scene, resting: tokens, leaving: traffic.leaving.items() }
      proof if not released.is_still() { one_more_move(layout, first, scene, released, answers) }
      spec scene = if released.is_still() { scene } else { released }
    }
  }
}

fn put_to_rest(
  layout: Layout,
  edit tokens: Tokens,
  token: Token,
  take list: ItemList? = none,
) -> ignorable Id {
  proved require is_sound(layout, tokens) and may_rest(layout, tokens, token)
  proved require list is none or layout.is_for_each(token.step)
  claim is_safe_change(layout, old tokens, tokens)
  claim tokens.adds_to(old tokens, token, old list) and Int(result) == old tokens.next_id

  tokens.add(token, list)
}

fn arrows_to_take(
  layout: Layout,
  tokens: Tokens,
  token: Token,
  answers: any Answers,
) -> List<ArrowIndex> {
  claim are_taken(layout, tokens, token, result, answers)

  step = layout.steps[token.step]
  prove is_ascending(step.outputs) and every arrow: Int {
    layout.leaves(arrow, token.step) == any output in step.outputs { output == arrow }
  }

  if step.kind is :parallel { return step.outputs }

  var taken = List<ArrowIndex>()
  for done, arrow in step.outputs {
    invariant is_ascending(taken) and (step.kind is not :exclusive or taken.is_empty())
    invariant every other: ArrowIndex {
      taken.has(other)
        == (step.outputs[..done].has(other) and applies(layout, tokens, token, other, answers))
    }

    is_open = match layout.arrows[arrow].guard {
      :always => true
      :conditional =>
        answers.holds(arrow, tokens, token.within) else panic("a conditional arrow has a condition")
      :otherwise => false
    }

    if not is_open { continue }
    taken.push(arrow)
    if step.kind is :exclusive { break }
  }

  prove every other: ArrowIndex {
    layout.arrows.get(other)?.guard == :otherwise
      or taken.has(other) == is_taken(layout, tokens, token, other, answers)
  }

  prove taken.is_empty() or applies(layout, tokens, token, taken[0], answers)
  prove not taken.is_empty()
    or every other in 0..layout.arrows.size { not applies(layout, tokens, token, other, answers) }
  if not taken.is_empty() { return taken }
  step.outputs.filter(arrow => layout.arrows[arrow].guard is :otherwise)
}

fn arrive(
  layout: Layout,
  edit tokens: Tokens,
  edit traffic: Traffic,
  arrow: ArrowIndex,
  within: Run?,
  take list: ItemList?,
) {
  proved require is_sound(layout, tokens) and are_in_their_runs(layout, tokens, traffic)
  proved require arrow < layout.arrows.size
    and is_in_its_run(layout, tokens, Token { step: layout.arrows[arrow].from, within })
  proved require list is none or layout.is_for_each(layout.arrows[arrow].to)
  claim never panics except [Tokens.add]
  claim are_in_their_runs(layout, tokens, traffic)
  claim every id, token in (old tokens).by_id { tokens.by_id.get(id) == token }
  claim is_safe_change(layout, old tokens, tokens)
  claim arrives(
    layout,
    arrow,
    within,
    Scene { resting: old tokens, leaving: (old traffic).leaving.items() },
    Scene { resting: tokens, leaving: traffic.leaving.items() },
    old list,
  )

  token = Token { step: layout.arrows[arrow].to, within }

  // No arrow crosses the edge of an inner chart, so the token is still in its run.
  prove is_in_its_run(layout, tokens, token) by { layout.arrow_stays_inside(arrow) }

  match layout.steps[token.step].kind {
    _ if layout.joins_at(token.step) =>
      put_to_rest(layout, edit tokens, Token { ..token, input: arrow })
    :start | :interruption(_) | :deadline(_, _) | :reminder(_, _) =>
      panic("a checked chart has no arrow into such a step")
    :exclusive | :parallel | :inclusive => traffic.leaving.push_back(token)
    :task | :timer(_) => put_to_rest(layout, edit tokens, token)
    :subprocess => {
      run = Run { token: put_to_rest(layout, edit tokens, token) }
      traffic.leaving.push_back(Token { step: layout.start_of(token.step), within: run })
    }
    :for_each(_, _) => put_to_rest(layout, edit tokens, token, list)
    :end => {}
  }
}
