// Moves tokens along the arrows until each one has to wait.
//
// There are three kinds of move. A token departs from its step, and then one crosses each arrow
// that it takes. When none is left moving, release.stet frees those that no longer have to wait.
// Each move is proved to be one that legal.stet allows.

part at_rest, batches, for_each, legal, release, sound
part proofs/batches, proofs/moves, proofs/reminders, proofs/reports

import ./crowds { Crowd }
import ./items { ItemList, Tally }
import ./layout { ArrowIndex, Kind, Layout, StepIndex, is_ascending }
import ./lead { Lead }
import ./merges
import ./pass_limit { PassLimit }
import ./passes { Place }
import ./refusal { Refusal }
import ./tokens { Id, Opening, Reminder, Run, Token, Tokens, are_oldest_first, is_earlier_run }

// What the chart's author says about the data in one report. Each question is about a token in
// the run `within`, so the answer can depend on the items around it.
pub trait Answers {
  // Whether an arrow's condition is true, or none if it has no condition.
  holds(self, arrow: ArrowIndex, tokens: Tokens, within: Run?) -> Bool? uses nothing

  // The list for a token that arrives at a step, or none if that isn't a for-each step.
  list_at(self, step: StepIndex, tokens: Tokens, within: Run?) -> List<Text>? uses nothing

  // Whether a for-each step has had enough, or none if it has no such condition.
  is_enough(self, step: StepIndex, tally: Tally, tokens: Tokens, within: Run?) -> Bool? uses nothing
}

// All that one report keeps while its tokens move, apart from those that are at rest.
type Report {
  leaving: Deque<Token>,  // The tokens that are moving. They leave their steps in turn.
  limit: PassLimit,       // How often each step has been passed, and how often it may be.
  memo: merges.Memo,      // The searches that inclusive merges have made.
  lead: Lead,             // The item whose merges run ahead of the others'.
  batch: Batch?,          // The items that the last release started, if that's what it did.
  trail: Trail,           // The moves so far, which only the proofs read.
}

// Sends each of `leaving` on from its step, and adds to `tokens` those that come to rest. A failure
// leaves `tokens` partly changed.
pub fn advance(
  layout: Layout,
  edit tokens: Tokens,
  leaving: [Token],
  max_passes: Size,
  take crowd: Crowd,
  answers: any Answers,
) fails Refusal {
  spec first = Scene { resting: old tokens, leaving }

  proved require is_sound(layout, tokens) and leaving.size > 0
  proved require every token in leaving { is_in_its_run(layout, tokens, token) }
  proved require crowd.is_valid(layout) and crowd.is_of(tokens, leaving)
  claim terminates
  claim is_safe_change(layout, old tokens, tokens)
  claim if succeeds { is_settled(layout, tokens) }
  claim if succeeds { comes_to_rest(layout, first, tokens, max_passes, answers) }
  claim if fails why { gets_blocked(layout, first, why, max_passes, answers) }

  var report = Report.new(leaving, max_passes, crowd)
  proof no_moves(layout, first, answers)
  while not report.leaving.is_empty() {
    decreases report.passes_left(layout)
    invariant report.is_true_of(layout, tokens, answers) and report.began(first, max_passes)
    invariant report.has_crossed() and (report.leaving.size > 0 or is_settled(layout, tokens))

    (token, arrows) = report.depart(layout, tokens, answers)
    report.cross(layout, edit tokens, token, arrows, answers)
    if report.leaving.is_empty() { report.release(layout, edit tokens, answers) }
  }
}

fn Report.new(leaving: [Token], max_passes: Size, take crowd: Crowd) -> Report {
  Report {
    leaving: queue_of(leaving),
    trail: Trail.new(proof_only(Scene { resting: crowd.resting, leaving })),
    limit: PassLimit.new(max_passes, crowd),
    memo: merges.Memo.new(),
    lead: Lead.new(),
    batch: none,
  }
}

// `Deque.of` would need a copy of the list first, which costs every report one more allocation.
fn queue_of(leaving: [Token]) -> Deque<Token> {
  claim result.items() == leaving

  var queue = Deque<Token>()
  for token in leaving { queue.push_back(token) }

  queue
}

// Takes the next token from its step, and returns it with the arrows that it takes.
fn Report.depart(
  edit self,
  layout: Layout,
  tokens: Tokens,
  answers: any Answers,
) -> (Token, List<ArrowIndex>) fails Refusal {
  proved require @is_true_of(layout, tokens, answers)
  proved require @leaving.size > 0 and @has_crossed()
  claim @began(old @trail.first, old @limit.max_passes)
  claim if succeeds { @is_true_of(layout, tokens, answers) }
  claim if succeeds { @is_crossing(layout, tokens, result.0, result.1) }
  claim if succeeds { @passes_left(layout) < (old self).passes_left(layout) }
  claim if fails why {
    gets_blocked(layout, old @trail.first, why, old @limit.max_passes, answers)
  }

  token = @leaving[0]
  @leaving.pop_front()
  step = layout.steps[token.step]
  is_allowed = @limit.add_pass(layout, tokens, token)
  prove is_place_of(@limit.latest, tokens, token)
  if not is_allowed { fail :too_many_passes(step.name, @limit.max_passes) }

  arrows = arrows_to_take(layout, tokens, token, answers)
  if arrows.is_empty() {
    fail :no_arrow_applies(step.name, tokens.items_around(token.within))
  }

  proof @one_fewer_pass_left(layout, tokens, token)
  @trail.add(layout, proof_only(@departed(tokens, token, arrows)), answers)
  (token, arrows)
}

// Brings a token to the far end of each of the arrows that `token` has taken.
fn Report.cross(
  edit self,
  layout: Layout,
  edit tokens: Tokens,
  token: Token,
  arrows: [ArrowIndex],
  answers: any Answers,
) {
  proved require @is_true_of(layout, tokens, answers)
    and @is_crossing(layout, tokens, token, arrows)
  claim @is_true_of(layout, tokens, answers) and @continues(old self) and @has_crossed()

  for done, arrow in arrows {
    invariant @is_true_of(layout, tokens, answers) and @continues(old self)
    invariant @is_crossing(layout, tokens, token, arrows[done..])

    list = list_on_arrival(layout, tokens, arrow, token.within, answers)
    arrive(layout, edit tokens, edit @leaving, arrow, token.within, list)
    @trail.add(layout, proof_only(@arrived(tokens, arrows[done + 1..])), answers)
  }
}

// The arrows that a token takes from its step, in the order that they were added.
fn arrows_to_take(
  layout: Layout,
  tokens: Tokens,
  token: Token,
  answers: any Answers,
) -> List<ArrowIndex> {
  claim are_taken(layout, tokens, token, result, answers)

  step = layout.steps[token.step]
  prove is_ascending(step.outputs) and every arrow: Int {
    layout.leaves(arrow, token.step) == any output in step.outputs { output == arrow }
  }

  if step.kind is :parallel { return step.outputs }

  var taken = List<ArrowIndex>()
  for done, arrow in step.outputs {
    invariant is_ascending(taken) and (step.kind is not :exclusive or taken.is_empty())
    invariant every other: ArrowIndex {
      taken.has(other)
        == (step.outputs[..done].has(other) and applies(layout, tokens, token, other, answers))
    }

    is_open = match layout.arrows[arrow].guard {
      :always => true
      :conditional =>
        answers.holds(arrow, tokens, token.within) else panic("a conditional arrow has a condition")
      :otherwise => false
    }

    if not is_open { continue }
    taken.push(arrow)
    if step.kind is :exclusive { break }
  }

  prove every other: ArrowIndex {
    layout.arrows.get(other)?.guard == :otherwise
      or taken.has(other) == is_taken(layout, tokens, token, other, answers)
  }

  prove taken.is_empty() or applies(layout, tokens, token, taken[0], answers)
  prove not taken.is_empty()
    or every other in 0..layout.arrows.size { not applies(layout, tokens, token, other, answers) }
  if not taken.is_empty() { return taken }
  step.outputs.filter(arrow => layout.arrows[arrow].guard is :otherwise)
}

// What a token does at the far end of an arrow: it rests, moves on or ends.
fn arrive(
  layout: Layout,
  edit tokens: Tokens,
  edit leaving: Deque<Token>,
  arrow: ArrowIndex,
  within: Run?,
  take list: ItemList?,
) {
  proved require is_sound(layout, tokens) and are_in_their_runs(layout, tokens, leaving)
  proved require arrow < layout.arrows.size
    and is_in_its_run(layout, tokens, Token { step: layout.arrows[arrow].from, within })
  proved require list is none or layout.is_for_each(layout.arrows[arrow].to)
  claim never panics except [Tokens.add]
  claim are_in_their_runs(layout, tokens, leaving)
  claim every id, token in (old tokens).by_id { tokens.by_id.get(id) == token }
  claim is_safe_change(layout, old tokens, tokens)
  claim arrives(
    layout,
    arrow,
    within,
    Scene { resting: old tokens, leaving: (old leaving).items() },
    Scene { resting: tokens, leaving: leaving.items() },
    old list,
  )

  token = Token { step: layout.arrows[arrow].to, within }

  // No arrow crosses the edge of an inner chart, so the token is still in its run.
  proof layout.arrow_stays_inside(arrow)
  prove is_in_its_run(layout, tokens, token)

  match layout.steps[token.step].kind {
    _ if layout.joins_at(token.step) =>
      put_to_rest(layout, edit tokens, Token { ..token, input: arrow })
    :start | :interruption(_) | :deadline(_, _) | :reminder(_, _) =>
      panic("a checked chart has no arrow into such a step")
    :exclusive | :parallel | :inclusive => leaving.push_back(token)
    :task | :timer(_) => put_to_rest(layout, edit tokens, token)
    :subprocess => {
      run = Run { token: put_to_rest(layout, edit tokens, token) }
      leaving.push_back(Token { step: layout.start_of(token.step), within: run })
    }
    :for_each(_, _) => put_to_rest(layout, edit tokens, token, list)
    :end => {}
  }
}

fn put_to_rest(
  layout: Layout,
  edit tokens: Tokens,
  token: Token,
  take list: ItemList? = none,
) -> ignorable Id {
  proved require is_sound(layout, tokens) and may_rest(layout, tokens, token)
  proved require list is none or layout.is_for_each(token.step)
  claim is_safe_change(layout, old tokens, tokens)
  claim tokens.adds_to(old tokens, token, old list) and Int(result) == old tokens.next_id

  tokens.add(token, list)
}
