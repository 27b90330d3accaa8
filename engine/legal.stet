// The moves that tokens may make, one at a time. None of this is compiled, and it shares no code
// with the functions that make the moves.

part of moves

// Where all the tokens are at one moment of a report.
pub spec data Scene {
  resting: Tokens,
  leaving: List<Token>,             // These leave their steps in turn.
  crossing: List<ArrowIndex> = [],  // A token is on each of these arrows,
  within: Run? = none,              // in this run.
  passed: List<Place> = [],         // The places that tokens have left so far.
}

pub spec fn Scene.is_still(self) -> Bool { @leaving.size == 0 and @crossing.size == 0 }

// How often tokens may leave one step, in the report that begins with this scene. It takes no loop
// for each token to pass once, so `max_passes` is for one of them, and each other adds a pass.
spec fn Scene.pass_limit(self, max_passes: Size) -> Int {
  max_passes + @resting.by_id.size + @leaving.size - 1
}

// Whether legal moves lead from `first` until every token has to wait, which leaves `tokens`.
pub spec fn comes_to_rest(
  layout: Layout,
  first: Scene,
  tokens: Tokens,
  max_passes: Size,
  answers: any Answers,
) -> Bool {
  opaque

  is_settled(layout, tokens) and any last: Scene {
    leads_to(layout, first, last, answers)
      and last.is_still()
      and identical(last.resting, tokens)
      and every place: Place { last.passed.count_of(place) <= first.pass_limit(max_passes) }
  }
}

// Whether legal moves lead from `first` to a token that can't leave its step, for this reason.
pub spec fn gets_blocked(
  layout: Layout,
  first: Scene,
  refusal: Refusal,
  max_passes: Size,
  answers: any Answers,
) -> Bool {
  opaque

  any last: Scene {
    leads_to(layout, first, last, answers)
      and is_blocked(layout, first, last, refusal, max_passes, answers)
  }
}

spec fn is_blocked(
  layout: Layout,
  first: Scene,
  scene: Scene,
  refusal: Refusal,
  max_passes: Size,
  answers: any Answers,
) -> Bool {
  token = scene.leaving.first() else return false
  step = token.step
  scene.crossing.size == 0 and step < layout.steps.size and match refusal {
    :no_arrow_applies(name) =>
      name == layout.steps[step].name and are_taken(layout, scene.resting, token, [], answers)
    :too_many_passes(name, limit) => name == layout.steps[step].name
      and limit == max_passes
      and any place in scene.passed {
        is_place_of(place, scene.resting, token)
          and scene.passed.count_of(place) == first.pass_limit(max_passes)
      }
    else => false
  }
}

spec fn is_place_of(place: Place, tokens: Tokens, token: Token) -> Bool {
  place.step == token.step
    and place.indexes == tokens.items_around(token.within).map(item => item.index)
}

// Whether some number of legal moves lead from `first` to `last`.
spec fn leads_to(layout: Layout, first: Scene, last: Scene, answers: any Answers) -> Bool {
  opaque

  any story: Story { story.goes(layout, first, last, answers) }
}

spec data Story { scenes: List<Scene> }

spec fn Story.goes(self, layout: Layout, first: Scene, last: Scene, answers: any Answers) -> Bool {
  @scenes.size > 0
    and identical(@scenes[0], first)
    and identical(@scenes[@scenes.size - 1], last)
    and every at in 1..@scenes.size { is_move(layout, @scenes[at - 1], @scenes[at], answers) }
}

// In any scene there's at most one thing to do. A token only stops waiting when no other is
// moving, so that a merge's rule sees them all.
spec fn is_move(layout: Layout, before: Scene, after: Scene, answers: any Answers) -> Bool {
  opaque

  if before.crossing.size > 0 {
    arrives(layout, before.crossing[0], before.within, before, after)
      and after.crossing == before.crossing[1..]
      and after.within == before.within
      and after.passed == before.passed
  } else if before.leaving.size > 0 {
    token = before.leaving[0]
    are_taken(layout, before.resting, token, after.crossing, answers)
      and after.crossing.size > 0
      and after.within == token.within
      and after.leaving == before.leaving[1..]
      and identical(after.resting, before.resting)
      and after.passed.last() is some(place)
      and is_place_of(place, before.resting, token)
      and after.passed == before.passed + [place]
  } else {
    stops_waiting(layout, before.resting, after.resting, after.leaving)
      and after.crossing.size == 0
      and after.passed == before.passed
  }
}

// Whether these are the arrows that `token` takes from its step, each once and in the chart's
// order.
spec fn are_taken(
  layout: Layout,
  tokens: Tokens,
  token: Token,
  arrows: [ArrowIndex],
  answers: any Answers,
) -> Bool {
  opaque

  is_ascending(arrows) and every arrow: ArrowIndex {
    arrows.has(arrow) == is_taken(layout, tokens, token, arrow, answers)
  }
}

spec fn is_taken(
  layout: Layout,
  tokens: Tokens,
  token: Token,
  arrow: ArrowIndex,
  answers: any Answers,
) -> Bool {
  if not layout.leaves(arrow, token.step) or token.step >= layout.steps.size { return false }
  if layout.steps[token.step].kind is :parallel { return true }
  if layout.arrows[arrow].guard is :otherwise {
    return not any other in 0..layout.arrows.size { applies(layout, tokens, token, other, answers) }
  }

  applies(layout, tokens, token, arrow, answers)
    and (layout.steps[token.step].kind is not :exclusive
      or not any earlier in 0..arrow { applies(layout, tokens, token, earlier, answers) })
}

spec fn applies(
  layout: Layout,
  tokens: Tokens,
  token: Token,
  arrow: ArrowIndex,
  answers: any Answers,
) -> Bool {
  layout.leaves(arrow, token.step) and match layout.arrows[arrow].guard {
    :always => true
    :conditional => answers.holds(arrow, tokens, token.within) == true
    :otherwise => false
  }
}

// What a token does at the far end of `arrow`. Only an end removes it, and the others stay put.
spec fn arrives(
  layout: Layout,
  arrow: ArrowIndex,
  within: Run?,
  before: Scene,
  after: Scene,
) -> Bool {
  step = layout.arrows.get(arrow)?.to else return false
  kind = layout.steps.get(step)?.kind else return false
  if layout.is_merge(step) {
    return after.resting.adds_to(before.resting, Token { step, within, input: arrow })
      and after.leaving == before.leaving
  }

  token = Token { step, within }
  match kind {
    :task | :timer(_) =>
      after.resting.adds_to(before.resting, token) and after.leaving == before.leaving
    :exclusive | :parallel | :inclusive =>
      identical(after.resting, before.resting) and after.leaving == before.leaving + [token]
    :subprocess => after.resting.adds_to(before.resting, token)
      and after.leaving.last() is some(first)
      and after.leaving == before.leaving + [first]
      and layout.is_start_of(first.step, step)
      and first.within == Run { token: Id(before.resting.next_id) }
      and first.input is none
    :for_each(_, _) =>
      after.resting.adds_to(before.resting, token) and after.leaving == before.leaving
    :end => identical(after.resting, before.resting) and after.leaving == before.leaving
    :start | :interruption(_) | :deadline(_, _) => false
  }
}

// Runs with no tokens left in them end first. If there are none, the next merge proceeds.
spec fn stops_waiting(layout: Layout, before: Tokens, after: Tokens, leaving: [Token]) -> Bool {
  opaque

  after.next_id == before.next_id
    and if any id, _ in before.by_id { is_finished(layout, before, id) } {
      leaving
          == before.by_id.entry_list()
            .filter(entry => is_finished(layout, before, entry.key))
            .map(entry => entry.value)
        and every id: Id {
          after.by_id.get(id)
            == if is_finished(layout, before, id) { none } else { before.by_id.get(id) }
        }
    } else {
      leaving.size == 1
        and leaving[0].input is none
        and merges.is_next(layout, before, leaving[0].step, leaving[0].within)
        and every id: Id {
          after.by_id.get(id)
            == if is_joined(before, leaving[0], id) { none } else { before.by_id.get(id) }
        }
    }
}

spec fn is_finished(layout: Layout, tokens: Tokens, id: Id) -> Bool {
  tokens.by_id.get(id) is some(token)
    and layout.has_inner_chart(token.step)
    and not is_occupied(tokens, id)
}

// Whether a token is the oldest on one of the inputs of the merge that `merged` leaves.
spec fn is_joined(tokens: Tokens, merged: Token, id: Id) -> Bool {
  tokens.by_id.get(id) is some(token)
    and token.step == merged.step
    and token.within == merged.within
    and token.input is not none
    and not any older, other in tokens.by_id { Int(older) < Int(id) and other == token }
}

// The next two claims test the moves themselves, by what must never happen to a user's work.

// A token that's waiting never vanishes. It only goes when nothing else is moving, and then either
// the merge that it's at sends a token on, or it stood for a run with no tokens left.
pub proof fn no_waiting_token_is_lost(
  layout: Layout,
  before: Scene,
  after: Scene,
  id: Id,
  answers: any Answers,
) {
  require is_move(layout, before, after, answers),
    is_sound(layout, before.resting),
    before.resting.by_id.has(id)

  token = before.resting.by_id[id]
  claim after.resting.by_id.get(id) == token
    or (before.is_still()
      and not is_occupied(before.resting, id)
      and any next in after.leaving { next.step == token.step and next.within == token.within })
}

// A process is never left without tokens, and so complete, except by its last one reaching an end.
pub proof fn only_an_end_takes_the_last_token(
  layout: Layout,
  before: Scene,
  after: Scene,
  answers: any Answers,
) {
  require is_move(layout, before, after, answers), after.is_still(), after.resting.by_id.is_empty()
  claim before.resting.by_id.is_empty() and before.leaving.size == 0 and before.crossing.size == 1
  claim layout.arrows.get(before.crossing[0]) is some(arrow)
    and layout.steps.get(arrow.to)?.kind == :end

  prove not after.resting.by_id.has(Id(before.resting.next_id))
}
