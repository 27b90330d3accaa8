// Lemmas about moving tokens.

part of moves

proof fn no_moves(layout: Layout, scene: Scene, answers: any Answers) {
  claim leads_to(layout, scene, scene, answers)

  tells_story(layout, scene, scene, Story { scenes: [scene] }, answers)
}

proof fn one_more_move(
  layout: Layout,
  first: Scene,
  before: Scene,
  after: Scene,
  answers: any Answers,
) {
  require leads_to(layout, first, before, answers), is_move(layout, before, after, answers)
  claim leads_to(layout, first, after, answers)

  unfold leads_to(layout, first, before, answers)
  prove every story: Story {
    if story.goes(layout, first, before, answers) { leads_to(layout, first, after, answers) }
  } by {
    tells_story(layout, first, after, Story { scenes: story.scenes + [after] }, answers)
  }
}

proof fn tells_story(
  layout: Layout,
  first: Scene,
  last: Scene,
  story: Story,
  answers: any Answers,
) {
  require story.goes(layout, first, last, answers)
  claim leads_to(layout, first, last, answers)
}

proof fn joins_the_filled(tokens: Tokens, merge: merges.Merge, joined: [Id]) {
  require merge.matches(tokens), joined == merge.filled.values()
  claim every id: Id {
    joined.has(id) == is_joined(tokens, Token { step: merge.step, within: merge.within }, id)
  }
}

pub proof fn only_runs_hold_tokens(layout: Layout, tokens: Tokens, inner: Id, outer: Id) {
  decreases max(Int(inner), 0)
  require is_sound(layout, tokens),
    tokens.by_id.get(outer) is some(token) and not layout.has_inner_chart(token.step)
  claim tokens.is_inside(inner, outer) == (inner == outer)

  if tokens.by_id.get(inner)?.host() is some(run) {
    only_runs_hold_tokens(layout, tokens, run, outer)
  }
}

// How many runs a token is inside.
spec fn depth(tokens: Tokens, id: Id) -> Int {
  decreases max(Int(id), 0)
  claim result >= 0

  if tokens.by_id.get(id)?.host() is some(run) { depth(tokens, run) + 1 } else { 0 }
}

proof fn same_step_same_depth(layout: Layout, tokens: Tokens, a: Id, b: Id) {
  decreases max(Int(a), 0)
  require is_sound(layout, tokens), tokens.by_id.has(a), tokens.by_id.has(b)
  require tokens.by_id[a].step == tokens.by_id[b].step
  claim depth(tokens, a) == depth(tokens, b)

  if tokens.by_id[a].host() is some(outer_a) and tokens.by_id[b].host() is some(outer_b) {
    same_step_same_depth(layout, tokens, outer_a, outer_b)
  }
}

proof fn inside_is_deeper(tokens: Tokens, inner: Id, outer: Id) {
  decreases max(Int(inner), 0)
  claim if tokens.is_inside(inner, outer) { depth(tokens, inner) >= depth(tokens, outer) }

  if tokens.by_id.get(inner)?.host() is some(run) { inside_is_deeper(tokens, run, outer) }
}

// One run of a step is never inside another, so stopping several leaves the runs around them going.
pub proof fn runs_of_a_step_are_apart(layout: Layout, tokens: Tokens, a: Id, b: Id) {
  require is_sound(layout, tokens), tokens.by_id.has(a), tokens.by_id.has(b)
  require tokens.by_id[a].step == tokens.by_id[b].step
  claim if tokens.by_id[a].host() is some(run) { not tokens.is_inside(run, b) }

  same_step_same_depth(layout, tokens, a, b)
  if tokens.by_id[a].host() is some(run) { inside_is_deeper(tokens, run, b) }
}

// How many more times tokens could leave the first `steps` steps in this report.
spec fn passes_left(passed: [StepIndex], steps: Int, limit: Int) -> Int {
  decreases max(steps, 0)
  claim result >= 0

  if steps <= 0 { return 0 }
  passes_left(passed, steps - 1, limit) + max(limit - passed.count(step => step == steps - 1), 0)
}

proof fn one_pass_fewer(passed: [StepIndex], step: StepIndex, steps: Int, limit: Int) {
  decreases max(steps, 0)
  require passed.count_of(step) < limit
  claim passes_left(passed + [step], steps, limit)
    == passes_left(passed, steps, limit) - Int(step < steps)

  if steps > 0 { one_pass_fewer(passed, step, steps - 1, limit) }
}
