// Lemmas about moving tokens.

part of moves

proof fn no_moves(layout: Layout, scene: Scene, holds: fn(ArrowIndex) -> Bool?) {
  claim leads_to(layout, scene, scene, holds)

  tells_story(layout, scene, scene, Story { scenes: [scene] }, holds)
}

proof fn one_more_move(
  layout: Layout,
  first: Scene,
  before: Scene,
  after: Scene,
  holds: fn(ArrowIndex) -> Bool?,
) {
  require leads_to(layout, first, before, holds), is_move(layout, before, after, holds)
  claim leads_to(layout, first, after, holds)

  unfold leads_to(layout, first, before, holds)
  prove every story: Story {
    if story.goes(layout, first, before, holds) { leads_to(layout, first, after, holds) }
  } by {
    tells_story(layout, first, after, Story { scenes: story.scenes + [after] }, holds)
  }
}

proof fn tells_story(
  layout: Layout,
  first: Scene,
  last: Scene,
  story: Story,
  holds: fn(ArrowIndex) -> Bool?,
) {
  require story.goes(layout, first, last, holds)
  claim leads_to(layout, first, last, holds)
}

proof fn joins_the_filled(tokens: Tokens, merge: merges.Merge, joined: [Id]) {
  require merge.matches(tokens), joined == merge.filled.values()
  claim every id: Id {
    joined.has(id) == is_joined(tokens, Token { step: merge.step, within: merge.within }, id)
  }

  prove every id in joined {
    is_joined(tokens, Token { step: merge.step, within: merge.within }, id)
  }

  prove every id, token in tokens.by_id {
    if is_joined(tokens, Token { step: merge.step, within: merge.within }, id)
        and token.input is some(input) {
      merge.filled.get(input) == id
    }
  }
}

pub proof fn only_runs_hold_tokens(layout: Layout, tokens: Tokens, inner: Id, outer: Id) {
  decreases max(Int(inner), 0)
  require is_sound(layout, tokens),
    tokens.by_id.get(outer) is some(token) and not layout.is_subprocess(token.step)
  claim tokens.is_inside(inner, outer) == (inner == outer)

  if tokens.by_id.get(inner)?.within is some(run) {
    only_runs_hold_tokens(layout, tokens, run, outer)
  }
}
