// What stays true of a Report from one move to the next.

part of moves

// The scene that a report began with, and the one that its moves have led to. It takes no memory,
// and adding to it does nothing when the program runs.
type Trail { first: ProofOnly<Scene>, last: ProofOnly<Scene> }

fn Trail.new(first: ProofOnly<Scene>) -> Trail { Trail { first, last: first } }

// Whether the moves were legal. Each is a safe change, and so all of them together are too.
spec fn Trail.is_legal(self, layout: Layout, answers: any Answers) -> Bool {
  leads_to(layout, @first, @last, answers) and is_safe_change(layout, @first.resting, @last.resting)
}

// Records one move, or none if the scene is the same.
fn Trail.add(edit self, layout: Layout, next: ProofOnly<Scene>, answers: any Answers) {
  proved require @is_legal(layout, answers) and is_safe_change(layout, @last.resting, next.resting)
  proved require identical(next, @last) or is_move(layout, @last, next, answers)
  claim @is_legal(layout, answers) and identical(@first, old @first) and identical(@last, next)

  proof safe_changes_add_up(layout, @first.resting, @last.resting, next.resting)
  proof if not identical(next, @last) { one_more_move(layout, @first, @last, next, answers) }
  @last = next
}

// The last scene on the trail, with the tokens where they are now.
spec fn Report.scene(self, tokens: Tokens) -> Scene {
  Scene { ..@trail.last, resting: tokens, leaving: @leaving.items() }
}

// The same, when `token` has just left its step by these arrows.
spec fn Report.departed(self, tokens: Tokens, token: Token, arrows: [ArrowIndex]) -> Scene {
  passed = @trail.last.passed + [@limit.latest]
  Scene { ..@scene(tokens), crossing: arrows, within: token.within, passed }
}

// The same, when a token has just crossed an arrow, and the `rest` are still to be crossed.
spec fn Report.arrived(self, tokens: Tokens, rest: [ArrowIndex]) -> Scene {
  Scene { ..@scene(tokens), crossing: rest }
}

// Whether legal moves have led to these tokens, and all that the report keeps is right for them.
spec fn Report.is_true_of(self, layout: Layout, tokens: Tokens, answers: any Answers) -> Bool {
  @trail.is_legal(layout, answers)
    and identical(@trail.last.resting, tokens)
    and @trail.last.leaving == @leaving.items()
    and are_in_their_runs(layout, tokens, @leaving)
    and @has_counted_its_passes(layout)
    and @memo.is_true_of(layout)
    and (@batch is not some(batch) or batch.is_true_of(layout, tokens))
}

spec fn are_in_their_runs(layout: Layout, tokens: Tokens, leaving: Deque<Token>) -> Bool {
  every token in leaving.items() { is_in_its_run(layout, tokens, token) }
}

// Whether the limit has counted each pass on the trail, and none was too many.
spec fn Report.has_counted_its_passes(self, layout: Layout) -> Bool {
  @limit.crowd.is_valid(layout)
    and @limit.crowd.is_of(@trail.first.resting, @trail.first.leaving)
    and every place: Place {
      @limit.passes.at(place)
        == @trail.last.passed.count_of(place)
        <= @trail.first.pass_limit(layout, place, @limit.max_passes)
    }
}

spec fn Report.began(self, first: Scene, max_passes: Size) -> Bool {
  identical(@trail.first, first) and @limit.max_passes == max_passes
}

// Whether this is `earlier` after some moves, of which none was a departure.
spec fn Report.continues(self, earlier: Report) -> Bool {
  @began(earlier.trail.first, earlier.limit.max_passes)
    and @trail.last.passed == earlier.trail.last.passed
}

// Whether no token is on an arrow.
spec fn Report.has_crossed(self) -> Bool { @trail.last.crossing.size == 0 }

// Whether `token` has departed, and these arrows of its are still to be crossed.
spec fn Report.is_crossing(
  self,
  layout: Layout,
  tokens: Tokens,
  token: Token,
  arrows: [ArrowIndex],
) -> Bool {
  @trail.last.crossing == arrows
    and @trail.last.within == token.within
    and is_in_its_run(layout, tokens, token)
    and every arrow in arrows { layout.leaves(arrow, token.step) }
}

// No place allows more passes than this.
spec fn Report.highest_limit(self) -> Int {
  @limit.max_passes + @trail.first.resting.by_id.size + @trail.first.leaving.size
}

// Each departure leaves fewer of these, so a report ends.
spec fn Report.passes_left(self, layout: Layout) -> Int {
  passes.left(@trail.last.passed, layout.steps.size, @highest_limit())
}

// Counting a pass that's within the limit leaves fewer.
proof fn Report.one_fewer_pass_left(self, layout: Layout, tokens: Tokens, token: Token) {
  require is_sound(layout, tokens), is_in_its_run(layout, tokens, token)
  require is_place_of(@limit.latest, tokens, token)
  require @trail.last.passed.count_of(@limit.latest) < @highest_limit()
  claim passes.left(@trail.last.passed + [@limit.latest], layout.steps.size, @highest_limit())
    < @passes_left(layout)

  few_items_are_around(layout, tokens, token)
  passes.one_fewer_left(@trail.last.passed, @limit.latest, layout.steps.size, @highest_limit())
}
