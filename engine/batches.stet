// Remembers which items started last. If none of them has brought a token to rest, they have all
// ended and nothing else has changed. So the next ones can start without a look at any other token,
// which a list with a limit would otherwise take for each item that it skips.

part of moves

// The lists whose items were the last to start, and the id that the next token would then have got.
type Batch { openings: List<Opening>, next_id: Int }

spec fn Batch.is_true_of(self, layout: Layout, tokens: Tokens) -> Bool {
  opaque

  @openings.size > 0
    and (@next_id < tokens.next_id
      or (@next_id == tokens.next_id and have_just_started(layout, tokens, @openings)))
}

// Whether the items that started in `openings` have no tokens yet, and nothing else is due to end
// or to start.
spec fn have_just_started(layout: Layout, tokens: Tokens, openings: [Opening]) -> Bool {
  opaque

  are_oldest_first(openings)
    and not has_room(tokens)
    and (every opening in openings {
      tokens.lists.get(opening.token) is some(list)
        and opening.busy < list.running.size
        and every at, item in list.running {
          has_tokens(tokens, Run { token: opening.token, item }) == (at < opening.busy)
        }
    })
    and every id, _ in tokens.by_id {
      (any opening in openings { opening.token == id })
        or (not is_finished(layout, tokens, id)
          and (tokens.lists.get(id) is not some(list)
            or every item in list.running { has_tokens(tokens, Run { token: id, item }) }))
    }
}

// Whether every item in the batch has ended, and each of its lists goes on to others.
fn Batch.was_skipped(self, layout: Layout, tokens: Tokens, answers: any Answers) -> Bool {
  proved require is_sound(layout, tokens) and @is_true_of(layout, tokens)
  claim terminates
  claim if result {
    @openings.size > 0 and go_on(layout, tokens, @openings, answers)
  }

  if @next_id != tokens.next_id { return false }

  for opening in @openings {
    proof the_older_items_are_busy(layout, tokens, @openings, opening)
    if not tokens.lists[opening.token].has_more_to_start() { return false }
    if ask_enough(layout, tokens, opening.token, opening.busy, answers) { return false }
  }

  true
}

// Ends the items of a batch that was skipped, and starts as many again in the same lists.
fn Report.start_next_batch(
  edit self,
  layout: Layout,
  edit tokens: Tokens,
  take skipped: Batch,
  answers: any Answers,
) {
  proved require @is_true_of(layout, tokens, answers) and @trail.last.is_still()
  proved require skipped.openings.size > 0 and go_on(layout, tokens, skipped.openings, answers)
  claim @is_true_of(layout, tokens, answers) and @continues(old self) and @has_crossed()
  claim @leaving.size > 0

  tokens.end_new_items(skipped.openings)
  proof skipped_items_end(layout, old tokens, tokens, skipped.openings, answers)
  proof skipped_items_leave_room(layout, old tokens, tokens, skipped.openings)
  proof ending_is_safe(layout, old tokens, tokens, answers)
  @trail.add(layout, proof_only(@scene(tokens)), answers)

  @batch = start_items(layout, edit tokens, edit @leaving, take skipped.openings)
  @trail.add(layout, proof_only(@scene(tokens)), answers)
}

spec fn go_on(layout: Layout, tokens: Tokens, openings: [Opening], answers: any Answers) -> Bool {
  have_just_started(layout, tokens, openings)
    and every opening in openings { goes_on(layout, tokens, opening.token, answers) }
}

spec fn goes_on(layout: Layout, tokens: Tokens, id: Id, answers: any Answers) -> Bool {
  tokens.lists.get(id) is some(list)
    and list.started < list.texts.size
    and not has_had_enough(layout, tokens, id, answers)
}
