// Starts and ends the items in the tokens' lists.

part of tokens

// A token whose list has room to start items. `busy` is how many it has running before they start.
// New items go after those, so it also tells which items started in this opening.
pub data Opening { token: Id, busy: Size }

// The lists that have room to start items, oldest first.
pub fn Tokens.openings(self) -> List<Opening> {
  claim never panics
  claim @has_openings(result)

  var openings = List<Opening>()
  for token, _ in @by_id {
    invariant are_oldest_first(openings) and every opening in openings {
      not _rest.has(opening.token)
        and @lists.get(opening.token) is some(list)
        and list.room() > 0
        and list.running.size == opening.busy
    }

    invariant every id, list in @lists {
      _rest.has(id) or list.room() == 0 or any opening in openings { opening.token == id }
    }

    if @lists.get(token) is some(list) and list.may_start_next() {
      openings.push(Opening { token, busy: list.running.size })
    }
  }

  openings
}

// Starts every item that may start now, and returns their runs.
pub fn Tokens.start_items(edit self, openings: [Opening]) -> List<Run> {
  proved require @has_openings(openings)
  claim never panics
  claim @fills_lists_of(old self)
  claim every run: Run { result.has(run) == (old self).may_start(run) }
  claim are_oldest_run_first(result)

  var runs = List<Run>()
  for done, opening in openings {
    invariant every id: Id { @lists.has(id) == (old @lists).has(id) }
    invariant every id, list in @lists {
      (old @lists).get(id) is some(was)
        and if any later in openings[done..] { later.token == id } {
          identical(list, was)
        } else {
          list.is_filled_from(was)
        }
    }

    invariant every run: Run {
      runs.has(run)
        == ((old self).may_start(run)
          and any earlier in openings[..done] { earlier.token == run.token })
    }

    invariant are_oldest_run_first(runs)

    edit list = @lists[opening.token]
    first = list.started
    list.fill()
    add_runs(edit runs, opening.token, first, list.started)
  }

  runs
}

// Adds the runs of a token's items from `first` up to `end`.
fn add_runs(edit runs: List<Run>, token: Id, first: Size, end: Size) {
  proved require first <= end and are_oldest_run_first(runs)
  proved require every run in runs { Int(run.token) < Int(token) }
  claim are_oldest_run_first(runs)
  claim every run: Run {
    runs.has(run)
      == ((old runs).has(run)
        or (run.token == token and run.item is some(item) and first <= item < end))
  }

  for next in first..end { runs.push(Run { token, item: next }) }
}

// Ends every running item whose run isn't one of `occupied`.
pub fn Tokens.end_items(edit self, occupied: Set<Run>) {
  claim @has_tokens_of(old self)
  claim every token, list in @lists {
    (old @lists).get(token) is some(was)
      and list.is_left_of(was, item => occupied.has(Run { token, item }))
  }

  for token, edit list in @lists { list.end_idle(item => occupied.has(Run { token, item })) }
}

// Ends the items that started in these openings, and leaves those that were already running.
pub fn Tokens.end_new_items(edit self, openings: [Opening]) {
  proved require are_oldest_first(openings) and every opening in openings {
    @lists.get(opening.token) is some(list) and opening.busy <= list.running.size
  }

  claim @ends_new_items_of(old self, openings)

  for done, opening in openings {
    invariant @ends_new_items_of(old self, openings[..done])

    @lists[opening.token].end_newest(opening.busy)
  }
}

// Takes their lists from these tokens, with everything that's inside them. The tokens stay.
pub fn Tokens.drop_lists(edit self, ids: Set<Id>) {
  claim @next_id == old @next_id and @keeps_reminders_of(old self)
  claim every id: Id {
    @by_id.get(id) == if (old self).is_within_any(id, ids) { none } else { (old @by_id).get(id) }
  }

  claim every id, _ in @by_id {
    identical(@lists.get(id), if ids.has(id) { none } else { (old @lists).get(id) })
  }

  emptied = @subtrees(ids)
  prove every id, token in @by_id {
    emptied.has(id) == (ids.has(id) or (token.host() is some(host) and emptied.has(host)))
  }

  @by_id.retain((_, token) => token.host() is not some(host) or not emptied.has(host))
  @lists.retain((id, _) => not emptied.has(id))
  @spent.retain(reminder => @by_id.has(reminder.token))
}
