// The terms that claims about Tokens are written in. None of this is compiled.

part of tokens

// The tokens, and how they may change.

// Whether `runs` lists each token under the run that it's directly in, and has nothing else.
pub spec fn Tokens.are_grouped_in(self, runs: Runs) -> Bool {
  (every _, token in @by_id { runs.has(token.within) })
    and every run, entries in runs { @are_of_run(entries, run) }
}

// Whether `entries` are just the tokens that are directly in `run`.
pub spec fn Tokens.are_of_run(self, entries: [Entry], run: Run?) -> Bool {
  (every entry in entries {
    @by_id.get(entry.key) == entry.value and entry.value.within == run
  })
    and every id, token in @by_id {
      token.within != run or any entry in entries { entry.key == id }
    }
}

spec fn is_oldest_first(entries: [Entry]) -> Bool {
  every later in 0..entries.size {
    every earlier in 0..later { Int(entries[earlier].key) < Int(entries[later].key) }
  }
}

// Whether `entries` has just these tokens, in the same order.
pub spec fn Tokens.are_listed_in(self, entries: [(Id, Token)]) -> Bool {
  entries.size == @by_id.size
    and every index, entry in @by_id.entry_list() { entries[index] == (entry.key, entry.value) }
}

// Whether these are the same tokens in the same order, with the same lists and reminders, and would
// be given the same ids next.
pub spec fn Tokens.is_same_as(self, other: Tokens) -> Bool {
  @by_id.entry_list() == other.by_id.entry_list()
    and @next_id == other.next_id
    and @keeps_lists_of(other)
    and @keeps_reminders_of(other)
}

// Whether just the same reminders have gone off for each of these tokens as have in `other`.
pub spec fn Tokens.keeps_reminders_of(self, other: Tokens) -> Bool {
  every reminder: Reminder {
    @spent.has(reminder) == (@by_id.has(reminder.token) and other.spent.has(reminder))
  }
}

// Whether these are the tokens of `earlier`, once this reminder has gone off too.
pub spec fn Tokens.spends(self, earlier: Tokens, reminder: Reminder) -> Bool {
  identical(@by_id, earlier.by_id)
    and identical(@lists, earlier.lists)
    and @next_id == earlier.next_id
    and every other: Reminder {
      @spent.has(other) == (earlier.spent.has(other) or other == reminder)
    }
}

// Whether all that has gone off for each token is reminders on the step where it rests.
pub spec fn Tokens.has_spent_only_reminders(self, layout: Layout) -> Bool {
  every reminder in @spent {
    @by_id.get(reminder.token) is some(token) and layout.reminds(reminder.step, token.step)
  }
}

// Whether each of these tokens has the list that it has in `other`, or none if it has none there.
pub spec fn Tokens.keeps_lists_of(self, other: Tokens) -> Bool {
  every id, _ in @by_id { identical(@lists.get(id), other.lists.get(id)) }
}

// Whether calls of `add` could have made these tokens.
pub spec fn could_be_added(entries: [(Id, Token)], next_id: Int) -> Bool {
  1 <= next_id <= 1 << 56 and every index, (id, token) in entries {
    1 <= Int(id) < next_id
      and (index == 0 or Int(entries[index - 1].0) < Int(id))
      and (token.host() is not some(host) or any earlier in 0..index { entries[earlier].0 == host })
  }
}

pub proof fn listed_could_be_added(tokens: Tokens, entries: [(Id, Token)]) {
  require tokens.are_listed_in(entries), tokens.next_id <= 1 << 56
  require every _, token in tokens.by_id {
    token.host() is not some(host) or tokens.by_id.has(host)
  }

  claim could_be_added(entries, tokens.next_id)
}

pub spec fn Tokens.are_on(self, layout: Layout) -> Bool {
  every _, token in @by_id { token.step < layout.steps.size }
}

// Whether these could come after `earlier`: each token has either stayed put, or has a new id, and
// each list has only moved forward.
pub spec fn Tokens.follows(self, earlier: Tokens) -> Bool {
  @next_id >= earlier.next_id
    and (every id, token in @by_id { Int(id) >= earlier.next_id or earlier.by_id.get(id) == token })
    and every id, list in @lists {
      Int(id) >= earlier.next_id or (earlier.lists.get(id) is some(was) and list.follows(was))
    }
}

// Whether these are some of the tokens of `whole`, including every run that one of them is in.
pub spec fn Tokens.is_pruned_from(self, whole: Tokens) -> Bool {
  @next_id == whole.next_id
    and @keeps_lists_of(whole)
    and @keeps_reminders_of(whole)
    and every id, token in @by_id {
      whole.by_id.get(id) == token
        and (token.host() is not some(host) or @by_id.get(host) == whole.by_id.get(host))
    }
}

// Whether these are the tokens of `whole`, without `roots` and everything inside them.
pub spec fn Tokens.are_left_of(self, whole: Tokens, roots: [Id]) -> Bool {
  opaque

  @keeps_lists_of(whole) and every id: Id {
    @by_id.get(id)
      == if roots.any(root => whole.is_inside(id, root)) { none } else { whole.by_id.get(id) }
  }
}

pub proof fn follows_what_was_pruned(whole: Tokens, rest: Tokens, later: Tokens) {
  require rest.is_pruned_from(whole), later.follows(rest)
  claim later.follows(whole)
  claim every id, _ in whole.by_id { rest.by_id.has(id) or not later.by_id.has(id) }
  claim if later.keeps_reminders_of(rest) { later.keeps_reminders_of(whole) }
}

// Whether these are the tokens of `earlier`, and `token` under the next id.
pub spec fn Tokens.adds_to(self, earlier: Tokens, token: Token, list: ItemList?) -> Bool {
  @next_id == earlier.next_id + 1 and every id: Id {
    if Int(id) == earlier.next_id {
      @by_id.get(id) == token and identical(@lists.get(id), list)
    } else {
      @by_id.get(id) == earlier.by_id.get(id) and identical(@lists.get(id), earlier.lists.get(id))
    }
  }
}

// What a token is inside.

// Whether a token is `root`, or is inside it at any depth.
pub spec fn Tokens.is_inside(self, id: Id, root: Id) -> Bool {
  decreases max(Int(id), 0)

  id == root
    or (@by_id.get(id) is some(token) and token.host() is some(outer) and @is_inside(outer, root))
}

// The items that a token in the run `within` is inside, outermost first.
pub spec fn Tokens.items_outside(self, within: Run?) -> [Item] {
  decreases max(Int(within?.token else Id(0)), 0)
  claim if @lists.is_empty() { result.size == 0 }
  claim result.size
    <= if within is some(run) and @by_id.position(run.token) is some(at) { at + 1 } else { 0 }

  run = within else return []
  host = @by_id.get(run.token) else return []
  outer = @items_outside(host.within)
  index = run.item else return outer
  text = @lists.get(run.token)?.texts.get(index) else return outer
  outer + [Item { text, index }]
}

// The runs of those items, innermost first.
pub spec fn Tokens.item_runs_outside(self, within: Run?) -> [Run] {
  decreases max(Int(within?.token else Id(0)), 0)

  run = within else return []
  host = @by_id.get(run.token) else return []
  outer = @item_runs_outside(host.within)
  if run.item is none { outer } else { [run] + outer }
}

// Whether two runs are in different items: each is in an item that the other is outside of.
pub spec fn Tokens.are_apart(self, a: Run?, b: Run?) -> Bool {
  @item_runs_outside(a).first() is some(item_of_a)
    and @item_runs_outside(b).first() is some(item_of_b)
    and not @item_runs_outside(b).has(item_of_a)
    and not @item_runs_outside(a).has(item_of_b)
}

// Whether a token is in a run of one of `roots`, at any depth.
pub spec fn Tokens.is_within_any(self, id: Id, roots: Set<Id>) -> Bool {
  @by_id.get(id)?.host() is some(host) and roots.any(root => @is_inside(host, root))
}

// How far the tokens' lists have got.

// Whether `run` is that of an item which its list has room to start now.
pub spec fn Tokens.may_start(self, run: Run) -> Bool {
  @lists.get(run.token) is some(list)
    and run.item is some(item)
    and list.started <= item < list.started + list.room()
}

// Whether `openings` has just the lists that have room, oldest first.
pub spec fn Tokens.has_openings(self, openings: [Opening]) -> Bool {
  are_oldest_first(openings)
    and (every opening in openings {
      @lists.get(opening.token) is some(list)
        and list.room() > 0
        and list.running.size == opening.busy
    })
    and every id, list in @lists {
      list.room() == 0 or any opening in openings { opening.token == id }
    }
}

pub spec fn are_oldest_first(openings: [Opening]) -> Bool {
  every later in 0..openings.size {
    every earlier in 0..later { Int(openings[earlier].token) < Int(openings[later].token) }
  }
}

// Whether these are the tokens of `earlier`, once the items that started in `openings` have ended.
pub spec fn Tokens.ends_new_items_of(self, earlier: Tokens, openings: [Opening]) -> Bool {
  @has_tokens_of(earlier)
    and (every opening in openings {
      @lists.get(opening.token) is some(list)
        and earlier.lists.get(opening.token) is some(was)
        and list.keeps_oldest_of(was, opening.busy)
    })
    and every id: Id {
      identical(@lists.get(id), earlier.lists.get(id))
        or any opening in openings { opening.token == id }
    }
}

// Whether these are the tokens of `earlier`, once every item that may start has started.
pub spec fn Tokens.fills_lists_of(self, earlier: Tokens) -> Bool {
  @has_tokens_of(earlier) and every id, list in @lists {
    earlier.lists.get(id) is some(was) and list.is_filled_from(was)
  }
}

// Whether these differ from `earlier` only in how far their lists have got.
spec fn Tokens.has_tokens_of(self, earlier: Tokens) -> Bool {
  identical(@by_id, earlier.by_id)
    and identical(@spent, earlier.spent)
    and @next_id == earlier.next_id
    and every id: Id { @lists.has(id) == earlier.lists.has(id) }
}

// The order in which items start: those of the oldest token first, in the order of its list. Merges
// take the tokens the other way round.
pub spec fn is_earlier_run(a: Run?, b: Run?) -> Bool {
  a is some(first)
    and b is some(second)
    and if first.token == second.token {
      second.item is some(later) and (first.item is not some(earlier) or earlier < later)
    } else {
      Int(first.token) < Int(second.token)
    }
}

// Whether these are different runs, in the order of `is_earlier_run`.
pub spec fn are_oldest_run_first(runs: [Run]) -> Bool {
  every later in 0..runs.size {
    every earlier in 0..later { is_earlier_run(runs[earlier], runs[later]) }
  }
}
