// The tokens that are at rest in one process.

import bytes { Bytes }
import json { Json }
import ./items { Item, ItemList }
import ./layout { ArrowIndex, Layout, StepIndex }

// Names one token while it rests at one step. A process never uses the same id twice, so a late
// report can't be mistaken for one about newer work.
pub type Id = distinct Int

Id is Json, Bytes

// One token can have several timers, so each is known by its name too.
pub data TimerId is Json, Bytes { token: Id, name: Text }

// One run of an inner chart, and the token that stands for it in the chart around it. A token at a
// subprocess has one run, and one at a for-each step has a run for each item that's running.
pub data Run { token: Id, item: Size? = none }

pub data Token {
  step: StepIndex,
  within: Run?,               // The run that this token belongs to, unless it's in the outer chart.
  input: ArrowIndex? = none,  // At a merge, the arrow that the token came by.
}

// The token that this one is directly inside.
pub fn Token.host(self) -> Id? { @within?.token }

// The reminder at `step`, which was set for this token.
pub data Reminder { token: Id, step: StepIndex }

// A token whose list has room to start items, and how many it already has running.
pub data Opening { token: Id, busy: Size }

// The tokens are kept in the order that they arrived. Each one at a for-each step has a list, until
// it has had enough and is about to leave. `spent` has their reminders that have gone off. Those
// aren't in each Token, which would then be slower to copy.
pub type Tokens {
  pub readonly by_id: Map<Id, Token>,
  pub readonly lists: Map<Id, ItemList>,
  pub readonly spent: Set<Reminder>,
  pub readonly next_id: Int,
}
  claim @next_id >= 1
  claim every id, token in @by_id {
    1 <= Int(id) < @next_id and (token.host() is not some(host) or 1 <= Int(host) < Int(id))
  }

  claim is_oldest_first(@by_id.entry_list())
  claim every id, _ in @lists { @by_id.has(id) }
  claim every reminder in @spent { @by_id.has(reminder.token) }

pub type Entry = MapEntry<Id, Token>
pub type Runs = Map<Run?, List<Entry>>

// Whether `runs` lists each token under the run that it's directly in, and has nothing else.
pub spec fn Tokens.are_grouped_in(self, runs: Runs) -> Bool {
  (every _, token in @by_id { runs.has(token.within) })
    and every run, entries in runs { @are_of_run(entries, run) }
}

// Whether `entries` are just the tokens that are directly in `run`.
pub spec fn Tokens.are_of_run(self, entries: [Entry], run: Run?) -> Bool {
  (every entry in entries {
    @by_id.get(entry.key) == entry.value and entry.value.within == run
  })
    and every id, token in @by_id {
      token.within != run or any entry in entries { entry.key == id }
    }
}

spec fn is_oldest_first(entries: [Entry]) -> Bool {
  every later in 0..entries.size {
    every earlier in 0..later { Int(entries[earlier].key) < Int(entries[later].key) }
  }
}

// Whether `entries` has just these tokens, in the same order.
pub spec fn Tokens.are_listed_in(self, entries: [(Id, Token)]) -> Bool {
  entries.size == @by_id.size
    and every index, entry in @by_id.entry_list() { entries[index] == (entry.key, entry.value) }
}

// Whether these are the same tokens in the same order, with the same lists and reminders, and would
// be given the same ids next.
pub spec fn Tokens.is_same_as(self, other: Tokens) -> Bool {
  @by_id.entry_list() == other.by_id.entry_list()
    and @next_id == other.next_id
    and @keeps_lists_of(other)
    and @keeps_reminders_of(other)
}

// Whether just the same reminders have gone off for each of these tokens as have in `other`.
pub spec fn Tokens.keeps_reminders_of(self, other: Tokens) -> Bool {
  every reminder: Reminder {
    @spent.has(reminder) == (@by_id.has(reminder.token) and other.spent.has(reminder))
  }
}

// Whether these are the tokens of `earlier`, once this reminder has gone off too.
pub spec fn Tokens.spends(self, earlier: Tokens, reminder: Reminder) -> Bool {
  identical(@by_id, earlier.by_id)
    and identical(@lists, earlier.lists)
    and @next_id == earlier.next_id
    and every other: Reminder {
      @spent.has(other) == (earlier.spent.has(other) or other == reminder)
    }
}

// Whether all that has gone off for each token is reminders on the step where it rests.
pub spec fn Tokens.has_spent_only_reminders(self, layout: Layout) -> Bool {
  every reminder in @spent {
    @by_id.get(reminder.token) is some(token) and layout.reminds(reminder.step, token.step)
  }
}

// Whether each of these tokens has the list that it has in `other`, or none if it has none there.
pub spec fn Tokens.keeps_lists_of(self, other: Tokens) -> Bool {
  every id, _ in @by_id { identical(@lists.get(id), other.lists.get(id)) }
}

// Whether calls of `add` could have made these tokens.
pub spec fn could_be_added(entries: [(Id, Token)], next_id: Int) -> Bool {
  1 <= next_id <= 1 << 56 and every index, (id, token) in entries {
    1 <= Int(id) < next_id
      and (index == 0 or Int(entries[index - 1].0) < Int(id))
      and (token.host() is not some(host) or any earlier in 0..index { entries[earlier].0 == host })
  }
}

pub proof fn listed_could_be_added(tokens: Tokens, entries: [(Id, Token)]) {
  require tokens.are_listed_in(entries), tokens.next_id <= 1 << 56
  require every _, token in tokens.by_id {
    token.host() is not some(host) or tokens.by_id.has(host)
  }

  claim could_be_added(entries, tokens.next_id)
}

pub spec fn Tokens.are_on(self, layout: Layout) -> Bool {
  every _, token in @by_id { token.step < layout.steps.size }
}

// Whether a token is `run`, or is inside it at any depth.
pub spec fn Tokens.is_inside(self, id: Id, run: Id) -> Bool {
  decreases max(Int(id), 0)

  id == run
    or (@by_id.get(id) is some(token) and token.host() is some(outer) and @is_inside(outer, run))
}

// The items that a token in the run `within` is inside, outermost first.
pub spec fn Tokens.items_outside(self, within: Run?) -> [Item] {
  decreases max(Int(within?.token else Id(0)), 0)
  claim if @lists.is_empty() { result.size == 0 }
  claim result.size
    <= if within is some(run) and @by_id.position(run.token) is some(at) { at + 1 } else { 0 }

  run = within else return []
  host = @by_id.get(run.token) else return []
  outer = @items_outside(host.within)
  index = run.item else return outer
  text = @lists.get(run.token)?.texts.get(index) else return outer
  outer + [Item { text, index }]
}

// The runs of those items, innermost first.
pub spec fn Tokens.item_runs_outside(self, within: Run?) -> [Run] {
  decreases max(Int(within?.token else Id(0)), 0)

  run = within else return []
  host = @by_id.get(run.token) else return []
  outer = @item_runs_outside(host.within)
  if run.item is none { outer } else { [run] + outer }
}

// Whether two runs are in different items: each is in an item that the other is outside of.
pub spec fn Tokens.are_apart(self, a: Run?, b: Run?) -> Bool {
  @item_runs_outside(a).first() is some(item_of_a)
    and @item_runs_outside(b).first() is some(item_of_b)
    and not @item_runs_outside(b).has(item_of_a)
    and not @item_runs_outside(a).has(item_of_b)
}

// Whether `run` is that of an item which its list has room to start now.
pub spec fn Tokens.may_start(self, run: Run) -> Bool {
  @lists.get(run.token) is some(list)
    and run.item is some(item)
    and list.started <= item < list.started + list.room()
}

// Whether `openings` has just the lists that have room, oldest first.
pub spec fn Tokens.has_openings(self, openings: [Opening]) -> Bool {
  are_oldest_first(openings)
    and (every opening in openings {
      @lists.get(opening.token) is some(list)
        and list.room() > 0
        and list.running.size == opening.busy
    })
    and every id, list in @lists {
      list.room() == 0 or any opening in openings { opening.token == id }
    }
}

pub spec fn are_oldest_first(openings: [Opening]) -> Bool {
  every later in 0..openings.size {
    every earlier in 0..later { Int(openings[earlier].token) < Int(openings[later].token) }
  }
}

// Whether these are the tokens of `earlier`, once the items that started in `openings` have ended.
pub spec fn Tokens.reopens(self, earlier: Tokens, openings: [Opening]) -> Bool {
  @has_tokens_of(earlier)
    and (every opening in openings {
      @lists.get(opening.token) is some(list)
        and earlier.lists.get(opening.token) is some(was)
        and list.keeps_oldest_of(was, opening.busy)
    })
    and every id: Id {
      identical(@lists.get(id), earlier.lists.get(id))
        or any opening in openings { opening.token == id }
    }
}

// Whether these are the tokens of `earlier`, once every item that may start has started.
pub spec fn Tokens.fills_lists_of(self, earlier: Tokens) -> Bool {
  @has_tokens_of(earlier) and every id, list in @lists {
    earlier.lists.get(id) is some(was) and list.is_filled_from(was)
  }
}

// Whether these differ from `earlier` only in how far their lists have got.
spec fn Tokens.has_tokens_of(self, earlier: Tokens) -> Bool {
  identical(@by_id, earlier.by_id)
    and identical(@spent, earlier.spent)
    and @next_id == earlier.next_id
    and every id: Id { @lists.has(id) == earlier.lists.has(id) }
}

// The order in which items start: those of the oldest token first, in the order of its list. Merges
// take the tokens the other way round.
pub spec fn is_earlier_run(a: Run?, b: Run?) -> Bool {
  a is some(first)
    and b is some(second)
    and if first.token == second.token {
      second.item is some(later) and (first.item is not some(earlier) or earlier < later)
    } else {
      Int(first.token) < Int(second.token)
    }
}

// Whether these could come after `earlier`: each token has either stayed put, or has a new id, and
// each list has only moved forward.
pub spec fn Tokens.follows(self, earlier: Tokens) -> Bool {
  @next_id >= earlier.next_id
    and (every id, token in @by_id { Int(id) >= earlier.next_id or earlier.by_id.get(id) == token })
    and every id, list in @lists {
      Int(id) >= earlier.next_id or (earlier.lists.get(id) is some(was) and list.follows(was))
    }
}

// Whether these are some of the tokens of `whole`, including every run that one of them is in.
pub spec fn Tokens.is_pruned_from(self, whole: Tokens) -> Bool {
  @next_id == whole.next_id
    and @keeps_lists_of(whole)
    and @keeps_reminders_of(whole)
    and every id, token in @by_id {
      whole.by_id.get(id) == token
        and (token.host() is not some(host) or @by_id.get(host) == whole.by_id.get(host))
    }
}

// Whether these are the tokens of `whole`, without `roots` and everything inside them.
pub spec fn Tokens.are_left_of(self, whole: Tokens, roots: [Id]) -> Bool {
  opaque

  @keeps_lists_of(whole) and every id: Id {
    @by_id.get(id)
      == if roots.any(root => whole.is_inside(id, root)) { none } else { whole.by_id.get(id) }
  }
}

pub proof fn follows_what_was_pruned(whole: Tokens, rest: Tokens, later: Tokens) {
  require rest.is_pruned_from(whole), later.follows(rest)
  claim later.follows(whole)
  claim every id, _ in whole.by_id { rest.by_id.has(id) or not later.by_id.has(id) }
  claim if later.keeps_reminders_of(rest) { later.keeps_reminders_of(whole) }
}

// Whether these are the tokens of `earlier`, and `token` under the next id.
pub spec fn Tokens.adds_to(self, earlier: Tokens, token: Token, list: ItemList?) -> Bool {
  @next_id == earlier.next_id + 1 and every id: Id {
    if Int(id) == earlier.next_id {
      @by_id.get(id) == token and identical(@lists.get(id), list)
    } else {
      @by_id.get(id) == earlier.by_id.get(id) and identical(@lists.get(id), earlier.lists.get(id))
    }
  }
}

pub fn Tokens.new() -> Tokens {
  Tokens { by_id: Map(), lists: Map(), spent: Set(), next_id: 1 }
}

// Rebuilds saved tokens, or returns none if calls of `add` couldn't have made them.
pub fn Tokens.restore(entries: [(Id, Token)], next_id: Int) -> Tokens? {
  claim (result is not none) == could_be_added(entries, next_id)
  claim if result is some(tokens) {
    tokens.are_listed_in(entries)
      and tokens.next_id == next_id
      and tokens.lists.is_empty()
      and tokens.spent.is_empty()
  }

  // No process could count past a Size, and one that claimed to might overflow.
  if next_id < 1 or Size.of(next_id) is none { return none }

  var by_id = Map<Id, Token>(), previous = 0
  for done, (id, token) in entries {
    invariant by_id.size == done
      and every index, entry in by_id.entry_list() { entries[index] == (entry.key, entry.value) }
    invariant previous == if done == 0 { 0 } else { Int(entries[done - 1].0) }
    invariant is_oldest_first(by_id.entry_list())

    if not previous < Int(id) < next_id { return none }
    if token.host() is some(host) and not by_id.has(host) { return none }
    by_id[id] = token
    previous = Int(id)
  }

  Tokens { by_id, lists: Map(), spent: Set(), next_id }
}

pub fn Tokens.add(edit self, token: Token, take list: ItemList?) -> Id {
  proved require token.host() is not some(host) or @by_id.has(host)

  id = Id(@next_id)
  @next_id += 1
  @by_id[id] = token
  if take list is some(given) { @lists[id] = given }
  id
}

// Gives a restored token its list.
pub fn Tokens.give_list(edit self, id: Id, take list: ItemList) {
  proved require @by_id.has(id)
  claim identical(@by_id, old @by_id) and @next_id == old @next_id and identical(@spent, old @spent)
  claim every other: Id {
    identical(@lists.get(other), if other == id { old list } else { (old @lists).get(other) })
  }

  @lists[id] = list
}

// Records that a reminder has gone off.
pub fn Tokens.spend(edit self, reminder: Reminder) {
  proved require @by_id.has(reminder.token)
  claim @spends(old self, reminder)

  @spent.add(reminder)
}

// The lists that have room to start items, oldest first.
pub fn Tokens.openings(self) -> List<Opening> {
  claim never panics
  claim @has_openings(result)

  var openings = List<Opening>()
  for token, _ in @by_id {
    invariant are_oldest_first(openings) and every opening in openings {
      not _rest.has(opening.token)
        and @lists.get(opening.token) is some(list)
        and list.room() > 0
        and list.running.size == opening.busy
    }

    invariant every id, list in @lists {
      _rest.has(id) or list.room() == 0 or any opening in openings { opening.token == id }
    }

    if @lists.get(token) is some(list) and list.may_start_next() {
      openings.push(Opening { token, busy: list.running.size })
    }
  }

  openings
}

// Starts every item that may start now, and returns their runs.
pub fn Tokens.start_items(edit self, openings: [Opening]) -> List<Run> {
  proved require @has_openings(openings)
  claim never panics
  claim @fills_lists_of(old self)
  claim every run: Run { result.has(run) == (old self).may_start(run) }
  claim are_oldest_run_first(result)

  var runs = List<Run>()
  for done, opening in openings {
    invariant every id: Id { @lists.has(id) == (old @lists).has(id) }
    invariant every id, list in @lists {
      (old @lists).get(id) is some(was)
        and if any later in openings[done..] { later.token == id } {
          identical(list, was)
        } else {
          list.is_filled_from(was)
        }
    }

    invariant every run: Run {
      runs.has(run)
        == ((old self).may_start(run)
          and any earlier in openings[..done] { earlier.token == run.token })
    }

    invariant are_oldest_run_first(runs)

    edit list = @lists[opening.token]
    first = list.started
    list.fill()
    add_runs(edit runs, opening.token, first, list.started)
  }

  runs
}

// Adds the runs of a token's items from `first` up to `end`.
fn add_runs(edit runs: List<Run>, token: Id, first: Size, end: Size) {
  proved require first <= end and are_oldest_run_first(runs)
  proved require every run in runs { Int(run.token) < Int(token) }
  claim are_oldest_run_first(runs)
  claim every run: Run {
    runs.has(run)
      == ((old runs).has(run)
        or (run.token == token and run.item is some(item) and first <= item < end))
  }

  for next in first..end { runs.push(Run { token, item: next }) }
}

// Whether these are different runs, in the order of `is_earlier_run`.
pub spec fn are_oldest_run_first(runs: [Run]) -> Bool {
  every later in 0..runs.size {
    every earlier in 0..later { is_earlier_run(runs[earlier], runs[later]) }
  }
}

// Ends every running item whose run isn't one of `occupied`.
pub fn Tokens.end_items(edit self, occupied: Set<Run>) {
  claim @has_tokens_of(old self)
  claim every token, list in @lists {
    (old @lists).get(token) is some(was)
      and list.is_left_of(was, item => occupied.has(Run { token, item }))
  }

  for token, edit list in @lists { list.end_idle(item => occupied.has(Run { token, item })) }
}

// Ends the items that started in these openings.
pub fn Tokens.reopen(edit self, openings: [Opening]) {
  proved require are_oldest_first(openings) and every opening in openings {
    @lists.get(opening.token) is some(list) and opening.busy <= list.running.size
  }

  claim @reopens(old self, openings)

  for done, opening in openings {
    invariant @reopens(old self, openings[..done])

    @lists[opening.token].end_newest(opening.busy)
  }
}

// Takes their lists from these tokens, with everything that's inside them. The tokens stay.
pub fn Tokens.drop_lists(edit self, ids: Set<Id>) {
  claim @next_id == old @next_id and @keeps_reminders_of(old self)
  claim every id: Id {
    @by_id.get(id) == if (old self).is_within_any(id, ids) { none } else { (old @by_id).get(id) }
  }

  claim every id, _ in @by_id {
    identical(@lists.get(id), if ids.has(id) { none } else { (old @lists).get(id) })
  }

  var gone = Set<Id>()
  for id, token in @by_id {
    invariant every seen, _ in @by_id {
      _rest.has(seen) or every later, _ in _rest { Int(seen) < Int(later) }
    }

    invariant every other: Id {
      gone.has(other) == (not _rest.has(other) and @is_within_any(other, ids))
    }

    if token.host() is some(host) and (ids.has(host) or gone.has(host)) { gone.add(id) }
  }

  @remove(gone)
  @lists.retain((id, _) => not ids.has(id))
}

// Whether a token is in a run of one of `roots`, at any depth.
pub spec fn Tokens.is_within_any(self, id: Id, roots: Set<Id>) -> Bool {
  @by_id.get(id)?.host() is some(host) and roots.any(root => @is_inside(host, root))
}

pub fn Tokens.remove(edit self, ids: Set<Id>) {
  claim @next_id == old @next_id and @keeps_lists_of(old self) and @keeps_reminders_of(old self)
  claim every id: Id {
    @by_id.get(id) == if ids.has(id) { none } else { (old @by_id).get(id) }
  }

  @by_id.retain((id, _) => not ids.has(id))
  if not @lists.is_empty() { @lists.retain((id, _) => not ids.has(id)) }
  if not @spent.is_empty() { @spent.retain(reminder => not ids.has(reminder.token)) }
}

// The tokens that are left once `roots` and everything inside them are gone.
pub fn Tokens.without_subtrees(self, roots: Set<Id>) -> Tokens {
  claim result.is_pruned_from(self)
  claim every id: Id {
    result.by_id.get(id)
      == if roots.any(root => @is_inside(id, root)) { none } else { @by_id.get(id) }
  }

  // A run is older than the tokens in it, so one pass finds them at every depth.
  var gone = copy roots
  for id, token in @by_id {
    invariant every seen, _ in @by_id {
      _rest.has(seen) or every later, _ in _rest { Int(seen) < Int(later) }
    }

    invariant every other: Id {
      gone.has(other)
        == if _rest.has(other) {
          roots.has(other)
        } else {
          roots.any(root => @is_inside(other, root))
        }
    }

    if token.host() is some(host) and gone.has(host) { gone.add(id) }
  }

  Tokens {
    by_id: @by_id.filter((id, _) => not gone.has(id)),
    lists: @lists.filter((id, _) => not gone.has(id)),
    spent: @spent.filter(reminder => not gone.has(reminder.token)),
    next_id: @next_id,
  }
}

// The tokens that are directly in each run, oldest first.
pub fn Tokens.by_run(self) -> Runs {
  claim @are_grouped_in(result)

  @by_id.entry_list().group_by(entry => entry.value.within)
}

// The items that a token in the run `within` is inside, outermost first.
pub fn Tokens.items_around(self, within: Run?) -> List<Item> {
  claim never panics
  claim terminates
  claim result == @items_outside(within)

  // Without this, a chart with no for-each step would pay for the depth of its subprocesses.
  if @lists.is_empty() { return [] }

  var items = List<Item>(), current = within
  while current is some(run) and @by_id.get(run.token) is some(host) {
    decreases max(Int(current?.token else Id(0)), 0)
    invariant @items_outside(current) + items.reversed() == @items_outside(within)

    if @item_of(run) is some(item) { items.push(item) }
    current = host.within
  }

  items.reverse()
  items
}

// Just their indexes.
pub fn Tokens.indexes_around(self, within: Run?) -> List<Size> {
  claim result == @items_outside(within).map(item => item.index)

  var indexes = List<Size>()
  @write_indexes_around(within, edit indexes)
  indexes
}

// The same, written over `indexes`. Every pass needs these, so it copies no texts, and lets its
// caller reuse one list.
pub fn Tokens.write_indexes_around(self, within: Run?, edit indexes: List<Size>) {
  claim terminates
  claim indexes == @items_outside(within).map(item => item.index)

  indexes.clear()
  if @lists.is_empty() { return }

  var current = within
  while current is some(run) and @by_id.get(run.token) is some(host) {
    decreases max(Int(current?.token else Id(0)), 0)
    invariant @items_outside(current).map(item => item.index) + indexes.reversed()
      == @items_outside(within).map(item => item.index)

    if run.item is some(index) and @lists.get(run.token) is some(list) and index < list.texts.size {
      indexes.push(index)
    }

    current = host.within
  }

  indexes.reverse()
}

// The runs of the items that a token in the run `within` is inside, innermost first.
pub fn Tokens.item_runs_around(self, within: Run?) -> List<Run> {
  claim never panics
  claim terminates
  claim result == @item_runs_outside(within)

  var runs = List<Run>(), current = within
  while current is some(run) and @by_id.get(run.token) is some(host) {
    decreases max(Int(current?.token else Id(0)), 0)
    invariant runs + @item_runs_outside(current) == @item_runs_outside(within)

    if run.item is not none { runs.push(run) }
    current = host.within
  }

  runs
}

// The item that a run is for, or none if it's a run of a subprocess.
fn Tokens.item_of(self, run: Run) -> Item? { (try @lists.get(run.token)).item(try run.item) }

// The tokens at a step, oldest first. With `around`, it's only the one that has that token inside
// it.
pub fn Tokens.at_step(self, step: StepIndex, around: Id?) -> List<Id> {
  claim result == @by_id.keys().filter(
    id => @by_id.get(id)?.step == step and (around is not some(inner) or @is_inside(inner, id))
  )

  allowed = around.map(inner => @with_its_runs(inner))
  @by_id.keys().filter(id => @by_id[id].step == step and (allowed is not some(ids) or ids.has(id)))
}

// A token, and each run that it's inside at any depth.
fn Tokens.with_its_runs(self, id: Id) -> Set<Id> {
  claim terminates
  claim every run: Id { result.has(run) == @is_inside(id, run) }

  var found = Set.of([id]), current = id
  while @by_id.get(current)?.host() is some(outer) {
    decreases max(Int(current), 0)
    invariant found.has(current) and every run: Id {
      @is_inside(id, run) == (found.has(run) or @is_inside(current, run))
    }

    found.add(outer)
    current = outer
  }

  found
}
