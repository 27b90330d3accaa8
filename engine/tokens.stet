// The tokens that are at rest in one process. This file stores them, token_lists.stet starts and
// ends their items, and token_nesting.stet finds what they're inside. The claims about all three
// are written in the terms of token_terms.stet.

part token_lists, token_nesting, token_terms, proofs/tokens

import bytes { Bytes }
import json { Json }
import ./items { Item, ItemList }
import ./layout { ArrowIndex, Layout, StepIndex }

// Names one token while it rests at one step. A process never uses the same id twice, so a late
// report can't be mistaken for one about newer work.
pub type Id = distinct Int

Id is Json, Bytes

// One token can have several timers, so each is known by its name too.
pub data TimerId is Json, Bytes { token: Id, name: Text }

// One run of an inner chart, and the token that stands for it in the chart around it. A token at a
// subprocess has one run, and one at a for-each step has a run for each item that's running.
pub data Run { token: Id, item: Size? = none }

pub data Token {
  step: StepIndex,
  within: Run?,               // The run that this token belongs to, unless it's in the outer chart.
  input: ArrowIndex? = none,  // At a merge, the arrow that the token came by.
}

// The token that this one is directly inside, which is at a subprocess or a for-each step.
pub fn Token.host(self) -> Id? { @within?.token }

// The reminder at `step`, which was set for this token.
pub data Reminder { token: Id, step: StepIndex }

// The tokens are kept in the order that they arrived. Each one at a for-each step has a list, until
// it has had enough and is about to leave. `spent` has their reminders that have gone off. Those
// aren't in each Token, which would then be slower to copy.
pub type Tokens {
  pub readonly by_id: Map<Id, Token>,
  pub readonly lists: Map<Id, ItemList>,
  pub readonly spent: Set<Reminder>,
  pub readonly next_id: Int,
}
  claim @next_id >= 1
  claim every id, token in @by_id {
    1 <= Int(id) < @next_id and (token.host() is not some(host) or 1 <= Int(host) < Int(id))
  }

  claim is_oldest_first(@by_id.entry_list())
  claim every id, _ in @lists { @by_id.has(id) }
  claim every reminder in @spent { @by_id.has(reminder.token) }

pub type Entry = MapEntry<Id, Token>
pub type Runs = Map<Run?, List<Entry>>

pub fn Tokens.new() -> Tokens {
  Tokens { by_id: Map(), lists: Map(), spent: Set(), next_id: 1 }
}

// Rebuilds saved tokens, or returns none if calls of `add` couldn't have made them.
pub fn Tokens.restore(entries: [(Id, Token)], next_id: Int) -> Tokens? {
  claim (result is not none) == could_be_added(entries, next_id)
  claim if result is some(tokens) {
    tokens.are_listed_in(entries)
      and tokens.next_id == next_id
      and tokens.lists.is_empty()
      and tokens.spent.is_empty()
  }

  // No process could count past a Size, and one that claimed to might overflow.
  if next_id < 1 or Size.of(next_id) is none { return none }

  var by_id = Map<Id, Token>(), previous = 0
  for done, (id, token) in entries {
    invariant by_id.size == done
      and every index, entry in by_id.entry_list() { entries[index] == (entry.key, entry.value) }
    invariant previous == if done == 0 { 0 } else { Int(entries[done - 1].0) }
    invariant is_oldest_first(by_id.entry_list())

    if not previous < Int(id) < next_id { return none }
    if token.host() is some(host) and not by_id.has(host) { return none }
    by_id[id] = token
    previous = Int(id)
  }

  Tokens { by_id, lists: Map(), spent: Set(), next_id }
}

// Brings a token to rest under the next id, which it returns.
pub fn Tokens.add(edit self, token: Token, take list: ItemList?) -> Id {
  proved require token.host() is not some(host) or @by_id.has(host)

  id = Id(@next_id)
  @next_id += 1
  @by_id[id] = token
  if take list is some(given) { @lists[id] = given }
  id
}

// Gives a restored token its list.
pub fn Tokens.give_list(edit self, id: Id, take list: ItemList) {
  proved require @by_id.has(id)
  claim identical(@by_id, old @by_id) and @next_id == old @next_id and identical(@spent, old @spent)
  claim every other: Id {
    identical(@lists.get(other), if other == id { old list } else { (old @lists).get(other) })
  }

  @lists[id] = list
}

// Records that a reminder has gone off.
pub fn Tokens.spend(edit self, reminder: Reminder) {
  proved require @by_id.has(reminder.token)
  claim @spends(old self, reminder)

  @spent.add(reminder)
}

// Removes just these tokens, with their lists and reminders.
pub fn Tokens.remove(edit self, ids: Set<Id>) {
  claim @next_id == old @next_id and @keeps_lists_of(old self) and @keeps_reminders_of(old self)
  claim every id: Id {
    @by_id.get(id) == if ids.has(id) { none } else { (old @by_id).get(id) }
  }

  @by_id.retain((id, _) => not ids.has(id))
  if not @lists.is_empty() { @lists.retain((id, _) => not ids.has(id)) }
  if not @spent.is_empty() { @spent.retain(reminder => not ids.has(reminder.token)) }
}

// The tokens that are left once `roots` and everything inside them are gone.
pub fn Tokens.without_subtrees(self, roots: Set<Id>) -> Tokens {
  claim result.is_pruned_from(self)
  claim every id: Id {
    result.by_id.get(id)
      == if roots.any(root => @is_inside(id, root)) { none } else { @by_id.get(id) }
  }

  gone = @subtrees(roots)
  Tokens {
    by_id: @by_id.filter((id, _) => not gone.has(id)),
    lists: @lists.filter((id, _) => not gone.has(id)),
    spent: @spent.filter(reminder => not gone.has(reminder.token)),
    next_id: @next_id,
  }
}

// The tokens that are directly in each run, oldest first.
pub fn Tokens.by_run(self) -> Runs {
  claim @are_grouped_in(result)

  @by_id.entry_list().group_by(entry => entry.value.within)
}

// The tokens at a step, oldest first. With `around`, it's only the one that has that token inside
// it.
pub fn Tokens.at_step(self, step: StepIndex, around: Id?) -> List<Id> {
  claim result == @by_id.keys().filter(
    id => @by_id.get(id)?.step == step and (around is not some(inner) or @is_inside(inner, id))
  )

  allowed = around.map(inner => @with_its_hosts(inner))
  @by_id.keys().filter(id => @by_id[id].step == step and (allowed is not some(ids) or ids.has(id)))
}
