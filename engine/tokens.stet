// The tokens that are at rest in one process.

import bytes { Bytes }
import json { Json }
import ./layout { ArrowIndex, StepIndex }

// Names one token while it rests at one step. A process never uses the same id twice, so a late
// report can't be mistaken for one about newer work.
pub type Id = distinct Int

Id is Json, Bytes

// One token can have several timers, so each is known by its name too.
pub data TimerId is Json, Bytes { token: Id, name: Text }

// A token at a subprocess stands for one run of it.
pub data Token {
  step: StepIndex,
  within: Id?,                // The token at the subprocess whose run this one belongs to.
  input: ArrowIndex? = none,  // At a merge, the arrow that the token came by.
}

// The tokens are kept in the order that they arrived.
pub type Tokens { pub readonly by_id: Map<Id, Token>, pub readonly next_id: Int }

pub fn Tokens.new() -> Tokens { Tokens { by_id: Map(), next_id: 1 } }

// Rebuilds saved tokens, or returns none if calls of `add` couldn't have made them.
pub fn Tokens.restore(entries: [(Id, Token)], next_id: Int) -> Tokens? {
  // No process could count past a Size, and one that claimed to might overflow.
  if next_id < 1 or Size.of(next_id) is none { return none }

  var by_id = Map<Id, Token>(), previous = 0
  for (id, token) in entries {
    if not previous < Int(id) < next_id { return none }
    if token.within is some(run) and not by_id.has(run) { return none }
    by_id[id] = token
    previous = Int(id)
  }

  Tokens { by_id, next_id }
}

pub fn Tokens.add(edit self, token: Token) -> Id {
  id = Id(@next_id)
  @next_id += 1
  @by_id[id] = token
  id
}

pub fn Tokens.remove(edit self, ids: Set<Id>) { @by_id.retain((id, _) => not ids.has(id)) }

// The tokens that are left once `roots` and everything inside them are gone.
pub fn Tokens.without_subtrees(self, roots: Set<Id>) -> Tokens {
  Tokens { by_id: @by_id.filter((id, _) => not @is_under(id, roots)), next_id: @next_id }
}

// Whether a token is one of `roots`, or is inside one of them at any depth.
pub fn Tokens.is_under(self, id: Id, roots: Set<Id>) -> Bool {
  var current = id
  while not roots.has(current) { current = @by_id.get(current)?.within else return false }
  true
}
