// The tokens that are at rest in one process.

import bytes { Bytes }
import json { Json }
import ./layout { ArrowIndex, StepIndex }

// Names one token while it rests at one step. A process never uses the same id twice, so a late
// report can't be mistaken for one about newer work.
pub type Id = distinct Int

Id is Json, Bytes

// One token can have several timers, so each is known by its name too.
pub data TimerId is Json, Bytes { token: Id, name: Text }

// A token at a subprocess stands for one run of it.
pub data Token {
  step: StepIndex,
  within: Id?,                // The token at the subprocess whose run this one belongs to.
  input: ArrowIndex? = none,  // At a merge, the arrow that the token came by.
}

// The tokens are kept in the order that they arrived.
pub type Tokens { pub readonly by_id: Map<Id, Token>, pub readonly next_id: Int }
  claim @next_id >= 1
  claim every id, token in @by_id {
    1 <= Int(id) < @next_id and (token.within is not some(run) or Int(run) < Int(id))
  }

// Whether a token is `run`, or is inside it at any depth.
pub spec fn Tokens.is_inside(self, id: Id, run: Id) -> Bool {
  decreases max(Int(id), 0)

  id == run
    or (@by_id.get(id) is some(token) and token.within is some(outer) and @is_inside(outer, run))
}

// Whether these could come after `earlier`: each token has either stayed put, or has a new id.
pub spec fn Tokens.follows(self, earlier: Tokens) -> Bool {
  @next_id >= earlier.next_id
    and every id, token in @by_id { Int(id) >= earlier.next_id or earlier.by_id.get(id) == token }
}

// Whether these are some of the tokens of `whole`, including every run that one of them is in.
pub spec fn Tokens.is_pruned_from(self, whole: Tokens) -> Bool {
  @next_id == whole.next_id and every id, token in @by_id {
    whole.by_id.get(id) == token
      and (token.within is not some(run) or @by_id.get(run) == whole.by_id.get(run))
  }
}

pub fn Tokens.new() -> Tokens { Tokens { by_id: Map(), next_id: 1 } }

// Rebuilds saved tokens, or returns none if calls of `add` couldn't have made them.
pub fn Tokens.restore(entries: [(Id, Token)], next_id: Int) -> Tokens? {
  // No process could count past a Size, and one that claimed to might overflow.
  if next_id < 1 or Size.of(next_id) is none { return none }

  var by_id = Map<Id, Token>(), previous = 0
  for (id, token) in entries {
    if not previous < Int(id) < next_id { return none }
    if token.within is some(run) and not by_id.has(run) { return none }
    by_id[id] = token
    previous = Int(id)
  }

  Tokens { by_id, next_id }
}

pub fn Tokens.add(edit self, token: Token) -> Id {
  proved require token.within is not some(run) or @by_id.has(run)

  id = Id(@next_id)
  @next_id += 1
  @by_id[id] = token
  id
}

pub fn Tokens.remove(edit self, ids: Set<Id>) {
  claim @next_id == old @next_id
  claim every id: Id {
    @by_id.get(id) == if ids.has(id) { none } else { (old @by_id).get(id) }
  }

  @by_id.retain((id, _) => not ids.has(id))
}

// The tokens that are left once `roots` and everything inside them are gone.
pub fn Tokens.without_subtrees(self, roots: Set<Id>) -> Tokens {
  claim result.is_pruned_from(self)
  claim every id: Id {
    result.by_id.get(id)
      == if roots.any(root => @is_inside(id, root)) { none } else { @by_id.get(id) }
  }

  Tokens { by_id: @by_id.filter((id, _) => not @is_under(id, roots)), next_id: @next_id }
}

// The tokens at a step. With `around`, it's only the one that has that token inside it.
pub fn Tokens.at_step(self, step: StepIndex, around: Id?) -> Set<Id> {
  claim every id: Id {
    result.has(id)
      == (@by_id.get(id)?.step == step and (around is not some(inner) or @is_inside(inner, id)))
  }

  var found = Set<Id>()
  for id, token in @by_id {
    if token.step != step { continue }
    if around is not some(inner) or @is_under(inner, Set.of([id])) { found.add(id) }
  }

  found
}

// Whether a token is one of `roots`, or is inside one of them at any depth.
fn Tokens.is_under(self, id: Id, roots: Set<Id>) -> Bool {
  claim terminates
  claim result == roots.any(root => @is_inside(id, root))

  var current = id
  while not roots.has(current) {
    decreases max(Int(current), 0)
    invariant every root in roots { @is_inside(current, root) == @is_inside(id, root) }

    current = @by_id.get(current)?.within else return false
  }

  true
}
