// How much the tokens that a report begins with add to its limit on passes.
//
// It takes no loop for each of them to pass a step once, so each adds a pass. But an endless loop
// goes round in every item until its limit, so a token adds nothing in items that it can't get to.

part proofs/crowds

import ./layout { Layout }
import ./passes { Place }
import ./tokens { Id, Run, Token, Tokens }

// How many tokens share the limit at a place. Inside an item, a token at a task or a timer isn't
// one of them, since only another report can move it.
pub spec fn size_at(layout: Layout, resting: Tokens, leaving: [Token], place: Place) -> Int {
  opaque

  claim 0 <= result <= resting.by_id.size + leaving.size

  leaving.count(token => encloses(resting, token.within, place))
    + resting.by_id.values().count(token => shares_limit(layout, resting, token, place))
}

spec fn shares_limit(layout: Layout, resting: Tokens, token: Token, place: Place) -> Bool {
  encloses(resting, token.within, place)
    and (place.indexes.size == 0
      or layout.steps.get(token.step)?.kind is not some(:task | :timer(_)))
}

// Whether a place has the index of each item around the run `within`. It may be inside others too.
spec fn encloses(resting: Tokens, within: Run?, place: Place) -> Bool {
  resting.items_outside(within).map(item => item.index).is_prefix_of(place.indexes)
}

// The tokens that a report begins with. Those `leaving` are on their way, and those `resting` are
// the `earlier` ones, less any that it `stopped`. Few reports pass any place over `max_passes`
// times, so the resting ones are only copied and counted once one does.
pub type Crowd {
  pub readonly leaving: [Token],
  pub readonly resting: ProofOnly<Tokens>,
  earlier: read Tokens,
  stopped: [Id],
  counts: Counts?,
}

// `free` counts the tokens that could move, by the indexes of the items around them. `held` counts
// the others that are outside any item.
type Counts { free: Map<List<Size>, Int> = Map(), held: Int = 0 }

pub fn Crowd.new(
  leaving: [Token],
  resting: ProofOnly<Tokens>,
  earlier: Tokens,
  stopped: [Id],
) -> Crowd {
  Crowd { leaving, resting, earlier, stopped, counts: none }
}

// Whether this is the crowd of a report that begins with these tokens.
pub spec fn Crowd.is_of(self, resting: Tokens, leaving: [Token]) -> Bool {
  identical(@resting, resting) and @leaving == leaving
}

// Whether the resting tokens can be had from the earlier ones, and any counts are right.
pub spec fn Crowd.is_valid(self, layout: Layout) -> Bool {
  opaque

  @resting.are_on(layout)
    and @resting.are_left_of(@earlier, @stopped)
    and (@counts is not some(counts) or every place: Place {
      counts.at(place) == size_at(layout, @resting, @leaving, place)
    })
}

// How many passes the tokens add at a place. `max_passes` is for one of them.
pub spec fn Crowd.extra_at(self, layout: Layout, place: Place) -> Int {
  max(size_at(layout, @resting, @leaving, place) - 1, 0)
}

pub fn Crowd.extra_passes(edit self, layout: Layout, place: Place) -> Int {
  proved require @is_valid(layout)
  claim terminates
  claim @is_valid(layout) and @is_of(old @resting, old @leaving)
  claim result == @extra_at(layout, place)

  counts = if @counts.take() is some(known) {
    known
  } else {
    remaining = @earlier.without_subtrees(Set.of(@stopped))
    prove every id: Id { remaining.by_id.get(id) == @resting.by_id.get(id) }
    proof same_tokens_count_alike(layout, @resting, remaining, @leaving)
    Counts.new(layout, remaining, @leaving)
  }

  size = counts.total_at(place)
  @counts = counts
  max(size - 1, 0)
}

fn Counts.new(layout: Layout, resting: Tokens, leaving: [Token]) -> Counts {
  proved require resting.are_on(layout)
  claim every place: Place { result.at(place) == size_at(layout, resting, leaving, place) }

  var counts = Counts {}
  for done, token in leaving {
    invariant every place: Place {
      counts.at(place) == leaving[..done].count(other => encloses(resting, other.within, place))
    }

    counts.add(resting.indexes_around(token.within), is_free: true)
  }

  spec moving = counts
  others = resting.by_id.values()
  for done, token in others {
    invariant every place: Place {
      counts.at(place)
        == moving.at(place)
          + others[..done].count(other => shares_limit(layout, resting, other, place))
    }

    is_free = layout.steps[token.step].kind is not (:task | :timer(_))
    counts.add(resting.indexes_around(token.within), is_free)
  }

  counts
}

fn Counts.add(edit self, indexes: List<Size>, is_free: Bool) {
  claim every place: Place {
    @at(place)
      == (old self).at(place)
        + Int(indexes.is_prefix_of(place.indexes) and (is_free or place.indexes.size == 0))
  }

  if is_free {
    spec before = @free
    @free.get_or_insert(indexes, 0) += 1
    prove every place: Place {
      free_within(@free, place.indexes, place.indexes.size + 1)
        == free_within(before, place.indexes, place.indexes.size + 1)
          + Int(indexes.is_prefix_of(place.indexes))
    } by {
      one_more_free(before, @free, indexes, place.indexes, place.indexes.size + 1)
    }
  } else if indexes.is_empty() {
    @held += 1
  }
}

fn Counts.total_at(self, place: Place) -> Int {
  claim result == @at(place)

  var total = 0
  for depth in 0..place.indexes.size + 1 { total += @free.get(place.indexes[..depth]) else 0 }

  if place.indexes.is_empty() { total + @held } else { total }
}
