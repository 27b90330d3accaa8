// The runs that have a merge which is ready. Each holds up those that are listed after it, unless
// they're in different items.

import ./tokens { Run, Tokens }

pub type ReadyRuns {
  innermost: Set<Run> = Set(),  // The innermost item around each of the runs.
  around: Set<Run> = Set(),     // The items around those.
  has_outsider: Bool = false,   // Whether one of them is in no item.
  latest: Run? = none,
}

pub fn ReadyRuns.new() -> ReadyRuns { ReadyRuns {} }

// Whether one of the runs isn't in a different item from `within`.
pub spec fn ReadyRuns.holds_up(self, tokens: Tokens, within: Run?) -> Bool {
  opaque

  items = tokens.item_runs_outside(within)
  @has_outsider or match items.first() {
    some(item) => @around.has(item) or any outer in items { @innermost.has(outer) }
    none => not @innermost.is_empty()
  }
}

pub spec fn ReadyRuns.is_true_of(self, tokens: Tokens) -> Bool {
  opaque

  @latest is none or @holds_up_as_much_as(tokens, @latest)
}

pub spec fn ReadyRuns.holds_up_as_much_as(self, tokens: Tokens, within: Run?) -> Bool {
  @holds_up(tokens, within)
    and every other: Run? { tokens.are_apart(within, other) or @holds_up(tokens, other) }
}

// Whether it's plain that a merge in this run would neither go nor hold up any more, so that it
// needn't be decided.
pub fn ReadyRuns.covers(self, tokens: Tokens, within: Run?) -> Bool {
  proved require @is_true_of(tokens)
  claim if result { @holds_up_as_much_as(tokens, within) }

  @has_outsider or (within is not none and within == @latest)
}

// Adds a run, and returns whether none of the others holds it up.
pub fn ReadyRuns.add(edit self, tokens: Tokens, within: Run?) -> Bool {
  claim never panics
  claim @is_true_of(tokens)
  claim result == not (old self).holds_up(tokens, within)
  claim every other: Run? {
    @holds_up(tokens, other)
      == ((old self).holds_up(tokens, other) or not tokens.are_apart(within, other))
  }

  items = tokens.item_runs_around(within)
  is_held_up = @has_outsider or match items.first() {
    some(item) => @around.has(item) or items.any(outer => @innermost.has(outer))
    none => not @innermost.is_empty()
  }

  if items.first() is some(item) {
    @innermost.add(item)
    @around.extend(items[1..])
  } else {
    @has_outsider = true
  }

  @latest = within
  not is_held_up
}
