// Lets one item run ahead of the others when a merge keeps coming round. If that's an endless loop,
// it's then refused before every item has gone round it, and left its work behind each time.

import ./merges { Merge }
import ./passes { Passes, Place }
import ./tokens { Run, Tokens }

// `items` are those around the merge that leads, innermost first, and `passed` is how often it had
// gone when it took the lead. Another needs twice that, so few of a list's items ever go alone.
pub type Lead { items: List<Run> = [], passed: Int = 1 }

pub fn Lead.new() -> Lead { Lead {} }

// Leaves in `turn` just the merges that are nearest to the lead.
pub fn Lead.narrow(edit self, tokens: Tokens, passes: Passes, edit turn: List<Merge>) {
  proved require not turn.is_empty() and merges.are_in_run_order(turn)
  claim never panics
  claim terminates
  claim not turn.is_empty() and merges.are_in_run_order(turn)
  claim every merge in turn {
    any was in old turn { identical(was, merge) }
  }

  if turn.size == 1 { return }

  keep_nearest(tokens, @items, edit turn)
  place = Place { step: turn[0].step, indexes: tokens.indexes_around(turn[0].within) }
  passed = passes.count(place)
  if passed / 2 >= @passed {
    @items = tokens.item_runs_around(turn[0].within)
    @passed = passed
    turn.truncate(1)
  }
}

// Keeps the merges in the innermost of `items` that has any, or all of them if none has.
fn keep_nearest(tokens: Tokens, items: [Run], edit turn: List<Merge>) {
  proved require not turn.is_empty() and merges.are_in_run_order(turn)
  claim not turn.is_empty() and merges.are_in_run_order(turn)
  claim every merge in turn {
    any was in old turn { identical(was, merge) }
  }

  for item in items {
    inside = turn.filter(merge => tokens.item_runs_around(merge.within).has(item))
    if not inside.is_empty() {
      turn = inside
      return
    }
  }
}
