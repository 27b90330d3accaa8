// Lets one item run ahead of the others when a merge keeps coming round. If that's an endless loop,
// it's then refused before every item has gone round it, and left its work behind each time.

import ./merges { Merge }
import ./passes { Passes, Place }
import ./tokens { Run, Tokens }

// A merge that has gone twice has come round again, so it may be in a loop.
const first_passes_needed = 2

pub type Lead {
  items: List<Run> = [],  // Those around the merge that leads, innermost first.

  // How often a merge has to have gone to take the lead. It's twice what the last one to take it
  // had, so few of a list's items ever go alone. As an i128, it can hold twice any count.
  passes_needed: i128 = first_passes_needed,
}

pub fn Lead.new() -> Lead { Lead {} }

// Leaves in `turn` just the merges that are nearest to the lead. If the first of those has gone
// often enough, it takes the lead and goes alone.
pub fn Lead.narrow(edit self, tokens: Tokens, passes: Passes, edit turn: List<Merge>) {
  proved require not turn.is_empty() and merges.have_newest_run_first(turn)
  claim never panics
  claim terminates
  claim not turn.is_empty() and merges.have_newest_run_first(turn)
  claim every merge in turn {
    any was in old turn { identical(was, merge) }
  }

  if turn.size == 1 { return }

  keep_nearest(tokens, @items, edit turn)
  place = Place { step: turn[0].step, indexes: tokens.indexes_around(turn[0].within) }
  passed = passes.count(place)
  if passed >= @passes_needed {
    @items = tokens.item_runs_around(turn[0].within)
    @passes_needed = 2 * i128(passed)
    turn.truncate(1)
  }
}

// Keeps the merges in the innermost of `items` that has any, or all of them if none has.
fn keep_nearest(tokens: Tokens, items: [Run], edit turn: List<Merge>) {
  proved require not turn.is_empty() and merges.have_newest_run_first(turn)
  claim not turn.is_empty() and merges.have_newest_run_first(turn)
  claim every merge in turn {
    any was in old turn { identical(was, merge) }
  }

  for item in items {
    inside = turn.filter(merge => tokens.item_runs_around(merge.within).has(item))
    if not inside.is_empty() {
      turn = inside
      return
    }
  }
}
