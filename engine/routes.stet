// Which steps a token could get from to a merge's inputs. Conditions are ignored, since the data
// may change before the token gets to them.

part proofs/routes

import ./layout { ArrowIndex, Layout, StepIndex, is_ascending }
import ./tokens { Entry, Id, Reminder, Tokens }

// Whether a token that arrives at `step` could get to the arrow `input` without passing through
// `merge`.
pub spec fn could_reach(layout: Layout, step: Int, merge: Int, input: Int) -> Bool {
  any hops: Hops { reaches_within(layout, step, merge, input, hops.count) }
}

spec data Hops { count: Int }

spec fn reaches_within(layout: Layout, step: Int, merge: Int, input: Int, hops: Int) -> Bool {
  decreases max(hops, 0)

  if step == merge or not 0 <= step < layout.steps.size { return false }
  if 0 <= input < layout.arrows.size and layout.arrows[input].from == step { return true }
  hops > 0 and any next in 0..layout.steps.size {
    layout.leads_to(step, next) and reaches_within(layout, next, merge, input, hops - 1)
  }
}

pub spec fn could_reach_any(layout: Layout, step: Int, merge: Int, inputs: [ArrowIndex]) -> Bool {
  any input in inputs { could_reach(layout, step, merge, input) }
}

// The same for a token that's resting. It can't set off by a reminder that has already gone off,
// though it gets a new one if it comes back.
pub spec fn token_could_reach(
  layout: Layout,
  tokens: Tokens,
  entry: Entry,
  merge: Int,
  input: Int,
) -> Bool {
  step = entry.value.step
  step != merge
    and (layout.leaves(input, step) or any next: StepIndex {
      could_go(layout, tokens, entry.key, step, next) and could_reach(layout, next, merge, input)
    })
}

spec fn could_go(layout: Layout, tokens: Tokens, id: Id, step: StepIndex, next: StepIndex) -> Bool {
  layout.has_arrow(step, next)
    or (layout.is_on(next, step) and not tokens.spent.has(Reminder { token: id, step: next }))
}

pub spec fn token_could_reach_any(
  layout: Layout,
  tokens: Tokens,
  entry: Entry,
  merge: Int,
  inputs: [ArrowIndex],
) -> Bool {
  any input in inputs { token_could_reach(layout, tokens, entry, merge, input) }
}

// The routes to some of a merge's inputs, which are in the chart's order.
pub data Routes { merge: StepIndex, inputs: List<ArrowIndex>, is_on_one: List<Bool> }

pub spec fn Routes.are_to(self, layout: Layout, merge: StepIndex, inputs: [ArrowIndex]) -> Bool {
  @merge == merge
    and @inputs == inputs
    and is_ascending(inputs)
    and @is_on_one.size == layout.steps.size
    and every step in 0..@is_on_one.size {
      @is_on_one[step] == could_reach_any(layout, step, merge, inputs)
    }
}

pub fn Routes.new(layout: Layout, merge: StepIndex, take inputs: List<ArrowIndex>) -> Routes {
  proved require is_ascending(inputs) and every input in inputs { input < layout.arrows.size }
  claim never panics
  claim result.are_to(layout, merge, old inputs)

  Routes { merge, is_on_one: leading_to(layout, merge, inputs), inputs }
}

// Whether a resting token could reach one of the inputs.
pub fn Routes.are_open_to(self, layout: Layout, tokens: Tokens, entry: Entry) -> Bool {
  proved require @are_to(layout, @merge, @inputs)
  proved require entry.value.step < layout.steps.size
  claim never panics
  claim result == token_could_reach_any(layout, tokens, entry, @merge, @inputs)

  proof spending_only_closes_routes(layout, tokens, entry, @merge, @inputs)
  @is_on_one[entry.value.step]
    and (tokens.spent.is_empty() or @are_still_open_to(layout, tokens, entry))
}

// Whether a token that could reach an input when it arrived has a first move left that leads there.
fn Routes.are_still_open_to(self, layout: Layout, tokens: Tokens, entry: Entry) -> Bool {
  proved require @are_to(layout, @merge, @inputs)
    and could_reach_any(layout, entry.value.step, @merge, @inputs)
  proved require entry.value.step < layout.steps.size
  claim never panics
  claim result == token_could_reach_any(layout, tokens, entry, @merge, @inputs)

  proof spending_only_closes_routes(layout, tokens, entry, @merge, @inputs)
  step = layout.steps[entry.value.step]
  prove every next: StepIndex {
    step.attached.has(next) == layout.is_on(next, entry.value.step)
  }

  prove every arrow: ArrowIndex {
    step.outputs.has(arrow) == layout.leaves(arrow, entry.value.step)
  }

  step.attached.is_empty()
    or step.outputs.any(arrow => @is_on_one[layout.arrows[arrow].to] or @ends_with(arrow))
    or step.attached.any(
      next => @is_on_one[next] and not tokens.spent.has(Reminder { token: entry.key, step: next })
    )
}

fn Routes.ends_with(self, arrow: ArrowIndex) -> Bool {
  claim if is_ascending(@inputs) { result == @inputs.has(arrow) }

  @inputs.get(@inputs.partition_point(input => input < arrow)) == arrow
}

// Returns a flag for each step, which is set if a token there could reach one of `inputs` without
// passing through `merge`.
fn leading_to(layout: Layout, merge: StepIndex, inputs: [ArrowIndex]) -> List<Bool> {
  proved require every input in inputs { input < layout.arrows.size }
  claim never panics
  claim terminates
  claim result.size == layout.steps.size
  claim every step in 0..result.size {
    result[step] == could_reach_any(layout, step, merge, inputs)
  }

  var is_found = List.filled(layout.steps.size, false)
  var pending = inputs.map(input => layout.arrows[input].from)

  while pending.pop() is some(step) {
    decreases (is_found.count(found => not found), pending.size)
    invariant every other in pending {
      other < layout.steps.size and is_candidate(layout, other, merge, inputs)
    }

    invariant every other in 0..is_found.size {
      if is_found[other] { could_reach_any(layout, other, merge, inputs) }
    }

    invariant is_closed(layout, merge, inputs, is_found, pending)

    if step == merge or is_found[step] { continue }
    is_found[step] = true
    prove every from in layout.steps[step].predecessors {
      is_candidate(layout, from, merge, inputs)
    } by {
      one_more_hop(layout, from, step, merge, inputs)
    }

    pending.extend(layout.steps[step].predecessors)
  }

  prove every step in 0..is_found.size {
    if could_reach_any(layout, step, merge, inputs) { is_found[step] }
  } by {
    closed_has_all(layout, merge, inputs, is_found, step)
  }

  is_found
}
