// Why the search in routes finds exactly the steps that could reach an input.

part of routes

// The search only queues steps that could reach an input, apart from those that it will skip.
spec fn is_candidate(layout: Layout, step: Int, merge: Int, inputs: [ArrowIndex]) -> Bool {
  step == merge or not 0 <= step < layout.steps.size or could_reach_any(layout, step, merge, inputs)
}

spec fn is_seen(step: Int, merge: Int, is_found: [Bool], pending: [StepIndex]) -> Bool {
  step == merge
    or (0 <= step < is_found.size and is_found[step])
    or any other in pending { other == step }
}

// The search has seen each input's source, and every predecessor of a step that it has found.
spec fn is_closed(
  layout: Layout,
  merge: Int,
  inputs: [ArrowIndex],
  is_found: [Bool],
  pending: [StepIndex],
) -> Bool {
  is_found.size == layout.steps.size
    and (every input in inputs {
      input < layout.arrows.size and is_seen(layout.arrows[input].from, merge, is_found, pending)
    })
    and every step in 0..is_found.size {
      if is_found[step] {
        every from in layout.steps[step].predecessors { is_seen(from, merge, is_found, pending) }
      }
    }
}

proof fn names_hops(layout: Layout, step: Int, merge: Int, input: Int, hops: Hops) {
  require reaches_within(layout, step, merge, input, hops.count)
  claim could_reach(layout, step, merge, input)
}

proof fn one_more_hop(layout: Layout, step: Int, next: Int, merge: Int, inputs: [ArrowIndex]) {
  require layout.leads_to(step, next), could_reach_any(layout, next, merge, inputs)
  claim is_candidate(layout, step, merge, inputs)

  if step != merge and 0 <= step < layout.steps.size {
    prove every input in inputs {
      every hops: Hops {
        if reaches_within(layout, next, merge, input, hops.count) {
          could_reach(layout, step, merge, input)
        }
      }
    } by {
      names_hops(layout, step, merge, input, Hops { count: max(hops.count, 0) + 1 })
    }
  }
}

spec fn could_set_off(layout: Layout, step: Int, merge: Int, input: Int) -> Bool {
  step != merge
    and (layout.leaves(input, step) or any next: StepIndex {
      layout.leads_to(step, next) and could_reach(layout, next, merge, input)
    })
}

// A route is either one arrow, or a first move and a route from there.
proof fn first_hop(layout: Layout, step: Int, merge: Int, input: ArrowIndex) {
  claim could_reach(layout, step, merge, input) == could_set_off(layout, step, merge, input)

  prove every next: StepIndex {
    if step != merge and layout.leads_to(step, next) and could_reach(layout, next, merge, input) {
      could_reach(layout, step, merge, input)
    }
  } by {
    one_more_hop(layout, step, next, merge, [input])
  }
}

// A resting token could reach no more than one that arrives at its step, and just as much until one
// of its reminders goes off.
proof fn spending_only_closes_routes(
  layout: Layout,
  tokens: Tokens,
  entry: Entry,
  merge: Int,
  inputs: [ArrowIndex],
) {
  require entry.value.step < layout.steps.size

  step = entry.value.step
  is_open = token_could_reach_any(layout, tokens, entry, merge, inputs)
  claim not is_open or could_reach_any(layout, step, merge, inputs)
  claim if every next: StepIndex {
    not layout.is_on(next, step) or not tokens.spent.has(Reminder { token: entry.key, step: next })
  } {
    is_open == could_reach_any(layout, step, merge, inputs)
  }

  claim is_open
    == (step != merge
      and ((any input in inputs { layout.leaves(input, step) }) or any next: StepIndex {
        could_go(layout, tokens, entry.key, step, next)
          and could_reach_any(layout, next, merge, inputs)
      }))

  prove every input in inputs {
    could_reach(layout, step, merge, input) == could_set_off(layout, step, merge, input)
  } by {
    first_hop(layout, step, merge, input)
  }
}

proof fn closed_has_within(
  layout: Layout,
  merge: Int,
  inputs: [ArrowIndex],
  is_found: [Bool],
  step: Int,
  input: ArrowIndex,
  hops: Int,
) {
  decreases max(hops, 0)
  require is_closed(layout, merge, inputs, is_found, []), inputs.has(input)
  claim if reaches_within(layout, step, merge, input, hops) {
    0 <= step < is_found.size and is_found[step]
  }

  if hops > 0 {
    prove every next in 0..is_found.size {
      if reaches_within(layout, next, merge, input, hops - 1) { is_found[next] }
    } by {
      closed_has_within(layout, merge, inputs, is_found, next, input, hops - 1)
    }
  }
}

proof fn closed_has_all(
  layout: Layout,
  merge: Int,
  inputs: [ArrowIndex],
  is_found: [Bool],
  step: Int,
) {
  require is_closed(layout, merge, inputs, is_found, []), 0 <= step < is_found.size
  claim if could_reach_any(layout, step, merge, inputs) { is_found[step] }

  prove every input in inputs {
    every hops: Hops {
      if reaches_within(layout, step, merge, input, hops.count) { is_found[step] }
    }
  } by {
    closed_has_within(layout, merge, inputs, is_found, step, input, hops.count)
  }
}
