// Describing a flowchart.

part of flows

// A flowchart that is being described, whose conditions read the caller's own Data. Steps and
// arrows can be added in any order, and nothing is checked until `build`.
pub type Chart<Data> {
  draft: layout.Draft,
  conditions: List<Condition<Data>?>,
  listings: List<Listing<Data>?>,
}
  claim @conditions.size == @draft.arrows.size and every index, arrow in @draft.arrows {
    (arrow.guard is :conditional) == (@conditions[index] is not none)
  }

  claim @listings.size == @draft.steps.size and every index, step in @draft.steps {
    if @listings[index] is some(listing) {
      step.kind is :for_each(_, has_enough) and has_enough == (listing.enough is not none)
    } else {
      step.kind is not :for_each(_, _)
    }
  }

  claim @draft.has_outer_steps_first()

// A list of these has an entry for each arrow, which is none unless the arrow is conditional.
type Condition<Data> = of_data(fn(Data) -> Bool) | of_items(fn(Data, [Item]) -> Bool)

// A list of these has an entry for each step, which is none unless it's a for-each step.
type Listing<Data> {
  items: fn(Data, [Item]) -> List<Text>,
  enough: (fn(Data, Tally, [Item]) -> Bool)?,
}

pub fn Chart.new() -> Chart<Data> {
  Chart { draft: layout.Draft {}, conditions: [], listings: [] }
}

// Adds the step where the first token appears. A chart has exactly one.
pub fn Chart.start(edit self, name: Str) { @add_step(name, :start) }

// Adds a step that removes each token that reaches it. Other tokens carry on.
pub fn Chart.end(edit self, name: Str) { @add_step(name, :end) }

// Adds work for the caller to do. Each token that arrives waits here until its task is completed.
pub fn Chart.task(edit self, name: Str) { @add_step(name, :task) }

// Adds a step where each token waits until the caller reports that `after` has passed.
pub fn Chart.timer(edit self, name: Str, after: Duration) { @add_step(name, :timer(after)) }

// Adds a gateway that sends each token along the first arrow that applies, in the order that the
// arrows were added. It never waits.
pub fn Chart.exclusive(edit self, name: Str) { @add_step(name, :exclusive) }

// Adds a gateway that waits for a token on every input, and then sends one along every arrow.
pub fn Chart.parallel(edit self, name: Str) { @add_step(name, :parallel) }

// Adds a gateway that sends a token along every arrow that applies. If it has several inputs, it
// first waits while any token could reach one of its empty inputs and none of its filled ones.
pub fn Chart.inclusive(edit self, name: Str) { @add_step(name, :inclusive) }

// Adds a step that runs a whole chart. Each token that arrives starts its own run of `inner`, and
// moves on when no tokens remain in that run. Names have to be unique across both charts.
pub fn Chart.subprocess(edit self, name: Str, inner: Chart<Data>) {
  claim @draft.arrows == old @draft.arrows + inner.draft.arrows
  claim identical(@conditions, old @conditions + inner.conditions)
  claim identical(@listings, old @listings + [none] + inner.listings)
  claim nests(@draft.steps, old @draft.steps, name, :subprocess, inner.draft.steps)

  @add_step(name, :subprocess)
  @fill_last_step(inner)
}

// Adds a step that runs a whole chart once for each item of a list. Each token that arrives gets
// its own list from `items`, and moves on when every item's run has ended. No more than `limit`
// of one token's items run at once. `enough` is asked each time that one ends, and if it's true,
// the running items are stopped, the others never start, and the token moves on.
//
// `items` and `enough` are named functions. They see the latest report's data, and the items of any
// for-each steps around this one, outermost first.
pub fn Chart.for_each(
  edit self,
  name: Str,
  inner: Chart<Data>,
  take items: fn(Data, [Item]) -> List<Text>,
  limit: Size? = none,
  take enough: (fn(Data, Tally, [Item]) -> Bool)? = none,
) {
  claim @draft.arrows == old @draft.arrows + inner.draft.arrows
  claim identical(@conditions, old @conditions + inner.conditions)
  claim identical(
    @listings,
    old @listings + [some(Listing { items: old items, enough: old enough })] + inner.listings,
  )
  claim nests(
    @draft.steps,
    old @draft.steps,
    name,
    :for_each(limit, old enough is not none),
    inner.draft.steps,
  )

  @add_step(name, :for_each(limit, enough is not none), Listing { items, enough })
  @fill_last_step(inner)
}

// Adds a way out of the task, timer, subprocess or for-each step `on`. When the caller reports this
// interruption, the work there is canceled, and its token leaves by the arrow from `name`.
pub fn Chart.interruption(edit self, name: Str, on: Str) { @add_step(name, :interruption(on)) }

// Like `interruption`, but it's set off by a timer, which is set when a token arrives at `on`.
pub fn Chart.deadline(edit self, name: Str, on: Str, after: Duration) {
  @add_step(name, :deadline(on, after))
}

// Like `deadline`, but the work at `on` carries on untouched. When the timer fires, one new token
// leaves by the arrow from `name`. That happens once at most for each token that arrives at `on`.
pub fn Chart.reminder(edit self, name: Str, on: Str, after: Duration) {
  @add_step(name, :reminder(on, after))
}

// Adds an arrow that always applies. It may repeat another, and then each carries a token.
pub fn Chart.arrow(edit self, from: Str, to: Str) { @add_arrow(from, to, :always, none) }

// Adds an arrow from each of these steps to the next. `build` refuses a chart in which paths give
// the same arrow more than once.
pub fn Chart.path(edit self, names: [Str]) {
  for at in 1..names.size {
    @add_arrow(names[at - 1], names[at], :always, none, is_on_path: true)
  }
}

// Adds an arrow from an exclusive or inclusive gateway. It applies if `holds` is true of the data
// in the report that moves the token. Pass a named function, as in `is_urgent` or
// `costs_over(_, 500)`.
pub fn Chart.arrow_if(edit self, from: Str, to: Str, take holds: fn(Data) -> Bool) {
  @add_arrow(from, to, :conditional, :of_data(holds))
}

// Like `arrow_if`, but `holds` also sees the items that the token is inside, outermost first.
pub fn Chart.arrow_if_items(edit self, from: Str, to: Str, take holds: fn(Data, [Item]) -> Bool) {
  @add_arrow(from, to, :conditional, :of_items(holds))
}

// Adds the arrow that a choice takes when no other applies.
pub fn Chart.otherwise(edit self, from: Str, to: Str) { @add_arrow(from, to, :otherwise, none) }

// Checks the chart, and fails with the first mistake that it finds.
//
// A loop with nothing to wait for would run forever. So a report is refused if it sends tokens on
// from one step more than `max_passes` times, plus once for each other token that could pass it.
// Inside a for-each step, that's counted apart for each place in the list, and tokens at its other
// places add nothing.
pub fn Chart.build(self, max_passes: Size = 1_000) -> Flow<Data> fails ChartError {
  claim if succeeds { result.layout.is_drawn_from(@draft) }
  claim if succeeds { result.layout.has_guards_only_on_choices() }
  claim if succeeds { not layout.paths_overlap(@draft.arrows) }
  claim if succeeds {
    identical(result.conditions, Frozen.of(@conditions))
      and identical(result.listings, Frozen.of(@listings))
      and result.max_passes == max_passes
  }

  Flow {
    layout: Frozen.of(Layout.new(@draft)),
    conditions: Frozen.of(@conditions),
    listings: Frozen.of(@listings),
    max_passes,
    fingerprint: fingerprint.of(@draft),
  }
}

fn Chart.add_step(edit self, name: Str, kind: layout.Kind, take listing: Listing<Data>? = none) {
  proved require if listing is some(given) {
    kind is :for_each(_, has_enough) and has_enough == (given.enough is not none)
  } else {
    kind is not :for_each(_, _)
  }

  @draft.steps.push(layout.DraftStep { name, kind })
  @listings.push(listing)
}

// Puts a whole chart inside the step that was just added.
fn Chart.fill_last_step(edit self, inner: Chart<Data>) {
  proved require not @draft.steps.is_empty()

  offset = @draft.steps.size
  for step in inner.draft.steps {
    inside = if step.inside is some(index) { offset + index } else { offset - 1 }
    @draft.steps.push(layout.DraftStep { ..step, inside })
  }

  @listings.extend(inner.listings)
  @draft.arrows.extend(inner.draft.arrows)
  @conditions.extend(inner.conditions)
}

fn Chart.add_arrow(
  edit self,
  from: Str,
  to: Str,
  guard: layout.Guard,
  take condition: Condition<Data>?,
  is_on_path: Bool = false,
) {
  proved require (guard is :conditional) == (condition is not none)

  @draft.arrows.push(layout.DraftArrow { from, to, guard, is_on_path })
  @conditions.push(condition)
}
