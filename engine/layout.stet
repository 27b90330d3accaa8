// The shape of a flowchart, and the checks that it has to pass before it can run.

part links

import graph { Graph }

// Positions in a Layout's lists, which are in the same order as its Draft's.
pub type StepIndex = Size
pub type ArrowIndex = Size

pub type Kind =
  | start
  | end
  | task
  | exclusive
  | parallel
  | inclusive
  | subprocess
  | for_each(limit: Size?, has_enough: Bool)
  | timer(Duration)
  | interruption(on: Text)
  | deadline(on: Text, after: Duration)
  | reminder(on: Text, after: Duration)

pub type Guard = always | conditional | otherwise

// A chart as its author described it, where steps refer to each other by name.
pub data Draft { steps: List<DraftStep> = [], arrows: List<DraftArrow> = [] }
pub data DraftStep { name: Text, kind: Kind, inside: StepIndex? = none }
pub data DraftArrow { from: Text, to: Text, guard: Guard, is_on_path: Bool = false }

pub data Step {
  name: Text,
  kind: Kind,
  inside: StepIndex?,  // The subprocess or for-each step that directly contains this one.
  inputs: List<ArrowIndex> = [],
  outputs: List<ArrowIndex> = [],
  predecessors: List<StepIndex> = [],  // The steps that a token could come here from.
  timers: List<StepTimer> = [],        // These run while a token rests here.
  attached: List<StepIndex> = [],      // The interruptions, deadlines and reminders on this step.
}

// When this timer fires, a token leaves by the arrow from `step`.
pub data StepTimer { step: StepIndex, after: Duration }

pub data Arrow { from: StepIndex, to: StepIndex, guard: Guard }

pub type Layout {
  pub readonly steps: List<Step>,
  pub readonly arrows: List<Arrow>,
  indexes: Map<Text, StepIndex>,
  starts: Map<StepIndex?, StepIndex>,
}
  claim are_indexed(@steps, @indexes)
  claim list_their_arrows(@steps, @arrows)
  claim list_their_predecessors(@steps, @arrows, @steps.size)
  claim list_their_timers(@steps, @steps.size)
  claim list_what_is_on_them(@steps, @steps.size)
  claim stay_inside(@steps)
  claim every step in @steps { has_its_host(step.kind, @steps, @indexes) }
  claim have_starts(@steps, @starts)
  claim every step in @steps { has_its_arrows(step) }
  claim every index, step in @steps { step.inside is not some(outer) or outer < index }
  claim every step in @steps { step.kind is not :for_each(some(0), _) }

// A Layout whose steps are still being linked.
type Wiring { steps: List<Step>, arrows: List<Arrow> = [], indexes: Map<Text, StepIndex> }

// In these names and their words, a "subprocess" may be a for-each step too.
pub type ChartError =
  | duplicate_name(Text)
  | unknown_step(Text)
  | no_start(subprocess: Text?)
  | second_start(Text)
  | leaves_subprocess(from: Text, to: Text)
  | takes_no_arrows(Text)
  | arrow_from_end(Text)
  | dead_end(Text)
  | several_outputs(Text)
  | not_interruptible(Text)
  | not_a_choice(Text)
  | never_taken(from: Text, to: Text)
  | unreachable(Text)
  | zero_limit(Text)
  | repeated_arrow(from: Text, to: Text)

pub ChartError is Shown {
  fn text(self) -> Text {
    match self {
      :duplicate_name(name) => "two steps are named \"{name}\""
      :unknown_step(name) => "no step is named \"{name}\""
      :no_start(none) => "the chart has no start"
      :no_start(some(name)) => "the subprocess \"{name}\" has no start"
      :second_start(name) => "\"{name}\" is a second start"
      :leaves_subprocess(from, to) => "\"{from}\" and \"{to}\" aren't in the same subprocess"
      :takes_no_arrows(name) => "no arrow may lead to \"{name}\""
      :arrow_from_end(name) => "\"{name}\" is an end, so no arrow may leave it"
      :dead_end(name) => "no arrow leaves \"{name}\", and it isn't an end"
      :several_outputs(name) => "several arrows leave \"{name}\", and it isn't a gateway"
      :not_interruptible(name) => "no work is done at \"{name}\", so it can't be interrupted"
      :not_a_choice(name) => "\"{name}\" isn't a choice, so its arrows can't have conditions"
      :never_taken(from, to) => "the arrow from \"{from}\" to \"{to}\" would never be taken"
      :unreachable(name) => "nothing leads from the start to \"{name}\""
      :zero_limit(name) => "\"{name}\" has a limit of 0, so none of its items could run"
      :repeated_arrow(from, to) => "paths give the arrow from \"{from}\" to \"{to}\" more than once"
    }
  }
}

pub fn Layout.new(draft: Draft) -> Layout fails ChartError {
  proved require draft.has_outer_steps_first()
  claim if succeeds { result.is_drawn_from(draft) }
  claim if succeeds { result.has_guards_only_on_choices() }
  claim if succeeds { not paths_overlap(draft.arrows) }

  var wiring = Wiring.new(draft.steps)
  for done, arrow in draft.arrows {
    invariant have_arrows(wiring.steps, wiring.arrows, draft.arrows[..done])

    wiring.add_arrow(arrow)
  }

  for index, step in draft.steps {
    invariant every earlier in 0..index {
      has_its_host(draft.steps[earlier].kind, wiring.steps, wiring.indexes)
    }

    wiring.attach(index, step.kind)
  }

  Wiring { steps, arrows, indexes } = take wiring
  starts = find_starts(steps)
  for step in steps {
    check_arrows(step)
    check_guards(step, steps, arrows)
    if step.kind is :for_each(some(0), _) { fail :zero_limit(step.name) }
  }

  layout = Layout { steps, arrows, indexes, starts }
  layout.check_reachable()
  check_paths(draft.arrows)
  layout
}

fn Kind.is_gateway(self) -> Bool { self is :exclusive | :parallel | :inclusive }

fn Kind.takes_arrows(self) -> Bool {
  self is not (:start | :interruption(_) | :deadline(_, _) | :reminder(_, _))
}

// Whether work is done here while a token waits, and so can be interrupted.
pub fn Kind.is_activity(self) -> Bool { self is :task | :timer(_) | :subprocess | :for_each(_, _) }

pub fn Kind.has_inner_chart(self) -> Bool { self is :subprocess | :for_each(_, _) }

// Whether tokens wait here for each other. A gateway with one input only splits.
pub fn Layout.joins_at(self, step: StepIndex) -> Bool {
  proved require step < @steps.size
  claim never panics
  claim result == @is_merge(step)

  @steps[step].kind is :parallel | :inclusive and @steps[step].inputs.size > 1
}

pub spec fn Layout.has_inner_chart(self, step: StepIndex) -> Bool {
  step < @steps.size and @steps[step].kind is :subprocess | :for_each(_, _)
}

pub spec fn Layout.is_for_each(self, step: StepIndex) -> Bool {
  step < @steps.size and @steps[step].kind is :for_each(_, _)
}

pub spec fn Layout.has_enough(self, step: StepIndex) -> Bool {
  step < @steps.size and @steps[step].kind is :for_each(_, true)
}

// Whether a step is inside a for-each step that has an "enough", at any depth.
pub spec fn Layout.may_be_cut_short(self, step: StepIndex) -> Bool {
  decreases step

  @steps.get(step)?.inside is some(outer) and (@has_enough(outer) or @may_be_cut_short(outer))
}

pub spec fn Layout.is_task(self, step: StepIndex) -> Bool {
  step < @steps.size and @steps[step].kind is :task
}

// The start of the chart inside the step `outer`, or of the whole chart.
pub fn Layout.start_of(self, outer: StepIndex?) -> StepIndex {
  proved require outer is not some(step) or @has_inner_chart(step)
  claim never panics
  claim @is_start_of(result, outer)

  @starts[outer]
}

pub fn Layout.source_name(self, arrow: ArrowIndex) -> Text { @steps[@arrows[arrow].from].name }

pub spec fn Layout.has_interruption(self, name: Str) -> Bool {
  @step_named(name) is some(index) and @steps.get(index)?.kind is some(:interruption(_))
}

// Whether `name` is an interruption on `step`.
pub spec fn Layout.interrupts(self, name: Str, step: StepIndex) -> Bool {
  @indexes.get(name) is some(index)
    and @steps.get(index)?.kind is some(:interruption(on))
    and @indexes.get(on) == step
}

// The interruption with this name, and the step that it interrupts.
pub fn Layout.find_interruption(self, name: Str) -> (StepIndex, StepIndex)? {
  claim every step: StepIndex {
    @interrupts(name, step) == (result is some((_, host)) and host == step)
  }

  claim (result is not none) == @has_interruption(name)
  claim if result is some((way_out, _)) { way_out == @step_named(name) }

  index = try @indexes.get(name)
  if @steps[index].kind is :interruption(on) { (index, @indexes[on]) } else { none }
}

pub fn Layout.find_step(self, name: Str) -> StepIndex? {
  claim result == @step_named(name)

  @indexes.get(name)
}

// The timer with this name, if it's one that runs while a token rests at `step`.
pub fn Layout.find_timer(self, step: StepIndex, name: Str) -> StepIndex? {
  proved require step < @steps.size
  claim never panics
  claim result == if @timer_at(step, name) is none { none } else { @step_named(name) }

  @steps[step].timers.first_where(timer => @steps[timer.step].name == name)?.step
}

pub fn Layout.is_reminder_on(self, step: StepIndex, host: StepIndex) -> Bool {
  claim result == @reminds(step, host)

  @steps.get(step)?.kind is some(:reminder(on, _)) and @indexes.get(on) == host
}

fn Wiring.new(drafted: [DraftStep]) -> Wiring fails ChartError {
  claim if succeeds {
    have_steps(result.steps, drafted)
      and are_indexed(result.steps, result.indexes)
      and result.arrows.is_empty()
      and every step in result.steps {
        step == Step { name: step.name, kind: step.kind, inside: step.inside }
      }
  }

  var indexes = Map<Text, StepIndex>()
  for index, step in drafted {
    if indexes.put(step.name, index) is not none { fail :duplicate_name(step.name) }
  }

  steps = drafted.map(step => Step { name: step.name, kind: step.kind, inside: step.inside })
  Wiring { steps, indexes }
}

fn Wiring.index_of(self, name: Str) -> StepIndex fails ChartError {
  @indexes.get(name) else fail :unknown_step(name)
}

fn Wiring.add_arrow(edit self, arrow: DraftArrow) fails ChartError {
  proved require @is_linked_up_to(0)
  claim if succeeds { @is_linked_up_to(0) and @has_steps_of(old self) }
  claim if succeeds {
    @arrows.last() is some(added)
      and @arrows == old @arrows + [added]
      and is_arrow(@steps, added, arrow)
  }

  from = @index_of(arrow.from)
  to = @index_of(arrow.to)
  @link(from, to)
  @steps[from].outputs.push(@arrows.size)
  @steps[to].inputs.push(@arrows.size)
  @arrows.push(Arrow { from, to, guard: arrow.guard })
}

// Ties a timer, an interruption, a deadline or a reminder to the step whose tokens it moves.
fn Wiring.attach(edit self, index: StepIndex, kind: Kind) fails ChartError {
  proved require index < @steps.size and @steps[index].kind == kind and @is_linked_up_to(index)
  claim if succeeds { @is_linked_up_to(index + 1) and @has_steps_of(old self) }
  claim if succeeds {
    @arrows == old @arrows and has_its_host(kind, @steps, @indexes)
  }

  match kind {
    :timer(after) => @steps[index].timers.push(StepTimer { step: index, after })
    :deadline(on, after) | :reminder(on, after) => {
      host = @link_to_host(index, on)
      @steps[host].timers.push(StepTimer { step: index, after })
    }
    :interruption(on) => _ = @link_to_host(index, on)
    :start
      | :end
      | :task
      | :exclusive
      | :parallel
      | :inclusive
      | :subprocess
      | :for_each(_, _) => {}
  }
}

fn Wiring.link_to_host(edit self, index: StepIndex, on: Str) -> StepIndex fails ChartError {
  host = @index_of(on)
  if not @steps[host].kind.is_activity() { fail :not_interruptible(on) }
  @link(host, index)
  @steps[host].attached.push(index)
  host
}

fn Wiring.link(edit self, from: StepIndex, to: StepIndex) fails ChartError {
  if @steps[from].inside != @steps[to].inside {
    fail :leaves_subprocess(@steps[from].name, @steps[to].name)
  }

  @steps[to].predecessors.push(from)
}

fn find_starts(steps: [Step]) -> Map<StepIndex?, StepIndex> fails ChartError {
  claim if succeeds { have_starts(steps, result) }

  var starts = Map<StepIndex?, StepIndex>()
  for index, step in steps {
    invariant every inside, start in starts {
      start < index and steps[start].kind is :start and steps[start].inside == inside
    }

    invariant every earlier in 0..index {
      steps[earlier].kind is not :start or starts.get(steps[earlier].inside) == earlier
    }

    if step.kind is not :start { continue }
    if starts.put(step.inside, index) is not none { fail :second_start(step.name) }
  }

  if not starts.has(none) { fail :no_start(none) }
  for index, step in steps {
    if step.kind.has_inner_chart() and not starts.has(index) { fail :no_start(step.name) }
  }

  starts
}

fn check_arrows(step: Step) fails ChartError {
  claim succeeds == has_its_arrows(step)

  if not step.kind.takes_arrows() and not step.inputs.is_empty() {
    fail :takes_no_arrows(step.name)
  }

  if step.kind is :end {
    if not step.outputs.is_empty() { fail :arrow_from_end(step.name) }
    return
  }

  // A forgotten arrow would lose a token, and the process would complete with work left undone.
  if step.outputs.is_empty() { fail :dead_end(step.name) }

  // Some authors would mean a choice by this, and others parallel branches.
  if step.outputs.size > 1 and not step.kind.is_gateway() { fail :several_outputs(step.name) }
}

fn check_guards(step: Step, steps: [Step], all_arrows: [Arrow]) fails ChartError {
  claim if succeeds { has_its_guards(step, all_arrows) }

  arrows = step.outputs.map(arrow => all_arrows[arrow])
  if step.kind is not (:exclusive | :inclusive) {
    if arrows.any(arrow => arrow.guard is not :always) { fail :not_a_choice(step.name) }
    return
  }

  first_always = arrows.find_where(arrow => arrow.guard is :always)
  first_otherwise = arrows.find_where(arrow => arrow.guard is :otherwise)
  for at, arrow in arrows {
    is_shadowed = if arrow.guard is :otherwise {
      first_always is not none or first_otherwise != at
    } else {
      step.kind is :exclusive and first_always is some(always) and always < at
    }

    if is_shadowed { fail :never_taken(step.name, steps[arrow.to].name) }
  }
}

// A step that no token can reach is work that would silently never be done.
fn Layout.check_reachable(self) fails ChartError {
  backward = Graph.of_lists(@steps.map(step => step.predecessors.map(from => Int(from))))

  // allow(slow-guard): it looks once at each start, when the chart is built.
  is_reached = backward.reversed().reached(@starts.map((_, start) => Int(start)))
  if is_reached.find(false) is some(index) { fail :unreachable(@steps[index].name) }
}

// Paths that overlap look like one arrow to their author, but would each send a token along it.
fn check_paths(arrows: [DraftArrow]) fails ChartError {
  claim fails == paths_overlap(arrows)

  var given = Set<(Text, Text)>()
  for done, arrow in arrows {
    invariant not paths_overlap(arrows[..done]) and every ends: (Text, Text) {
      given.has(ends) == any earlier in arrows[..done] {
        earlier.is_on_path and (earlier.from, earlier.to) == ends
      }
    }

    if arrow.is_on_path and not given.add((arrow.from, arrow.to)) {
      fail :repeated_arrow(arrow.from, arrow.to)
    }
  }
}
