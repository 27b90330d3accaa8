// How a Layout follows from the chart that its author described. None of this is compiled.
//
// A step's name, its kind and the step that it's inside, and each arrow, come straight from the
// Draft. The rest of a Layout only saves searching those, so each part of it is defined here in
// their terms.

part of layout

// Whether this has exactly the steps and arrows of `draft`, in the same order.
pub spec fn Layout.is_drawn_from(self, draft: Draft) -> Bool {
  have_steps(@steps, draft.steps) and have_arrows(@steps, @arrows, draft.arrows)
}

pub spec fn Draft.has_outer_steps_first(self) -> Bool {
  every index, step in @steps { step.inside is not some(outer) or outer < index }
}

// Whether paths give the same arrow more than once.
pub spec fn paths_overlap(arrows: [DraftArrow]) -> Bool {
  any later in 0..arrows.size {
    any earlier in 0..later {
      arrows[earlier].is_on_path
        and arrows[later].is_on_path
        and arrows[earlier].from == arrows[later].from
        and arrows[earlier].to == arrows[later].to
    }
  }
}

spec fn have_steps(steps: [Step], drafted: [DraftStep]) -> Bool {
  steps.size == drafted.size and every index, step in steps {
    step.name == drafted[index].name
      and step.kind == drafted[index].kind
      and step.inside == drafted[index].inside
  }
}

spec fn have_arrows(steps: [Step], arrows: [Arrow], drafted: [DraftArrow]) -> Bool {
  arrows.size == drafted.size
    and every index, arrow in arrows { is_arrow(steps, arrow, drafted[index]) }
}

spec fn is_arrow(steps: [Step], arrow: Arrow, drafted: DraftArrow) -> Bool {
  arrow.from < steps.size
    and steps[arrow.from].name == drafted.from
    and arrow.to < steps.size
    and steps[arrow.to].name == drafted.to
    and arrow.guard == drafted.guard
}

// Whether a token at `step` could go straight to `next`: by an arrow, or because `next` is an
// interruption, a deadline or a reminder on it.
pub spec fn Layout.leads_to(self, step: Int, next: Int) -> Bool {
  0 <= step < @steps.size
    and 0 <= next < @steps.size
    and (@has_arrow(step, next) or @is_on(next, step))
}

pub spec fn Layout.has_arrow(self, from: Int, to: Int) -> Bool { has_arrow(@arrows, from, to) }

pub spec fn Layout.is_on(self, step: Int, host: Int) -> Bool {
  0 <= step < @steps.size
    and 0 <= host < @steps.size
    and is_on(@steps[step].kind, @steps[host].name)
}

spec fn has_arrow(arrows: [Arrow], from: Int, to: Int) -> Bool {
  any arrow in arrows { arrow.from == from and arrow.to == to }
}

spec fn is_on(kind: Kind, host: Str) -> Bool {
  kind is :interruption(on) | :deadline(on, _) | :reminder(on, _) and on == host
}

// Whether `arrow` is one of the chart's arrows, and leads to `step`.
pub spec fn Layout.enters(self, arrow: Int, step: Int) -> Bool {
  0 <= arrow < @arrows.size and @arrows[arrow].to == step
}

pub spec fn Layout.leaves(self, arrow: Int, step: Int) -> Bool {
  0 <= arrow < @arrows.size and @arrows[arrow].from == step
}

// Whether tokens wait for each other at `step`: it's a parallel or inclusive gateway that two
// arrows lead to.
pub spec fn Layout.is_merge(self, step: Int) -> Bool {
  0 <= step < @steps.size
    and @steps[step].kind is :parallel | :inclusive
    and any first in 0..@arrows.size {
      any second in 0..first { @enters(first, step) and @enters(second, step) }
    }
}

// Whether `step` is the start of the chart inside `outer`, or of the whole chart.
pub spec fn Layout.is_start_of(self, step: StepIndex, outer: StepIndex?) -> Bool {
  step < @steps.size and @steps[step].kind is :start and @steps[step].inside == outer
}

pub spec fn Layout.step_named(self, name: Str) -> StepIndex? {
  claim every index, step in @steps { (result == index) == (step.name == name) }

  @indexes.get(name)
}

// How long the timer with this name runs, if it's set when a token comes to rest at `host`.
pub spec fn Layout.timer_at(self, host: Int, name: Str) -> Duration? {
  duration_of(@steps, try @step_named(name), host)
}

pub spec fn Layout.is_reminder(self, name: Str) -> Bool {
  @step_named(name) is some(index) and @steps.get(index)?.kind is some(:reminder(_, _))
}

// Whether `step` is a reminder on `host`.
pub spec fn Layout.reminds(self, step: StepIndex, host: StepIndex) -> Bool {
  step < @steps.size
    and host < @steps.size
    and @steps[step].kind is :reminder(on, _)
    and on == @steps[host].name
}

// A timer step sets its own timer. A deadline's or a reminder's is set by the step that it's on.
spec fn duration_of(steps: [Step], timer: Int, host: Int) -> Duration? {
  if not (0 <= timer < steps.size and 0 <= host < steps.size) { return none }
  match steps[timer].kind {
    :timer(after) if timer == host => after
    :deadline(on, after) | :reminder(on, after) if on == steps[host].name => after
    else => none
  }
}

// Whether all that a Wiring has linked is right: its arrows so far, and the timers, interruptions,
// deadlines and reminders among its first `attached` steps.
spec fn Wiring.is_linked_up_to(self, attached: Int) -> Bool {
  are_indexed(@steps, @indexes)
    and list_their_arrows(@steps, @arrows)
    and list_their_predecessors(@steps, @arrows, attached)
    and list_their_timers(@steps, attached)
    and list_what_is_on_them(@steps, attached)
    and stay_inside(@steps)
}

// Whether this has the steps of `other`, however they're linked.
spec fn Wiring.has_steps_of(self, other: Wiring) -> Bool {
  identical(@indexes, other.indexes)
    and @steps.size == other.steps.size
    and every index, step in @steps {
      step.name == other.steps[index].name
        and step.kind == other.steps[index].kind
        and step.inside == other.steps[index].inside
    }
}

spec fn are_indexed(steps: [Step], indexes: Map<Text, StepIndex>) -> Bool {
  (every index, step in steps { indexes.get(step.name) == index })
    and every name, index in indexes { index < steps.size and steps[index].name == name }
}

// Whether each step lists just the arrows that enter it and those that leave it, in order.
spec fn list_their_arrows(steps: [Step], arrows: [Arrow]) -> Bool {
  (every index, arrow in arrows {
    arrow.from < steps.size
      and steps[arrow.from].outputs.has(index)
      and arrow.to < steps.size
      and steps[arrow.to].inputs.has(index)
  })
    and every index, step in steps {
      is_ascending(step.inputs)
        and is_ascending(step.outputs)
        and (every input in step.inputs { input < arrows.size and arrows[input].to == index })
        and every output in step.outputs { output < arrows.size and arrows[output].from == index }
    }
}

pub spec fn is_ascending(indexes: [Size]) -> Bool {
  every later in 0..indexes.size {
    every earlier in 0..later { indexes[earlier] < indexes[later] }
  }
}

// Whether each step lists just the steps that lead to it. Only the first `attached` steps count as
// interruptions, deadlines or reminders, since those are linked one at a time.
spec fn list_their_predecessors(steps: [Step], arrows: [Arrow], attached: Int) -> Bool {
  every next, step in steps {
    every from: StepIndex {
      step.predecessors.has(from)
        == (from < steps.size
          and (has_arrow(arrows, from, next)
            or (next < attached and is_on(step.kind, steps[from].name))))
    }
  }
}

// Whether each step lists, once, each timer that it sets among the first `attached` steps.
spec fn list_their_timers(steps: [Step], attached: Int) -> Bool {
  every host, step in steps {
    (every at, timer in step.timers {
      timer.step < attached
        and duration_of(steps, timer.step, host) == timer.after
        and every earlier in 0..at { step.timers[earlier].step < timer.step }
    })
      and every index in 0..attached {
        duration_of(steps, index, host) is none or any timer in step.timers { timer.step == index }
      }
  }
}

// Whether each step lists just those of the first `attached` steps that are on it.
spec fn list_what_is_on_them(steps: [Step], attached: Int) -> Bool {
  every step in steps {
    every next: StepIndex {
      step.attached.has(next)
        == (next < attached and next < steps.size and is_on(steps[next].kind, step.name))
    }
  }
}

// Whether no arrow, interruption, deadline or reminder crosses the edge of an inner chart.
spec fn stay_inside(steps: [Step]) -> Bool {
  every step in steps {
    every from in step.predecessors { from < steps.size and steps[from].inside == step.inside }
  }
}

// Whether the chart and each inner one have exactly one start, which `starts` gives.
spec fn have_starts(steps: [Step], starts: Map<StepIndex?, StepIndex>) -> Bool {
  starts.has(none)
    and (every inside, start in starts {
      start < steps.size and steps[start].kind is :start and steps[start].inside == inside
    })
    and every index, step in steps {
      (step.kind is not :start or starts.get(step.inside) == index)
        and (step.kind is not (:subprocess | :for_each(_, _)) or starts.has(index))
    }
}

// Whether a step has as many arrows as its kind allows. Only an end has no way out.
spec fn has_its_arrows(step: Step) -> Bool {
  match step.kind {
    :end => step.outputs.size == 0
    :exclusive | :parallel | :inclusive => step.outputs.size >= 1
    :task | :timer(_) | :subprocess | :for_each(_, _) => step.outputs.size == 1
    :start | :interruption(_) | :deadline(_, _) | :reminder(_, _) =>
      step.outputs.size == 1 and step.inputs.size == 0
  }
}

// Whether each arrow that has a condition, or is an `otherwise`, leaves a step that chooses. Any
// other step would ignore it, or have nowhere to send its token.
pub spec fn Layout.has_guards_only_on_choices(self) -> Bool {
  every step in @steps { has_its_guards(step, @arrows) }
}

spec fn has_its_guards(step: Step, arrows: [Arrow]) -> Bool {
  step.kind is :exclusive | :inclusive
    or every output in step.outputs { arrows.get(output)?.guard == :always }
}

// An interruption, a deadline or a reminder has to be on a step where work is done.
spec fn has_its_host(kind: Kind, steps: [Step], indexes: Map<Text, StepIndex>) -> Bool {
  if kind is :interruption(on) | :deadline(on, _) | :reminder(on, _) {
    indexes.get(on) is some(host)
      and host < steps.size
      and steps[host].kind is :task | :timer(_) | :subprocess | :for_each(_, _)
  } else {
    true
  }
}

pub proof fn Layout.arrow_stays_inside(self, arrow: ArrowIndex) {
  require arrow < @arrows.size

  from = @arrows[arrow].from
  to = @arrows[arrow].to
  claim from < @steps.size and to < @steps.size and @steps[from].inside == @steps[to].inside
  claim @steps[to].kind is not (:start | :interruption(_) | :deadline(_, _) | :reminder(_, _))
}
